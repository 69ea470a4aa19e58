Runs in this folder:
