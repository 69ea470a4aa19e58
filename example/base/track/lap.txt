80000
