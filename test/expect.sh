# Shared by the scripts here, which read it with `.`.

# Runs $PROGRAM with these options on `plan` and `tree`. All that it prints, and then `exit CODE`,
# has to be the same as standard input. It's given a line of input, which no command should get.
expect() {
  code=0
  echo typed | timeout 60 "$PROGRAM" "$@" plan tree > out 2>&1 || code=$?
  echo "exit $code" >> out
  diff - out
}
