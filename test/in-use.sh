#!/bin/sh
# A folder that a real process is working in isn't moved. The built program is $PROGRAM.
set -eu

mkdir base
echo 'kg = 50' > base/car
printf 'base base\noption fuel=light\noption fuel=heavy\nset car: kg = 90\n' > plan
sed 's/fuel=heavy/fuel=full/' plan > renamed
sed 's/fuel=light/fuel=low/' plan > other
"$PROGRAM" plan tree > out
mkfifo started finish

# Runs a stand-in for the simulator, which does $1 and then waits to be told to finish.
start() {
  timeout 60 sh -c "$1; echo > '$PWD/started'; read line < '$PWD/finish'" &
  read -r _ < started
}

finish() {
  echo > finish
  wait
}

for use in 'exec 3< tree/fuel=heavy; flock 3' 'exec 3> tree/fuel=heavy/log'; do
  start "$use"
  code=0
  "$PROGRAM" renamed tree > out 2> err || code=$?
  other_code=0
  "$PROGRAM" other tree > out || other_code=$?
  finish

  test "$code" = 1
  grep -q '^variants: fuel=heavy is in use: ' err
  test ! -e tree/fuel=full

  # A folder that stays where it is may be in use.
  test "$other_code" = 0
done

# A shared lock on the tree holds a run off until it's released.
start 'exec 3< tree; flock -s 3'
code=0
timeout 1 "$PROGRAM" renamed tree > out || code=$?
finish
test "$code" = 124
test ! -e tree/fuel=full

"$PROGRAM" renamed tree > out
test -d tree/fuel=full
