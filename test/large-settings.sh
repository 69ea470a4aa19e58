#!/bin/sh
# A large linked input costs the built program, $PROGRAM, its time once, and not for each variant.
set -eu

ulimit -t 20 # seconds of processor time for each run, which needs about two

mkdir base
printf 'a = 0\nb = 0\nc = 0\n' > base/car
{ echo 'grip = 1'; yes 'a point on the track' | head -c 100M; } > base/deck
{
  printf 'base base\nlink deck\n'
  printf 'option deck=set\nset deck: grip = 2\n'
  for group in a b c; do
    for value in $(seq 10); do printf 'option %s=%s\nset car: %s = %s\n' "$group" "$value" "$group" "$value"; done
  done
} > plan

"$PROGRAM" plan tree > out
test "$(grep -c '^add ' out)" = 1000
test "$(head -n 1 tree/deck=set/a=9/b=9/c=9/deck)" = 'grip = 2'
