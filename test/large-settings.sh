#!/bin/sh
# A large linked input costs the built program, $PROGRAM, its time once, and not for each variant.
set -eu

ulimit -t 20 # seconds of processor time for each run, which needs about one

mkdir base
printf 'a = 0\nb = 0\nc = 0\n' > base/car
{ echo 'grip = 1'; yes 'a point on the track' | head -c 100M; } > base/deck
{ cat base/deck; echo 'a chicane'; } > other
{
  printf 'base base\nlink deck\n'
  printf 'option deck=plain\n'
  printf 'option deck=set\nset deck: grip = 2\n'
  printf 'option deck=replaced\nreplace deck = other\n'
  printf 'option deck=both\nreplace deck = other\nset deck: grip = 2\n'
  for group in a b c; do
    for value in $(seq 10); do printf 'option %s=%s\nset car: %s = %s\n' "$group" "$value" "$group" "$value"; done
  done
} > plan

# Runs the program, and checks that it does the same to every variant.
expect_all() {
  verb=$1
  shift
  "$PROGRAM" "$@" > out
  test "$(grep -c "^$verb " out)" = 4000
}

expect_all add --dry-run plan tree
expect_all add plan tree
expect_all keep plan tree
sed 's/option deck=/option track=/' plan > renamed
expect_all rename renamed tree

cmp base/deck tree/track=plain/a=9/b=9/c=9/deck
cmp other tree/track=replaced/a=9/b=9/c=9/deck
sed '1s/1/2/' base/deck | cmp - tree/track=set/a=9/b=9/c=9/deck
sed '1s/1/2/' other | cmp - tree/track=both/a=9/b=9/c=9/deck
