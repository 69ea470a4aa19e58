#!/bin/sh
# Runs the built program, $PROGRAM, on a thousand variants of a large input, and kills it as it works.
set -eu

# Prints a plan that has ten options in each of the groups that are named.
plan() {
  printf 'base base\nlink mesh\n'
  for group in "$@"; do
    for value in $(seq 10); do printf 'option %s=%s\nset car: %s = %s\n' "$group" "$value" "$group" "$value"; done
  done
}

mkdir base
head -c 100M /dev/urandom > base/mesh
printf 'a = 0\nb = 0\nc = 0\n' > base/car
plan a b c > forward
plan c b a > backward

test "$("$PROGRAM" forward tree | grep -c '^add ')" = 1000
test "$(du -sm tree | cut -f 1)" -lt 200

# Each result is a copy of the input that produced it.
for folder in tree/a=*/*/*; do cp "$folder/car" "$folder/result"; done
for delay in 0.2 0.3 0.4 0.5 0.7; do
  timeout -s KILL "$delay" "$PROGRAM" backward tree > out || test $? = 137
  timeout -s KILL "$delay" "$PROGRAM" forward tree > out || test $? = 137
done

test "$("$PROGRAM" backward tree | grep -c '(has results)$')" = 1000
test "$(cat tree/c=*/*/*/result)" = "$(cat tree/c=*/*/*/car)"
test ! -e tree/retired

# ext4 allows a file 65,000 names. Once they're used up, new variants share a second copy.
rm -r tree
echo small > base/mesh
printf 'base base\nlink mesh\noption a=1\n' > small
"$PROGRAM" small tree > out
mkdir names
ln tree/a=1/mesh names/first
for round in $(seq 16); do
  cp -al names more 2> err || grep -q 'Too many links' err
  mv more "names/$round"
done

printf 'option a=2\noption a=3\n' >> small
test "$("$PROGRAM" small tree | cut -d ' ' -f 1 | xargs)" = 'keep add add'
test "$(stat -c %i tree/a=2/mesh)" = "$(stat -c %i tree/a=3/mesh)"
test "$(cat tree/a=3/mesh)" = small
