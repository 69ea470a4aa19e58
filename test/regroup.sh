#!/bin/sh
# The built program, $PROGRAM, regroups 10,000 variants with identical inputs, and swaps no results.
set -eu

ulimit -t 30 # seconds of processor time for each run, which needs about three

# Prints a plan that has ten options, which change nothing, in each of the groups that are named.
plan() {
  echo 'base base'
  for group in "$@"; do seq -f "option $group=%g" 9 -1 0; done
}

mkdir base
echo 'kg = 50' > base/car
plan a b c d > before
{ plan d c b a; echo 'option w=dry'; } > after

"$PROGRAM" before tree > out
for folder in tree/a=*/*/*/*; do : > "$folder/result"; done
"$PROGRAM" after tree > out
test "$(grep -cE '^rename +(a=.)/(b=.)/(c=.)/(d=.) -> \4/\3/\2/\1/w=dry \(has results\)$' out)" = 10000
