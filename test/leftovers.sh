#!/bin/sh
# The built program, $PROGRAM, judges a folder only when what its command left running has ended.
set -eu
. "$(dirname "$0")/expect.sh"

mkdir base
echo 'fuel = 1' > base/race.ini

# Starts again with the command $1, and a line of the plan for each other argument.
fresh() {
  rm -rf tree
  printf 'base base\nrun %s\n' "$1" > plan
  shift
  printf '%s\n' "$@" >> plan
}

fresh 'bash -c "seq 300000 > >(sort -r | gzip > out.gz)"' 'option a=1'
expect --run <<'END'
add      a=1
done     a=1
exit 0
END
test "$(gzip -dc tree/a=1/out.gz | wc -l)" = 300000

# It makes no difference whether the work has a session of its own.
for prefix in '' setsid; do
  fresh "$prefix sh -c 'sleep {{wait}}; echo r > {{to}}' &" 'option wait=1' 'option wait=60' \
    'option to=out' 'option to=race.ini' 'forbid wait=60 to=race.ini'
  expect --run --jobs 3 <<'END'
add      wait=1/to=out
add      wait=1/to=race.ini
add      wait=60/to=out
done     wait=1/to=out
failed   wait=1/to=race.ini (race.ini was changed)
failed   wait=60/to=out (work was left running)
exit 4
END
  test "$(cat tree/wait=1/to=out/out)" = r
  "$PROGRAM" plan tree | grep -qx 'keep     wait=60/to=out (unfinished)'
done

# Killed work outranks a changed input, but not the command's own failure.
fresh 'rm {{file}}; (sleep 1; touch early; sleep 60) & exit {{code}}' \
  'option code=0' 'option code=7' 'option file=race.ini' 'option file=.variant'
expect --run --jobs 4 <<'END'
add      code=0/file=race.ini
add      code=0/file=.variant
add      code=7/file=race.ini
add      code=7/file=.variant
failed   code=0/file=race.ini (work was left running)
failed   code=0/file=.variant (work was left running)
failed   code=7/file=race.ini (exit 7)
failed   code=7/file=.variant (exit 7)
exit 4
END
test "$(ls tree/*/*/early | wc -l)" = 4

# Commands that leave nothing running aren't delayed, or these would take 300 s.
fresh true "$(seq -f 'option a=%g' 100)"
{ seq -f 'add      a=%g' 100; seq -f 'done     a=%g' 100; echo 'exit 0'; } | expect --run
