#!/bin/sh
# Runs real commands with the built program, $PROGRAM.
set -eu
. "$(dirname "$0")/expect.sh"

# Starts again with the command $1, and an option for each other argument.
fresh() {
  rm -rf tree
  printf 'base base\nlink mesh\nwrites laps\nrun %s\n' "$1" > plan
  shift
  for name in "$@"; do printf 'option f=%s\nset car: fuel = %s\n' "$name" "$name" >> plan; done
}

mkdir base
echo 'fuel = 70' > base/car
echo mesh > base/mesh
: > base/laps

# The command runs in its locked folder, with no input, and prints to the log.
fresh 'cat; cat car; echo oops >&2; echo lap >> laps; mkfifo pipe; ln -s nowhere link; ! flock -sn . true' a b
expect --run <<'END'
add      f=a
add      f=b
done     f=a
done     f=b
exit 0
END
test "$(xargs < tree/f=b/variant.log)" = 'fuel = b oops'
expect --run <<'END'
keep     f=a (finished)
keep     f=b (finished)
exit 0
END

# Lines keep the plan's order. The first of these can only end once the last has started.
fresh 'touch began; case $PWD in *a) until [ -e ../f=c/began ]; do sleep 0.05; done;; *b) exit 7;; esac' a b c
expect --run --jobs 2 <<'END'
add      f=a
add      f=b
add      f=c
done     f=a
failed   f=b (exit 7)
done     f=c
exit 4
END

# Names are put in before the shell reads the command.
fresh 'x={{n}}; exit "${x}"'"'{{n}}' # {{"
printf 'option %s\n' 'sky=sun&rain' n=1 n=2 >> plan
expect --run <<'END'
add      sky=sun&rain/n=1
add      sky=sun&rain/n=2
failed   sky=sun&rain/n=1 (exit 11)
failed   sky=sun&rain/n=2 (exit 22)
exit 4
END

fresh 'test x{{f}} = x-1.50e+2_B' -1.50e+2_B
expect --run <<'END'
add      f=-1.50e+2_B
done     f=-1.50e+2_B
exit 0
END

fresh 'kill -9 $$' a
expect --run <<'END'
add      f=a
failed   f=a (signal 9)
exit 4
END
expect <<'END'
keep     f=a (unfinished)
exit 0
END

fresh 'rm .variant' a
expect --run <<'END'
add      f=a
failed   f=a (.variant was changed)
exit 4
END

# A write to a linked file is noticed even if its size and time are kept, and nobody else runs on it.
fresh 'touch -r mesh old; chmod u+w mesh; echo mush > mesh; touch -r old mesh' a b
expect --run <<'END'
add      f=a
add      f=b
failed   f=a (mesh was changed)
skip     f=b
exit 4
END

# The record stays readable, whatever the umask of the run.
fresh true a
mask=$(umask)
umask 022
expect <<'END'
add      f=a
exit 0
END
umask 077
expect --run <<'END'
keep     f=a
done     f=a
exit 0
END
umask "$mask"
test "$(stat -c %a tree/f=a/.variant)" = 644

# Waits until the command $1 succeeds.
await() { timeout 60 sh -c "until $1; do sleep 0.02; done"; }

# This leaves a process in a session of its own, which locks the file `alive` for as long as it lives.
linger="(setsid flock -s '$PWD/alive' sh -c 'trap \"\" TERM HUP INT; touch began; sleep 100' &)"
linger="$linger; until [ -e began ]; do sleep 0.02; done"

fresh "flock -n '$PWD/alive' true || exit 5; $linger" a b
expect --run <<'END'
add      f=a
add      f=b
failed   f=a (work was left running)
failed   f=b (work was left running)
exit 4
END
flock -n alive true

# A command may be paused, but one that asks a question on the terminal would never get its answer.
fresh '(sleep 0.3; until [ -e woke ]; do kill -CONT $$; sleep 0.1; done) & kill -STOP $$; touch woke' a
expect --run <<'END'
add      f=a
done     f=a
exit 0
END

fresh 'read answer < /dev/tty' a
timeout 60 script -qc '"$PROGRAM" --run plan tree > out' /dev/null < /dev/null
grep -qx 'failed   f=a (signal 9)' out

# `timeout` gives the program a process group, as a shell does for a job. A - signals all of it.
for signal in 'INT -' 'TERM ' 'HUP -' 'KILL ' 'KILL -'; do
  fresh "case \$PWD in *a) exit;; esac; $linger; sleep 100" a b c d
  timeout 100 sh -c 'echo $$ > pid; exec "$0" --run --jobs 2 plan tree' "$PROGRAM" > first &
  case $signal in *-) target=-$!;; *) target=;; esac
  await '[ -e tree/f=b/began ] && [ -e tree/f=c/began ] && grep -q ^done first'
  flock -n tree/f=a true
  expect <<'END'
keep     f=a (finished)
keep     f=b (running)
keep     f=c (running)
keep     f=d
exit 0
END

  kill -s "${signal% *}" -- "${target:-$(cat pid)}"
  wait
  flock -w 20 tree/f=b flock -w 20 tree/f=c flock -n alive true
  expect <<'END'
keep     f=a (finished)
keep     f=b (unfinished)
keep     f=c (unfinished)
keep     f=d
exit 0
END
done

# Three runs at once share out the variants, and run each of them once.
fresh 'echo lap >> laps; cp car result; echo fuel = {{f}}' $(seq 400)
for run in 1 2 3; do ("$PROGRAM" --run --jobs 50 plan tree || echo "exit $?") > "race$run" & done
wait
test "$(cat race? | grep -c '^done ') $(cat race? | grep -cvE '^(add|keep|skip|done) ')" = '400 0'
test "$(cat tree/f=*/laps | wc -l)" = 400
test "$(cat tree/f=*/result)" = "$(cat tree/f=*/car)"
test "$(cat tree/f=*/variant.log)" = "$(cat tree/f=*/car)"
test "$("$PROGRAM" plan tree | grep -c '^keep .*(finished)$')" = 400
