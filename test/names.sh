#!/bin/sh
# The built program, $PROGRAM, gives a real simulator each variant's names as the plan changes.
set -eu
. "$(dirname "$0")/expect.sh"

mkdir base
echo 'tires = none' > base/race.ini
cat > base/sim <<'END'
grep -qx "tires = $1" race.ini || exit 9
case "$1 $2" in
"soft --laps=50") exit 7;;
*" --laps="[125]0) echo ok > result.txt;;
*) exit 8;;
esac
END

header() { printf 'base base\nrun sh sim {{tires}} --laps={{laps}}\n'; }
tires() { printf 'option tires=%s\nset race.ini: tires = %s\n' soft soft hard hard; }
laps() { printf 'option laps=%s\n' "$@"; }

{ header; tires; laps 10 50; } > plan
expect --run <<'END'
add      tires=soft/laps=10
add      tires=soft/laps=50
add      tires=hard/laps=10
add      tires=hard/laps=50
done     tires=soft/laps=10
failed   tires=soft/laps=50 (exit 7)
done     tires=hard/laps=10
done     tires=hard/laps=50
exit 4
END

{ header; tires; laps 10 50 20; echo 'forbid tires=soft laps=50'; } > plan
expect --run --jobs 2 <<'END'
keep     tires=soft/laps=10 (finished)
add      tires=soft/laps=20
keep     tires=hard/laps=10 (finished)
keep     tires=hard/laps=50 (finished)
add      tires=hard/laps=20
retire   tires=soft/laps=50 -> retired/1/tires=soft/laps=50 (unfinished)
done     tires=soft/laps=20
done     tires=hard/laps=20
exit 0
END

{ header; laps 10 50 20; tires; echo 'forbid tires=soft laps=50'; } > plan
expect --run <<'END'
rename   tires=soft/laps=10 -> laps=10/tires=soft (finished)
rename   tires=hard/laps=10 -> laps=10/tires=hard (finished)
rename   tires=hard/laps=50 -> laps=50/tires=hard (finished)
rename   tires=soft/laps=20 -> laps=20/tires=soft (finished)
rename   tires=hard/laps=20 -> laps=20/tires=hard (finished)
exit 0
END

# 2,000 variants differ only in their commands, and keep their own results when no name stays.
ulimit -t 30 # seconds of processor time for each run
plan() {
  printf 'base base\nrun echo {{%s}} {{%s}}\n' "$1" "$2"
  seq -f "option $1=%g" 50
  seq -f "option $2=%g" 40
}

rm -r tree
plan a b > plan
test "$("$PROGRAM" --run --jobs 8 plan tree | grep -c '^done ')" = 2000
plan laps seed > plan
"$PROGRAM" --run plan tree > out
test "$(grep -cE '^rename +a=(.+)/b=(.+) -> laps=\1/seed=\2 \(finished\)$' out)" = 2000
test "$(grep . tree/*/*/variant.log | grep -cE 'laps=(.+)/seed=(.+)/variant.log:\1 \2$')" = 2000
