#!/bin/sh
# Takes the built program, $PROGRAM, through two series of plans, each on one tree.
set -eu
. "$(dirname "$0")/expect.sh"

# Writes a plan with these lines, and then an option for each seed in $1.
plan() {
  seeds=$1
  shift
  printf '%s\n' 'base base' 'link *.csv' "$@" > plan
  printf 'option seed=%s\n' $seeds >> plan
}

mkdir -p base/state
echo 'fuel = 1' > base/race.ini
echo 5793 > base/track.csv
touch base/state/warm base/lap1.csv base/lap2.csv
writes='writes {state/,lap{1,2}.csv}'
append='echo {{seed}} | tee -a state/warm lap1.csv lap2.csv'
append="$append"' && test $(cat state/warm lap1.csv lap2.csv | wc -l) = 3'

# A folder and nested braces among the choices keep all their files from being shared.
plan '1 2 3' 'link state' "$writes" "run $append"
expect --run <<'END'
add      seed=1
add      seed=2
add      seed=3
done     seed=1
done     seed=2
done     seed=3
exit 0
END

echo 'fuel = 20' > tree/seed=1/race.ini
plan '1 2' 'link state' "$writes" "run $append"
expect <<'END'
add      seed=1
keep     seed=2 (finished)
retire   seed=1 -> retired/1/seed=1 (race.ini was changed)
retire   seed=3 -> retired/1/seed=3 (finished)
exit 0
END

# If a file and the command have both changed, the line names the command.
echo 'fuel = 20' > tree/seed=2/race.ini
plan '1 2' 'link state' "$writes" 'run echo {{seed}} > out'
expect <<'END'
keep     seed=1
add      seed=2
retire   seed=2 -> retired/2/seed=2 (command was changed)
exit 0
END

echo 'by hand' > tree/seed=1/out
plan '4 5' 'link state' "$writes" 'run echo {{seed}} > out'
expect --run <<'END'
rename   seed=2 -> seed=4
add      seed=5
retire   seed=1 -> retired/3/seed=1 (has results)
done     seed=4
done     seed=5
exit 0
END

# With no `run` line, neither commands nor names tie results to a variant.
plan '3 5 7 8 9' 'link state' "$writes"
expect --dry-run <<'END'
restore  retired/1/seed=3 -> seed=3 (finished)
keep     seed=5 (finished)
rename   seed=4 -> seed=7 (finished)
restore  retired/3/seed=1 -> seed=8 (has results)
add      seed=9
exit 0
END

plan '4 5' 'writes {lap1.csv,lpa2.csv}'
expect <<'END'
variants: line 3: `writes lpa2.csv` matches nothing in the base folder
exit 1
END

# A `replace` conflicts with a `set` in the same section, until that pair is forbidden.
rm -r base tree
mkdir base
printf '[car]\nfuel = 70\n[spare]\nfuel = 5\n' > base/race.ini
sed s/70/90/ base/race.ini > new.ini
cat > plan <<'END'
base base
run grep -qx "fuel = {{fuel}}" race.ini && grep -qx "fuel = 5" race.ini
option car=old
option car=new
replace race.ini = new.ini
option fuel=40
set race.ini: [car] fuel = 40
option fuel=90
set race.ini: [car] fuel = 90
END
expect --run <<'END'
variants: car=new (line 5) and fuel=40 (line 7) set race.ini: [car] fuel differently, to "90" and "40"
exit 1
END

echo 'forbid car=new fuel=40' >> plan
expect --run <<'END'
add      car=old/fuel=40
add      car=old/fuel=90
add      car=new/fuel=90
done     car=old/fuel=40
done     car=old/fuel=90
done     car=new/fuel=90
exit 0
END
