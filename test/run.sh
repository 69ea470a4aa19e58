#!/bin/sh
# Tries the built program, $PROGRAM, on the example and a real disk. It runs in an empty folder.
set -eu

# Syncs the tree, and checks how many lines begin with each verb, as in "2 add 4 keep".
expect_sync() {
  "$PROGRAM" example/race.plan "${2:-runs}" > out
  verbs=$(cut -d ' ' -f 1 out | sort | uniq -c | xargs)
  [ "$verbs" = "$1" ] || { echo "expected $1, but got:"; cat out; exit 1; }
}

cp -R "$(dirname "$0")/../example" example
chmod -R u+w example

# A name that isn't UTF-8, and a link that leads out of the base folder, are inputs like any other.
odd=$(printf 'caf\351\nmenu')
echo odd > "example/base/$odd"
mkdir elsewhere
echo radar > elsewhere/radar
ln -s "$PWD/elsewhere" example/base/track/weather

expect_sync '6 add'
first=runs/tires=slick/fuel=light/weather=dry
second=runs/tires=wet/fuel=heavy/weather=rain
test "$(cat "$first/$odd")" = odd
test ! -L "$first/track/weather"
test "$(stat -c %i "$first/track/weather/radar")" = "$(stat -c %i "$second/track/weather/radar")"
test "$(stat -c %h "$first/history.txt")" = 1

for folder in runs/tires=*/*/*; do flock "$folder" "$folder/simulate"; done
test "$(cat "$first/result.txt") $(cat "$second/result.txt")" = '81200 92900'
test "$(wc -l < example/base/history.txt)" = 1
expect_sync '6 keep'

# A tree keeps its results through an archive, and may be named through a link.
mkdir restored
tar -cf - runs | tar -xf - -C restored
ln -s restored/runs shortcut
expect_sync '6 keep' shortcut/

sed -i 's/fuel=heavy/fuel=full/; s/fuel_kg = 40/fuel_kg = 45/' example/race.plan
expect_sync '3 add 3 rename 3 retire'
test "$(cat runs/tires=wet/fuel=full/weather=rain/result.txt)" = 92900
test ! -e "$first/result.txt"

sed -i 's/fuel_kg = 45/fuel_kg = 40/' example/race.plan
expect_sync '3 keep 3 remove 3 restore'
test "$(cat "$first/result.txt")" = 81200

# An input that's edited for one run, and then edited back, doesn't pass for the original.
sed -i 's/fuel_kg = 40/fuel_kg = 10/' "$first/race.ini"
"$first/simulate"
sed -i 's/fuel_kg = 10/fuel_kg = 40/' "$first/race.ini"
expect_sync '1 add 5 keep 1 retire'

# A change reaches the links to its file, and folders keep their permissions whatever the umask.
mkdir -p base/secret "base/$odd"
echo 'fuel = 70' > base/secret/race.ini
echo cold > "base/$odd/state"
ln -s secret/race.ini base/current.ini
ln -s "$PWD/base/$odd/state" base/latest
chmod 755 base
chmod 700 base/secret
chmod 644 base/secret/race.ini
chmod 1777 "base/$odd"
printf 'base base\nlink *\nwrites state\noption a=1\nset secret/race.ini: fuel = 40\n' > plan
(umask 022; "$PROGRAM" plan tree > out)
test "$(cat tree/a=1/current.ini)" = 'fuel = 40'
test "$(stat -c %h tree/a=1/latest)" = 1
test "$(cd tree/a=1; stat -c %a . secret "$odd" current.ini ../.variants/store | xargs)" = '755 700 1777 400 700'

# A changed file is newer than a written one, as make needs, even if an earlier run stored it.
rm -r base tree
mkdir base
echo 'fuel = 1' | tee base/race.ini > base/model.bin
echo dry > base/sky.wx
echo rain > rain.wx
printf '%s\n' 'base base' 'link sky.wx' 'writes model.bin' 'option sky=rain' 'replace sky.wx = rain.wx' \
  'run test race.ini -nt model.bin && test sky.wx -nt model.bin && sleep 2' > plan
for fuel in 10 20; do
  printf 'option fuel=%s\nset race.ini: fuel = %s\n' $fuel $fuel >> plan
  "$PROGRAM" --run plan tree > out
  grep -qx "done     sky=rain/fuel=$fuel" out
done
grep -qx 'keep     sky=rain/fuel=10 (finished)' out

# A pipe can't be an input, and doesn't hang the program.
mkfifo example/base/pipe
code=0
timeout 60 "$PROGRAM" example/race.plan runs 2> err || code=$?
test "$code" = 3
grep -q example/base/pipe err
