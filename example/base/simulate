#!/bin/sh
# A toy simulator. It writes a lap time in milliseconds to result.txt, and adds to history.txt.
set -eu
cd "$(dirname "$0")"
setting() { sed -n "s/^$1 = //p" race.ini; }
echo $(($(cat track/lap.txt) + $(cat tires.txt) + 30 * $(setting fuel_kg) + 900 * $(setting rain_mm))) \
  > result.txt
date >> history.txt
