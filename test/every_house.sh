#!/bin/sh
# Builds every house that the game can offer, and checks that a hint finds a quiet way out of it.
set -eu

days='monday tuesday wednesday thursday friday'
for day in $days; do
  for week in $(seq 1 999); do
    echo hint | "$PROGRAM" --week "$week" --day "$day"
  done > "$day" &
done
wait

for day in $days; do
  found=$(grep -c 'I always went' "$day")
  [ "$found" = 999 ] || { echo "only $found of $day's houses have a way out"; exit 1; }
done
