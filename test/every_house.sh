#!/bin/sh
# Builds every house that the game can offer, and checks that a hint finds a quiet way out of it.
# Players can share a week by its number, so it also checks that no house has changed.
set -eu

days='monday tuesday wednesday thursday friday'
for day in $days; do
  for week in $(seq 1 999); do
    echo hint | "$PROGRAM" --week "$week" --day "$day"
  done > "$day" &
done
wait

for day in $days; do
  found=$(grep -c 'I always went' "$day")
  [ "$found" = 999 ] || { echo "only $found of $day's houses have a way out"; exit 1; }
done

# This covers just the maps, without their legends. Change it only if you mean to change the houses.
sum=$(cat $days | grep -e '│' -e '─' | sed 's/   .*//' | cksum)
[ "$sum" = '1274306923 6753240' ] || { echo "some week's houses have changed: $sum"; exit 1; }
