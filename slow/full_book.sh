#!/bin/sh
# Fills one book with all 4,995 houses by following the hints, and then opens it and lists them.
# It takes a few minutes. Run it in an empty folder, with the built game's path in PROGRAM.
set -eu

mkfifo keys screen
for week in $(seq 999 -1 1); do
  "$PROGRAM" --week "$week" --book full < keys > screen &
  route=
  while IFS= read -r line <&4; do
    case $line in
      *'I always went '*) route=${line#*went }; route=${route%.*} ;;
      'Mother  '*) echo "${route:-hint}" >&3; route= ;;
    esac
  done 3> keys 4< screen
  wait $!
done

echo book | timeout 2 "$PROGRAM" --book full | grep '^Week ' > bests
[ "$(grep -c ': \([0-9]*\) steps (Maud \1), 0 wrong notes, [0-9]* hints$' bests)" = 4995 ]
sort -c -s -n -k 2,2 bests
