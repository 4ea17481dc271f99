#!/bin/sh
# Feeds the built game bytes that aren't text, very long walks and a very long number.
set -eu
. "$(dirname "$0")/walks.sh"

printf '\377\376e\n\033[2J\n' | "$PROGRAM" --week 42 > out
[ "$(grep -c 'Nothing has moved' out)" = 2 ]

# In this house, G and E lie side by side next to the stool. Marking time on them stays in
# the first bar for as long as you like.
{
  printf e
  repeated ew 500000
  printf '\nhint\n'
} | "$PROGRAM" --week 42 > out
grep -q 'Great-Aunt Maud' out
[ "$(grep -c 'From the top' out)" = 0 ]

# A hint to undo a million steps can be typed back, and so can a number with a million digits.
{
  million_step_walk
  printf 'hint\nundo 1000001 steps\nhint\nundo '
  repeated 9 1000000
  printf '\n'
} | "$PROGRAM" --week 42 > out
grep -q 'Undo 1000001 steps' out
grep -q 'I always went' out
[ "$(grep -c 'no more to take back' out)" = 1 ]
