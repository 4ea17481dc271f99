#!/bin/sh
# Feeds the built game bytes that aren't text, and a very long walk.
set -eu

printf '\377\376e\n\033[2J\n' | "$PROGRAM" --week 42 > out
[ "$(grep -c 'Nothing has moved' out)" = 2 ]

# In this house, G and E lie side by side next to the stool. Marking time on them stays in
# the first bar for as long as you like.
{
  printf e
  yes ew | head -n 500000 | tr -d '\n'
  printf '\nhint\n'
} | "$PROGRAM" --week 42 > out
grep -q 'Great-Aunt Maud' out
[ "$(grep -c 'From the top' out)" = 0 ]
