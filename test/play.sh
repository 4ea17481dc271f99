#!/bin/sh
# Plays a whole week through pipes, as a player would: reads each screen, asks for a hint, and
# walks it. It would hang if the game held back a reply while it waited for the next line.
set -eu

mkfifo keys screen
timeout 50 "$PROGRAM" --week 12 < keys > screen &
game=$!
exec 3> keys 4< screen

route=
while IFS= read -r line <&4; do
  printf '%s\n' "$line" >> transcript
  case $line in
    *'I always went '*) route=${line#*went }; route=${route%.*} ;;
    'Mother  '*) echo "${route:-hint}" >&3; route= ;;
  esac
done
wait "$game"

[ "$(grep -c 'Nobody suspects a thing' transcript)" = 5 ]
[ "$(grep -c flawless transcript)" = 5 ]
[ "$(grep -c 'From the top' transcript)" = 0 ]
