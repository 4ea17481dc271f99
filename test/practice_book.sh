#!/bin/sh
# Tries the practice book on a real disk: a million steps to undo, rival games, a kill, a limit on
# the size of files, and changes to the book during a game.
set -eu
. "$(dirname "$0")/walks.sh"

# Runs the game, which has to exit with 1, say $1 and print nothing.
expect_failure() {
  words=$1
  shift
  status=0
  said=$("$PROGRAM" "$@" 2>&1 < /dev/null) || status=$?
  [ "$status" = 1 ] || { echo "exited with $status: $*"; exit 1; }
  case $said in
    *FLOORBOARDS*) echo "printed an opening: $*"; exit 1 ;;
    *"$words"*) ;;
    *) echo "said $said"; exit 1 ;;
  esac
}

million_step_walk | "$PROGRAM" --week 42 --book long > out
started=$(date +%s)
printf 'hint\nUndo 1000001 steps.\nhint\n' | "$PROGRAM" --book long > out
[ $(($(date +%s) - started)) -le 5 ] || { echo 'a long walk was slow to take up'; exit 1; }
grep -q 'Undo 1000001 steps' out
grep -q 'I always went' out

# A chalk mark at the end of that walk is kept too, with every step that it can undo.
{ echo stool; million_step_walk; echo chalk; } | "$PROGRAM" --book long > out
started=$(date +%s)
printf 'stool\nback\nhint\n' | "$PROGRAM" --book long > out
[ $(($(date +%s) - started)) -le 5 ] || { echo 'a far chalk mark was slow to go back to'; exit 1; }
grep -q 'Undo 1000001 steps' out

# This game saves as fast as it can, and no rival gets in between one file and the next.
ln -s mine link
{ echo s; yes look; } | timeout 50 "$PROGRAM" --week 42 --book mine > out &
watcher=$!
until grep -q 'on the stairs' out; do kill -0 "$watcher"; sleep 0.1; done
for _ in $(seq 1 200); do
  expect_failure 'in use' --book mine
  expect_failure 'in use' --book link --afresh
done
kill "$watcher"
wait "$watcher" || true

# Of four games that start together on a missing book, each either plays or gives way.
for _ in $(seq 1 100); do
  for _ in 1 2 3 4; do "$PROGRAM" --book new < /dev/null > /dev/null 2>> refusals & done
  wait
  [ -s new ]
  rm new
done
if grep -v 'in use' refusals; then exit 1; fi

mkfifo keys screen
"$PROGRAM" --book link < keys > screen &
game=$!
exec 3> keys 4< screen
printf 'stool\ns\n' >&3
grep -q 'just outside the door' <&4
kill -9 "$game"
wait "$game" || true
"$PROGRAM" --book mine < /dev/null | grep 'just outside the door' > /dev/null
[ -L link ]

cp mine before
(
  ulimit -f 0
  expect_failure "can't use" --book mine --afresh
  expect_failure "can't use" --book missing
)
cmp mine before
[ ! -e missing ]
expect_failure "can't use" --book keys

# Runs this command while a game waits. The game has to stop at the next line, and leave the book be.
expect_kept() {
  rm -f mine
  : > out
  timeout 50 "$PROGRAM" --week 7 --book mine < keys > out 2> said &
  game=$!
  exec 3> keys
  until grep -q '^Mother  ' out; do kill -0 "$game"; sleep 0.1; done
  cp out opening
  "$@"
  cp mine put
  echo look >&3
  exec 3>&-
  status=0
  wait "$game" || status=$?
  [ "$status" = 1 ] || { echo "exited with $status after $*"; exit 1; }
  grep -q "can't use" said
  cmp out opening
  cmp mine put
}

change_one_byte() {
  touch -r mine dated
  printf X | dd of=mine bs=1 seek=3 conv=notrunc 2> /dev/null
  touch -r dated mine
}

expect_kept cp before mine
expect_kept cp /dev/null mine
expect_kept change_one_byte
