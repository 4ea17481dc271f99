# Long walks for the scripts here, which read this file with `.`.

# Prints $1 as many times as $2 says, with no newline.
repeated() {
  yes "$1" | head -n "$2" | tr -d '\n'
}

# Prints a quiet walk on Monday of week 42, which goes to a dead end and marks time there for a
# million steps. Maud then says to undo 1000001 steps.
million_step_walk() {
  printf eeneswsww
  repeated ns 500000
  echo
}
