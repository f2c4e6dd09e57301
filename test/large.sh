#!/bin/sh
# Plays the most messages that a puzzle can have, far longer than anyone would type them.
set -eu

# Prints nine messages of $1 letters, each followed by a comma, drawn from the alphabet $2.
messages() {
  awk -v size="$1" -v alphabet="$2" 'BEGIN {
    srand(1)
    for (night = 0; night < 9; night++) {
      for (at = 0; at < size; at++) printf "%s", substr(alphabet, 1 + int(rand() * length(alphabet)), 1)
      printf ","
    }
  }'
}

# Sets the puzzle, and then types the program's own answer back to it.
make_par() {
  echo "friend $(messages "$1" "$2")" > puzzle
  { cat puzzle; echo answer; } | "$PROGRAM" > answer
  { cat puzzle; awk -F '│' '/^  (Sign|Fuse) / { print $2 }' answer; } | "$PROGRAM" > played
  grep -q 'It works! .*right on par' played
}

make_par 2000 ABCDEFGHIJKLMNOPQRSTUVWXYZ
# The search has the most choices when messages want the same letter.
make_par 500 AB
make_par 8 A
make_par 500 A
