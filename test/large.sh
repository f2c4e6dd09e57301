#!/bin/sh
# Plays the most messages that a puzzle can have, far longer than anyone would type them.
set -eu

# Prints nine messages of $1 letters, each followed by a comma, drawn from the alphabet $2.
messages() {
  awk -v size="$1" -v alphabet="$2" 'BEGIN {
    srand(1)
    for (night = 0; night < 9; night++) {
      for (at = 0; at < size; at++) printf "%s", substr(alphabet, 1 + int(rand() * length(alphabet)), 1)
      printf ","
    }
  }'
}

# Prints nine messages that leave words out of a sign of $1 different four-letter words on 8 fuses.
phrases() {
  awk -v count="$1" 'BEGIN {
    for (night = 0; night < 9; night++) {
      for (word = 0; word < count; word++) {
        if (word % 8 == night) continue
        for (place = 0; place < 4; place++) printf "%c", 65 + int(word / 10 ^ place) % 10
        printf " "
      }
      printf ","
    }
  }'
}

# Sets the puzzle $1, types any other lines, and then types the program's own answer back to it.
make_par() {
  printf '%s\n' "friend $@" > puzzle
  { cat puzzle; echo answer; } | "$PROGRAM" > answer
  { cat puzzle; awk -F '│' '/^  (Sign|Fuse) / { print $2 }' answer; } | "$PROGRAM" > played
  grep -q 'It works! .*right on par' played
}

make_par "$(messages 2000 ABCDEFGHIJKLMNOPQRSTUVWXYZ)"
# The beam search has the most choices when messages want the same letter.
make_par "$(messages 500 AB)"
make_par "$(messages 8 A)"
make_par "$(messages 500 A)"

make_par "$(phrases 500) 8"
test "$(sed -n 's/.*why par is \([0-9]*\).*/\1/p' answer)" -le 2000

make_par "$(phrases 500)" 'fuses 8'
grep -q 'with 8 fuses' played

# Notices of long words that all start alike, in the smallest box that their sign fits.
set -- $(messages 2000 ABCDEFGHIJKLMNOPQRSTUVWXYZ | tr , ' ')
make_par "$1 $2, $1 $3, $1 $4, $1 $5, $1 $6, $1 $2 $1 $3, $1 $4 $1 $5, $1 $2 $1 $6, $1 $3 $1 $4, 5"
test "$(sed -n 's/.*why par is \([0-9]*\).*/\1/p' answer)" -le 20000

# Words that run together in so many ways that the search for whole words reaches its limit.
make_par 'aa, a a a, a, a aa a, a aa a aa, aa aa aa, aa aa, a a aa aa a aa, a aa aa aa a aa'

# A refusal has to try each bigger box.
echo "friend $(messages 2000 ABCDEFGHIJKLMNOPQRSTUVWXYZ) 1" | "$PROGRAM" > refused
grep -q '9 would be enough' refused
