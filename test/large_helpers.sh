# What large.sh and large_words.sh share.

# Prints nine messages of $1 letters, each followed by a comma, drawn from the alphabet $2.
messages() {
  awk -v size="$1" -v alphabet="$2" 'BEGIN {
    srand(1)
    for (night = 0; night < 9; night++) {
      for (at = 0; at < size; at++) printf "%s", substr(alphabet, 1 + int(rand() * length(alphabet)), 1)
      printf ","
    }
  }'
}

# Prints nine messages that leave words out of a sign of $1 different four-letter words on 8 fuses.
phrases() {
  awk -v count="$1" 'BEGIN {
    for (night = 0; night < 9; night++) {
      for (word = 0; word < count; word++) {
        if (word % 8 == night) continue
        for (place = 0; place < 4; place++) printf "%c", 65 + int(word / 10 ^ place) % 10
        printf " "
      }
      printf ","
    }
  }'
}

# Sets the puzzle $1, types any other lines, and then types the program's own answer back to it.
make_par() {
  printf '%s\n' "friend $@" > puzzle
  { cat puzzle; echo answer; } | "$PROGRAM" > answer
  { cat puzzle; awk -F '│' '/^  (Sign|Fuse) / { print $2 }' answer; } | "$PROGRAM" > played
  grep -q 'It works! .*right on par' played
}
