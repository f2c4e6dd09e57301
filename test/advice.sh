#!/bin/sh
# Asks for help where it's hardest to give.
set -eu

# Types the lines after $1, and expects $1 in a reply. The time limit leaves room for a busy machine.
expect() {
  reply=$1
  shift
  printf '%s\n' "$@" | timeout 30 "$PROGRAM" > out
  grep -qF "$reply" out
}

# The slowest rows and drafts of 30 letters that a hill climb found.
expect 'Take letter 25, R, off fuse 5.' 'go 11' \
  RBGRRMOGLOOOORMOSOOMBOGOROOOMS ____1_____6____3_______255___2 nudge
expect 'Take letter 27, O, off fuse 1.' 'go 11' \
  RMBGRGORLOOOORMOSOOMOGMLOROOMS __________5______63_____3212__ nudge
expect "This row can't be wired with 6 fuses." 'go 12' NNOVACANOCYVANCAYENOYVCEANCYON check

# Back at its first size, a motel's box gets a definite answer again.
expect 'Take letter 25, R, off fuse 5.' 'go 11' \
  RBGRRMOGLOOOORMOSOOMBOGOROOOMS ____1_____6____3_______255___2 'fuses 5' 'fuses 6' nudge

# A friend's puzzle can be too hard, even in 30 letters.
puzzle='friend abbabaab, babbaaba, aabbabab, bbaababa, abababba, baabbaab, aababbba, bbabaaab, abaabbab'
expect "I can't tell." "$puzzle" abbabaabbaababbabaababbaabbaba check nudge look
test "$(grep -c "I can't tell" out)" -eq 2
grep -q 'Can you light other copies of the letters?' out
grep -q 'Fuse    │[ _]*│' out

# The longest row that's searched, and a far longer one.
row() { awk -v size="$1" 'BEGIN { for (at = 0; at < size; at++) printf "a" }'; }
expect 'Put letter 1, A, on fuse 1.' 'friend a, aa' "$(row 1000)" nudge
expect 'Your draft works.' 'friend a, aa' "$(row 100000)" \
  nudge 'set 1 1' 'set 2 2' look 'set 3-100000 3' check
expect 'Your best: 100,000 letters' 'friend a, aa' "$(row 100000)" \
  'set 1 1' 'set 2 2' 'set 3-100000 3' 'fuses 2' 'fuses 9'
