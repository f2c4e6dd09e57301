#!/bin/sh
# Plays the most messages that a puzzle can have, made of very many or very long words.
set -eu
. "$(dirname "$0")/large_helpers.sh"

make_par "$(phrases 500) 8"
test "$(sed -n 's/.*why par is \([0-9]*\).*/\1/p' answer)" -le 2000

make_par "$(phrases 500)" 'fuses 8'
grep -q 'with 8 fuses' played

# Notices of long words that all start alike, in the smallest box that their sign fits.
set -- $(messages 2000 ABCDEFGHIJKLMNOPQRSTUVWXYZ | tr , ' ')
make_par "$1 $2, $1 $3, $1 $4, $1 $5, $1 $6, $1 $2 $1 $3, $1 $4 $1 $5, $1 $2 $1 $6, $1 $3 $1 $4, 5"
test "$(sed -n 's/.*why par is \([0-9]*\).*/\1/p' answer)" -le 20000

# Words that run together in so many ways that the search for whole words reaches its limit.
make_par 'aa, a a a, a, a aa a, a aa a aa, aa aa aa, aa aa, a a aa aa a aa, a aa aa aa a aa'
