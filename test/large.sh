#!/bin/sh
# Plays the most messages that a puzzle can have, far longer than anyone would type them.
set -eu
. "$(dirname "$0")/large_helpers.sh"

make_par "$(messages 2000 ABCDEFGHIJKLMNOPQRSTUVWXYZ)"
# The beam search has the most choices when messages want the same letter.
make_par "$(messages 500 AB)"
make_par "$(messages 8 A)"
make_par "$(messages 500 A)"

# A refusal has to try each bigger box.
echo "friend $(messages 2000 ABCDEFGHIJKLMNOPQRSTUVWXYZ) 1" | "$PROGRAM" > refused
grep -q '9 would be enough' refused
