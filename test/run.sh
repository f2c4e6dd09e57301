#!/bin/sh
# Plays the built program, $PROGRAM.
set -eu

printf 'hmotel\n123333\n' | "$PROGRAM" hotel motel > out
grep -q 'It works! 6 letters, right on par' out
