#!/bin/sh
# Plays the built program, $PROGRAM.
set -eu

printf 'hmotel\n123333\n' | "$PROGRAM" hotel motel > out
grep -q 'It works! 6 letters, right on par' out

# A score outlasts bytes that aren't UTF-8, a NUL, an arrow key and a key that's held down.
{
  printf 'hmotel\n123333\n\377\376\n\000\n\033[A\n'
  awk 'BEGIN { for (at = 0; at < 100000; at++) printf "q"; print "" }'
  echo look
} | "$PROGRAM" > out
grep -q 'Your best: 6 letters, right on par' out

# Input that can't be read, such as a folder, gets a line on standard error and exit code 1.
status=0
"$PROGRAM" < . > out 2> errors || status=$?
test "$status" -eq 1
test "$(wc -l < errors)" -eq 1
grep -q '^motel-sign: ' errors
