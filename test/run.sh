#!/bin/sh
# Runs the built program, $PROGRAM.
set -eu

"$PROGRAM" hotel motel | grep -q 'Par 6'
