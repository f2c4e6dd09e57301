#!/bin/sh
# Runs the built program, $PROGRAM.
set -eu

"$PROGRAM" 'no vacancy' | grep -qx NOVACANCY
