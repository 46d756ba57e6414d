#!/bin/sh
# Runs the built program, $PROGRAM, in an empty folder.
set -e

"$PROGRAM" --rules > out
grep -q 'No beat at his wrist' out
