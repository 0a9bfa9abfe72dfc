#!/bin/sh
# Plays the built program, $PROGRAM. It runs in an empty folder.
set -eu

echo quit | "$PROGRAM" > out
grep -q 'hang the crown' out
