#!/bin/sh
# Plays the built program, $PROGRAM. It runs in an empty folder.
set -e

"$PROGRAM" --help > out
grep -q SEED out

printf 'help\n\377\376\n..\n' | "$PROGRAM" snack-1 > out
grep -q "I didn't catch that" out
grep -q '^Moves 2 ' out

# The largest palace for many turns, and then a line of a million moves.
{ yes . | head -n 1000; head -c 1000000 /dev/zero | tr '\0' .; } | "$PROGRAM" banquet-7 > out
grep -q '^Moves 1001000 ' out
