#!/bin/sh
# Tries the built program, $PROGRAM, in an empty folder.
set -eu

printf 'deck C4~100 | E4~100\n0:01 log >>\n' > voyage.txt
"$PROGRAM" voyage.txt > bumps
grep -q 'C4 | E4' bumps
"$PROGRAM" --help | grep -q usage
