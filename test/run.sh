#!/bin/sh
# Runs the built program, $PROGRAM, on the example in README.md.
set -eu
example=$(dirname "$0")/../example

"$PROGRAM" flights "$example" > out
grep -q '^sunny-slope  *3  2026-.*\*$' out

code=0
"$PROGRAM" flights missing 2> err || code=$?
test "$code" = 2
grep -q 'no such file or folder' err
