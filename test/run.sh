#!/bin/sh
# Runs the built program, $PROGRAM, on each example in README.md.
set -eu
project=$(dirname "$0")/..
cp -R "$project/example" .

# Checks that README.md shows the command, followed by just what it prints.
expect_shown() {
  { echo "\$ tmp/beetles $*"; "$PROGRAM" "$@"; } > printed
  sed 's/^    //' "$project/README.md" \
    | grep -xF -A "$(($(wc -l < printed) - 1))" "\$ tmp/beetles $*" \
    | diff - printed
  test "$(wc -l < printed)" -gt 2
}

expect_shown flights example
expect_shown traps example
expect_shown inspect example --on 2026-06-20
expect_shown flights example --spread 2
expect_shown inspect example --on 2026-06-20 --spread 2
expect_shown inspect example --on 2026-05-21 --weekdays

code=0
"$PROGRAM" flights missing 2> err || code=$?
test "$code" = 2
grep -q 'no such file or folder' err

if [ -w /dev/full ]; then
  code=0
  "$PROGRAM" flights example > /dev/full 2> err || code=$?
  test "$code" = 3
  grep -q 'the output is incomplete' err
fi
