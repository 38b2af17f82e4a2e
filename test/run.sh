#!/bin/sh
# Checks the output and exit codes of the built program, $PROGRAM. It runs in an empty folder.
set -eu
examples=$(dirname "$0")/../examples

exit_code_of() {
  "$@" > out 2> err && echo 0 || echo $?
}

cp "$examples/friday.json" .
test "$(exit_code_of "$PROGRAM" friday.json)" = 0
diff "$examples/friday.txt" out

test "$(exit_code_of "$PROGRAM" missing.json friday.json)" = 1
diff "$examples/friday.txt" out
grep -q 'missing.json: no such file or folder' err

test "$(exit_code_of "$PROGRAM")" = 2
test "$(exit_code_of "$PROGRAM" --effort 0 friday.json)" = 2

if [ -w /dev/full ]; then
  test "$(exit_code_of sh -c '"$PROGRAM" friday.json > /dev/full')" = 3
fi
