#!/bin/sh
# Checks the output and exit codes of the built program, $PROGRAM. It runs in an empty folder.
set -eu
examples=$(dirname "$0")/../examples

exit_code_of() {
  "$@" > out 2> err && echo 0 || echo $?
}

cp "$examples/friday.json" .
test "$(exit_code_of "$PROGRAM" friday.json)" = 0
diff "$examples/friday.txt" out

test "$(exit_code_of "$PROGRAM" missing.json friday.json)" = 1
diff "$examples/friday.txt" out
grep -q 'missing.json: no such file or folder' err

test "$(exit_code_of "$PROGRAM")" = 2
test "$(exit_code_of "$PROGRAM" --effort 0 friday.json)" = 2

# A search that gives up on a favor says so, and more effort grants it.
cp "$(dirname "$0")/twelve.json" .
test "$("$PROGRAM" --favor fav --job a15 twelve.json)" = "== twelve.json ==
a15 starts now on n6, n7, n8, n9, n10, n11.
The favor for fav is turned down. The search reached its limit, and more --effort may help."
test "$("$PROGRAM" --favor fav --effort 2000 --job a15 twelve.json)" = "== twelve.json ==
a15 waits. Other fillers got the room. No machine has 4 cores free."

if [ -w /dev/full ]; then
  test "$(exit_code_of sh -c '"$PROGRAM" friday.json > /dev/full')" = 3
fi
