#!/bin/sh
# Tests the output and exit codes of the built program, $PROGRAM. It runs in an empty folder.
set -eu

echo 'feed json { a: number, b: text } output [b, a * 2]' > swap.map
echo '{"a": 1.5, "b": "x"}' | "$PROGRAM" convert swap.map --compact > out
echo '["x",3]' | diff - out

code=0
echo '{"a": 1.5, "b"' | "$PROGRAM" convert swap.map > out 2> err || code=$?
[ "$code" = 1 ]
grep -qF 'the feed ends' err
