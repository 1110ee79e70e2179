#!/bin/sh
# The built program, $PROGRAM, mustn't report success if its output couldn't be written.
set -u

[ -w /dev/full ] || { echo "there's no /dev/full" > "$SKIP_FILE"; exit 0; }

printf 'name,x,y\nA,0,0\n' > offices
"$PROGRAM" regions offices --area 0,0,1,1 > /dev/full 2> errors
code=$?
[ $code = 3 ] || { echo "expected exit code 3, but got $code"; exit 1; }
grep -q '^catchments: the output is incomplete' errors
