#!/bin/sh
# Tries the built program, $PROGRAM, on real files and pipes. It runs in an empty folder.
set -eu

echo 'ports 1-3 10G' > switch
printf '0 1 3 1500\n0 2 3 1500\n' | "$PROGRAM" replay switch - --pool 2K > out
grep -qxF 'drops    1 (50.00%)' out

code=0
"$PROGRAM" replay switch missing 2> err || code=$?
[ "$code" = 2 ]
grep -qF 'no such file or folder' err
