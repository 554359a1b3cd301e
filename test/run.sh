#!/bin/sh
# Runs the built program, $PROGRAM, through pipes.
set -eu

"$PROGRAM" --seed 7 < /dev/null > first
"$PROGRAM" --seed 7 < /dev/null > again
cmp first again
grep -q 'One Second of Red, no. 7, 80 by 21' first

# The largest picture.
"$PROGRAM" --seed 7 --columns 500 --rows 150 --color full < /dev/null > largest
test "$(wc -l < largest)" -eq 152

# Input that can't be read is reported under the program's plain name.
status=0
"$PROGRAM" --seed 7 < . 2> complaint || status=$?
test "$status" -eq 1
grep -q '^one-second-of-red: .*standard input' complaint
