#!/bin/sh
# Runs the built program, $PROGRAM, in an empty folder.
set -eu

printf 'goals: a\nbook: B\nsection: 1\npages: 5\nteaches: a\n' > books.txt
"$PROGRAM" books.txt > out
grep -q 'a: a goal' out

code=0
"$PROGRAM" missing.txt 2> err || code=$?
[ "$code" = 2 ]
grep -q 'no such file or folder' err

code=0
"$PROGRAM" books.txt > /dev/full 2> err || code=$?
[ "$code" = 3 ]
grep -q 'the output is incomplete' err
