#!/bin/sh
# Runs a very long list of heights through the built program, $PROGRAM. It runs in an empty folder.
set -eu

printf -- '-9000 0\n-1500 1800\n0 1100\n1600 1600\n9000 0\n' > ridge

# Each row is a hundredth of a degree, and there's a height on the lower edge of every one. So the
# chart is its whole column of the picture, from the top down.
heights=$(awk 'BEGIN { for (i = 1000; i < 9000; i++) print i / 100 }' | paste -sd ,)
"$PROGRAM" ridge --sun 3 --width 100 --span 1 --bottom 10 --top 90 --heights "$heights" -o tall > out
od -An -v -tx1 -w300 -j 16 tall/01-sun+3.ppm | awk '{ print "#" $61 $62 $63 }' > column
test "$(wc -l < column)" = 8000
awk '/#/ { print $1 }' out | cmp - column

# A height on the second picture's sun is refused before the folder is made.
code=0
"$PROGRAM" ridge --sun 3,15 --chart-at 50 --heights 24,15 -o refused 2> err || code=$?
test "$code" = 2
grep -F -- '--heights has 15,' err
test ! -e refused
