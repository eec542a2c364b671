#!/bin/sh
# Tests the output and exit codes of the built program, $PROGRAM. It runs in an empty folder.
set -eu

# Runs a command, saves what it prints in the files out and err, and checks its exit code.
expect_exit() {
  expected_code=$1
  shift
  code=0
  "$@" > out 2> err || code=$?
  if [ "$code" != "$expected_code" ]; then
    echo "$*: expected exit code $expected_code, but got $code: $(cat err)"
    exit 1
  fi
}

expect_text() {
  grep -qF -- "$2" "$1" || { echo "expected '$2' in $1, but got: $(cat "$1")"; exit 1; }
}

printf -- '-9000 0\n-1500 1800\n0 1100\n1600 1600\n9000 0\n' > ridge

# A series at its default size. Each color on a chart is the pixel of the picture at that height.
expect_exit 0 "$PROGRAM" ridge --sun 6,-2 --colors 9 -o series
test "$(grep -c 'exposure' out)" = 2
test "$(grep -o 'exposure.*' out | sort -u | wc -l)" = 1
for name in 01-sun+6 02-sun-2; do
  test "$(wc -c < "series/$name.ppm")" = $((16 + 3 * 1600 * 720))
  grep -A 10 -F "$name" out | grep '#' > chart
  test "$(wc -l < chart)" = 9
  while read -r color _ percent; do
    row=$(awk -v up="${percent%\%}" 'BEGIN { print int((1 - up / 100) * 720) }')
    pixel=$(od -An -tx1 -j $((16 + 3 * (1600 * row + 320))) -N 3 "series/$name.ppm" | tr -d ' ')
    [ "#$pixel" = "$color" ] || { echo "$name: row $row is #$pixel, not $color"; exit 1; }
    expect_text "series/$name.svg" "fill=\"$color\""
  done < chart
done

# The widest picture, and then the tallest, with a very long chart.
expect_exit 0 "$PROGRAM" ridge --sun 3 --width 20000 --span 360 --bottom 9.8 --top 10 -o wide
expect_text wide/01-sun+3.ppm '20000 11'
expect_exit 0 "$PROGRAM" ridge --sun 3 --width 112 --span 1 --bottom -88.57 --top 90 --colors 5000 -o tall
expect_text tall/01-sun+3.ppm '112 20000'
test "$(grep -c '#' out)" = 5000
test "$(awk '/#/ { print $2 }' out | sort -u | wc -l)" = 5000
test "$(awk '/#/ { print $3 }' out | sort -u | wc -l)" = 5000

# A profile from a fine survey.
awk 'BEGIN { for (i = 0; i < 20000; i++) print i - 10000, 1200 + 300 * sin(i / 700) + 20 * sin(i / 9) }' > fine
expect_exit 0 "$PROGRAM" fine --sun 3 --width 200 -o fine-series

expect_exit 2 "$PROGRAM" ridge --sun 3 --colors 700 -o refused
expect_text err 'rows of sky'
test ! -e refused

expect_exit 0 "$PROGRAM" --help
expect_text out usage
