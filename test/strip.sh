#!/bin/sh
# Runs a thin strip of sky through the built program, $PROGRAM. It runs in an empty folder.
set -eu

printf -- '-2000 0\n-1000 300\n1000 300\n2000 0\n' > wall

skies() {
  "$PROGRAM" wall -o strip --sun -3 --fog 0 --eye 2 --distance 1000 --span 20 "$@"
}

# Five rows of sky keep their color, and have one exposure wherever the chart is read.
for across in 0 50; do
  skies --width 400 --top 16.85 --chart-at "$across" --colors 3 > out
  grep -F 'exposure 9.9' out
done
test "$(grep -c '^  #e.d.e. ' out)" = 3  # The middle column is about #e3dce4.

# This exposure already allows for its sky, so metering that by itself doesn't move it.
skies --width 200 --top 17.1 --chart-at 50 --heights 17.05,16.75 > out
cmp out - <<END
01-sun-3: Sun at -3°, exposure 9.9
  color    elevation  up the picture
  #e0d9e2     17.05°           99.8%
  #e1dae2     16.75°           98.7%

END
