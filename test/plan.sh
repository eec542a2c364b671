#!/bin/sh
# Runs the largest plans through the built program, $PROGRAM. It runs in an empty folder.
set -eu

printf -- '-9000 0\n-1500 1800\n0 1100\n1600 1600\n9000 0\n' > ridge

# The largest plan: 200 squares each way, with a paint for every color that's read. A pixel is 5 cm,
# and each paint is the pixel of the picture at its printed place.
"$PROGRAM" ridge --sun 3 --width 400 --bottom -20 --top 60 \
  --cloth 20 --grid 0.1 --match 0 -o plan > out
test "$(awk 'NF == 200' out | wc -l)" = 200
grep -E ' (sky|land) ' out > paints
test "$(wc -l < paints)" -gt 5000
od -An -v -tx1 -w3 -j 15 plan/01-sun+3.ppm | tr -d ' ' > pixels
awk 'NR == FNR { pixel[NR - 1] = "#" $1; next }
  $2 != pixel[400 * (399 - int($5 / 0.05)) + int($4 / 0.05)] { print "misplaced:" $0; exit 1 }' \
  pixels paints

# Its sheet has every paint in the key, and is well-formed XML, or a browser wouldn't open it.
test "$(grep -c ' m²<' plan/01-sun+3-plan.svg)" = "$(wc -l < paints)"
python3 -c 'import sys, xml.etree.ElementTree as xml; xml.parse(sys.argv[1])' plan/01-sun+3-plan.svg

# The picture and the card are the same without a plan.
"$PROGRAM" ridge --sun 3 --width 400 --bottom -20 --top 60 -o plain > out
cmp plain/01-sun+3.ppm plan/01-sun+3.ppm
cmp plain/01-sun+3.svg plan/01-sun+3.svg

# Plans of the widest picture, and of the tallest cloth.
"$PROGRAM" ridge --sun 3 --width 20000 --span 360 --bottom 9.8 --top 10 \
  --cloth 100 -o wide-plan > out
grep -F 'Cloth 100.00 by 0.06 m' out
"$PROGRAM" ridge --sun 3 --width 10 --span 1 --bottom -90 --top 90 \
  --cloth 100 --grid 100 -o tall-plan > out
grep -F 'Cloth 100.00 by 18000.00 m' out

# Without a plan, a link in the sheet's place goes, but not what it leads to. A folder there stays,
# even an empty one.
mkdir linked
ln -s ../plan/01-sun+3-plan.svg linked/01-sun+3-plan.svg
mkdir linked/02-sun+2-plan.svg
code=0
"$PROGRAM" ridge --sun 3,2 --width 40 -o linked > out 2> err || code=$?
test "$code" = 1
grep -F "removed an earlier run's sheet, linked/01-sun+3-plan.svg" err
test ! -L linked/01-sun+3-plan.svg
test -f plan/01-sun+3-plan.svg
test -d linked/02-sun+2-plan.svg
