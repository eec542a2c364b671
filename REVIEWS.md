# Reviews

## 2027-01-08, of d9d18fc
**No bug found.**

What I tried, all through the built program:
- The 16 given cases, which all match.
- 700 random runs with `--heights` and a plan, out to the ends of the ranges, against a model in
  Python with its own ridge, ground, sun and grid. In 564, the charts, printed plans and sheets' fills
  were exactly the model's. The other 136 were rightly refused, and wrote nothing. The model takes its
  colors from the picture, so I judged the light only by eye, in 15 scenes.
- Heights on a line, on an edge, just outside, repeated and misspelled. Odd numbers for `--sun`,
  `--colors` and `--cloth`. Profiles with other line ends, separators and encodings.
- A profile from a pipe or a link, a folder through a link, two runs into one folder at once, and a
  full standard output.
- 181 angles in one series, and long profiles. A picture of the default size takes 3 s, or 21 s with
  32,000 rough points and 54 s with 100,000.

### For the owner to decide
These follow README.md and NOTES.md, but could hurt a painter. The worst is first. The profile is
examples/ridge.txt unless one is given.

1. **An old plan stays beside a new picture.** Run `--sun 2 --cloth 8 -o out`, and then
   `--sun 2 --haze 20 -o out`. The picture and the card are now of the hazy sky, while
   01-sun+2-plan.svg is still of the clear one. There's no warning, and only the exposures in their
   titles differ. Should the run remove that sheet, or say that it's there?
2. **A thin strip of sky can be charted as pure white.** With the profile `-2000 0`, `-1000 300`,
   `1000 300`, `2000 0`, run `--sun -3 --fog 0 --eye 2 --distance 1000 --width 400 --span 20
   --top 16.85 --chart-at 50 --colors 3`. The meter misses the five rows of sky, so the exposure is
   14.3 and all three colors are #ffffff, with no warning. With `--top 17.1` it's 9.9, and they're
   about #e1dae2.
3. **A ridge with ground behind it isn't on the plan.** With `--sun 6 --width 300 --cloth 8
   --grid 0.25 --fog 0 --eye 2500 --top 10 --bottom -26`, the ridge is below the horizon. The skyline
   is the level horizon, and the crest is filled in like the foot, so neither the sheet nor the text
   gives its shape. Should the sheet draw the crest there?
4. **`--match` holds at one pixel of each part.** With `--sun 2 --heights 24,15,8,3 --cloth 12`, 13% of
   the painted cloth is more than 12 levels from the picture, and the worst pixel is 140 away.
5. **A height equal to `--bottom` can be refused.** `--sun 2 --width 500 --bottom 5 --heights 24,5`
   says that 5 is outside a picture that goes from 5.04 to 26. The ticket counts the bottom edge as
   inside, and a painter may take that to mean `--bottom`. Should it be read in the last row?
6. **One height on the sun refuses a whole series,** as in `--sun 9,6,4,2 --chart-at 50
   --heights 24,15,9`. That's the open question in NOTES.md.
7. **A card rounds its column to a whole percent.** With `--sun 9 --chart-at 50.4 --heights 9`, it
   gives #e1e5db for "50% of the way across", where the picture has the sun's disc.
