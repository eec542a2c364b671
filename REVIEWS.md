# Reviews

## 2027-01-08, of d9d18fc
**No bug found.**

What I tried, all through the built program:
- The 16 given cases, which all match.
- 700 random runs with `--heights` and a plan, out to the ends of the ranges, against a model in
  Python with its own ridge, ground, sun and grid. In 564, the charts, printed plans and sheets' fills
  were exactly the model's. The other 136 were rightly refused, and wrote nothing. The model takes its
  colors from the picture, so I judged the light only by eye, in 15 scenes.
- Heights on a line, on an edge, just outside, repeated and misspelled. Odd numbers for `--sun`,
  `--colors` and `--cloth`. Profiles with other line ends, separators and encodings.
- A profile from a pipe or a link, a folder through a link, two runs into one folder at once, and a
  full standard output.
- 181 angles in one series, and long profiles. A picture of the default size takes 3 s, or 21 s with
  32,000 rough points and 54 s with 100,000.

### For the owner to decide
These follow README.md and NOTES.md, but could hurt a painter. The worst is first. The profile is
examples/ridge.txt unless one is given.

1. **An old plan stays beside a new picture.** Run `--sun 2 --cloth 8 -o out`, and then
   `--sun 2 --haze 20 -o out`. The picture and the card are now of the hazy sky, while
   01-sun+2-plan.svg is still of the clear one. There's no warning, and only the exposures in their
   titles differ. Should the run remove that sheet, or say that it's there?
2. **A thin strip of sky can be charted as pure white.** With the profile `-2000 0`, `-1000 300`,
   `1000 300`, `2000 0`, run `--sun -3 --fog 0 --eye 2 --distance 1000 --width 400 --span 20
   --top 16.85 --chart-at 50 --colors 3`. The meter misses the five rows of sky, so the exposure is
   14.3 and all three colors are #ffffff, with no warning. With `--top 17.1` it's 9.9, and they're
   about #e1dae2.
3. **A ridge with ground behind it isn't on the plan.** With `--sun 6 --width 300 --cloth 8
   --grid 0.25 --fog 0 --eye 2500 --top 10 --bottom -26`, the ridge is below the horizon. The skyline
   is the level horizon, and the crest is filled in like the foot, so neither the sheet nor the text
   gives its shape. Should the sheet draw the crest there?
4. **`--match` holds at one pixel of each part.** With `--sun 2 --heights 24,15,8,3 --cloth 12`, 13% of
   the painted cloth is more than 12 levels from the picture, and the worst pixel is 140 away.
5. **A height equal to `--bottom` can be refused.** `--sun 2 --width 500 --bottom 5 --heights 24,5`
   says that 5 is outside a picture that goes from 5.04 to 26. The ticket counts the bottom edge as
   inside, and a painter may take that to mean `--bottom`. Should it be read in the last row?
6. **One height on the sun refuses a whole series,** as in `--sun 9,6,4,2 --chart-at 50
   --heights 24,15,9`. That's the open question in NOTES.md.
7. **A card rounds its column to a whole percent.** With `--sun 9 --chart-at 50.4 --heights 9`, it
   gives #e1e5db for "50% of the way across", where the picture has the sun's disc.

## 2027-01-08, of 0c26caf
**One small bug:** with fog, the daytime sky is further off than README.md says.

I looked where the review above didn't, again through the built program:
- The light, against a path tracer in C that follows every bounce. It has the program's figures for
  air, fog, land and film, and none of its tables. I compared about 45 scenes, in haze from 0 to 100
  and with the sun from 80° to -8°, in up to seven directions each.
- 111 random scenes, out to the ends of the ranges. Mirroring the ridge and the sun mirrors the
  picture, and adding points along the crest leaves it alone, both to within two levels. One angle of
  a series, run alone at the printed exposure, gives the same bytes.
- Sketches 50 to 800 pixels wide, whose exposures agree to a tenth of a stop.
- Sheets in a browser, and printed to PDF, with a cut last column, a tall cloth and the sun overhead.
  I measured each number's distance from its part on 18 sheets. A plan 200 squares across, with
  `--match 0` and 1,000 colors, takes 7 s.
- Writes that fail: a limit on file size, and a folder or a link in a file's place. Each exits with 1,
  and leaves what was there whole. Also odd folder names, and angles such as `-0` and `1e-300`.

The profile below is examples/ridge.txt unless one is given.

### Bug
**With fog, the daytime sky is too dim, by more than README.md allows.** It says that against
following every bounce, "the sky's green in the default haze is within 10% while the sun is up", and
warns only of dusk and thick haze. That held wherever I tried it with `--fog 0`. It fails narrowly
with the defaults, and widely for a painter who stands in the fog:

| Options | The chart gives | Every bounce gives | Green light |
|-|-|-|-|
| `--sun 20 --heights 3` | #c9d3d0 | #cdd8d6 | 13% too dim |
| `--sun 30 --heights 3 --fog 1200` | #c4ccce | #cfd6d7 | 24% too dim |
| `--sun 30 --heights 8 --eye 2` | #c1c3c3 | #d2d1c9 | 30% too dim |
| `--sun 30 --heights 8 --eye 2 --fog 3000` | #abbbd5 | #dfdcd4 | 59% too dim |
| `--sun 30 --heights 8 --eye 2 --fog 0`, to compare | #c5d7e2 | #c5d8e4 | 3% too dim |

Both colors are at the chart's exposure, and the percentages are of the light before the film. A
second way of tracing, which counts only the paths that escape into a widened sun, gives each of them
to within a point. The tracer's fog covers all the lowland, as the program's does.

### For the owner to decide
These follow README.md and NOTES.md, but could hurt a painter. The worst is first.

1. **Late dusk has the wrong hue.** README.md warns only that it's dim, and measures only green.
   `--sun -6 --sun-bearing 180 --fog 0 --heights 8` gives #87c9fb, a clear sky blue, where following
   every bounce gives about #cedafd, a pale lavender. The green is 38% too dim, as README.md allows,
   but the red is 70 levels off. She would mix a different paint.
2. **Fog in the shadow of a near ridge is far too bright,** since the ridge doesn't dim the skylight.
   With `--sun 20 --distance 1000 --eye 2 --top 80 --width 400`, the middle column has #9fcaf4 in the
   sky at 75°, and #9fc5eb in the fog before the ridge at 10°. Every bounce gives #96c2f1 and #7290b2.
   So that fog has 3.7 times its true light, and is the color of the open sky.
3. **A sketch accepts a height that the full picture refuses.** `--sun 9.5 --chart-at 50
   --heights 9.5` is refused, since that's the sun's disc. With `--width 80` it's charted as sky,
   #dde2da. README.md names this gap.
4. **The printed skyline can miss the summit.** In README.md's own plan, with `--cloth 8 --grid 2`,
   its greatest height is 1.23 m, while the ridge reaches 1.49 m. Only the sheet shows that.
5. **A spire's number can lie wholly in the sky.** With the profile `-9000 0`, `-3000 900`,
   `-1500 1000`, `-1100 2600`, `-700 1000`, `2000 1200`, `2100 3300`, `2200 1200`, `9000 0`, run
   `--sun 9 --width 800 --cloth 8 --grid 2`. The 9 for the spire's tip is 18 cm of cloth to its left.
   It was the only such number on the 18 sheets.
