# Notes

## An open question
May a few exposures change, to mend a rare breach of rule 12? When a column's middle runs exactly down
the edge of a cliff, the meter can count that column's land as sky. With the profile `-1000 1000`,
`1000 1000`, run `--sun 25 --sun-bearing 44 --fog 0 --eye 2 --distance 1000 --span 90.5 --width 181
--top 36 --bottom -19 --chart-at 0 --colors 1`. It's exposed at 7.0, and should be at 5.6. Searching
`row_by_row` in src/open_sky.stet mends that, and is slightly slower.

## Rules that must always hold
1. Air in the shadow of the ridge or the planet gets no direct sunlight.
2. The pictures of a series share one exposure, unless I ask otherwise.
3. A chart has exactly the number of colors that I asked for. With `--heights`, every chart of a
   series is read in the same rows, those of the heights that I gave.
4. Each color on a chart is really in that picture's sky, at the height given, and is never taken
   from the ridge, the ground or the sun's disc.
5. The table of absorption is only a shortcut: the sky looks as it would if every sunbeam were
   followed through the air.
6. If I make a mistake in the profile or an option, I'm told what it is, and nothing is written.
7. I get one picture for each angle, and it's of the ridge, haze, fog and view that I asked for.
8. Every paint is really in that picture, where the plan says, and is within `--match` of the picture
   where each part that takes it was read. Sky paint never goes on land, nor land paint on sky, and
   none comes from the sun's disc.
9. Neither choosing heights nor asking for a plan changes a picture or an exposure, and a plan changes
   no chart.
10. After a run succeeds, none of its pictures has an earlier run's sheet under its name.
11. A sheet shows all of the crest that's in view, against sky or ground.
12. Unless I give the exposure as a number, the sky's average never burns out, however little sky
    there is.

## Other rules that a painter would notice

### The scene
- The ridge is an upright sheet, square across the view, and the planet's curve lowers a far one. Its
  height changes evenly between the profile's points, and an end above the ground is a cliff.
- Fog is thickest on the ground and thins to nothing at its top. It covers the lowland on both sides
  of the ridge. One under a millimeter high counts as none.
- The ridge and the fog block direct sunlight, but not skylight. So air in shadow isn't black, and
  under a low sun a fog some kilometers deep looks sky blue from inside.
- Shadows are cast from the sun's center, so their edges are sharp. The disc has its real size. Light
  isn't bent by the air, so the sun sets about half a degree sooner than a real one.
- Even with no haze, a thin veil of high dust gives twilight its rose. There are no stars, moon or
  airglow, so night is black.

### Pictures and charts
- Pictures are sRGB. They have less contrast and stronger color than the light itself, as a painting
  would, and a fine dither that can move a chart's color by one level.
- A picture is exposed for its average light, apart from the sun's disc, or for half of its sky's
  average if that's more, as read on 32 by 24 rays. The sky's own pixels set the exposure if it would
  be more than 0.3 stops too long for them. They never lengthen it, so a small sky can be a stop or
  more darker than a large one.
- An exposure is rounded to a tenth of a stop. The meter stops brightening at about a moonless sky.
- A picture has a whole number of rows, so its bottom edge can be half a pixel from `--bottom`. A
  height may be anywhere from the lower of those two up to `--top`. One within a billionth of a degree
  of those ends, or of the line between two rows, counts as on it.
- Without `--heights`, a chart of two or more colors includes the highest and lowest sky in its
  column, and the others crowd where the color changes fastest. A chart of one has the middle. In an
  even sky, two heights may have the same color.
- A chart's heights have as many decimal places as it takes to name one row of the picture.
- Sky that's seen through fog is still sky. Fog in front of the ridge or the ground is land.

### Plans
- The picture fills the cloth, which sets its height. Squares start at the bottom left, so the last
  column and the top row may be cut short. A pixel belongs to the square that holds its middle, and on
  a line, to the one right or above.
- A square's sky part is its pixels that are wholly sky, and its land part is those that are wholly
  ridge or wholly ground. A part is read at its pixel nearest the middle of the square, as cut. Ties
  go to the higher pixel, then the left one.
- Paints are numbered afresh for each picture. After the chart's colors, the sky reading farthest from
  its nearest sky paint becomes the next one, until all are within `--match`. Then the same is done
  for land, starting with the first land reading. Ties, and "first", go by square, in rows from the
  top left.
- Each part takes the nearest paint of its kind, by the largest difference in red, green or blue, and
  the lower number on a tie.
- Every paint is listed, even an unused one, at the middle of the pixel that it came from. Lengths and
  areas have two decimals, with halves rounded up. So where a pixel is a centimeter or less, a paint's
  printed place can fall in a neighbor of its pixel.
- The skyline is the top of the highest pixel whose middle shows land, or 0. It's printed from the
  pixel column on each line, the right-hand one between two, and the last at the right edge.

### Sheets
- A pixel that's in neither part counts in no area. Unless it's where ridge meets ground, it stays
  white, as on the sun's disc and in a thin line where sky meets land.
- A spire or a notch is outlined even if the picture's pixels miss it. So is the sun's rim, wherever
  the land doesn't hide it, even in thick fog. A stretch of the profile whose height is 0 gets no line.
- Sky's numbers are black and land's are white. The number of a sliver can spill over its square's
  other part, or into the margin if the square is cut very short.

### Mistakes and files
- It's a mistake to give an option twice, or to ask for more colors than the chart's column has rows of
  sky in any one picture. The limits on `--grid` apply to the default grid too.
- The spec gives no ranges, so these are where the model stops making sense: heights up to 20 km, an
  eye at least 1 m up, a ridge from 1 m to 500 km ahead and within 500 km to either side, haze up to
  100, exposures within 100 stops of 0, and a picture of 1 to 360 degrees with at most 20,000 pixels
  on a side.
- A run replaces files of the same names in its folder, and leaves the others, even an earlier
  series. If saving or printing fails, as after `| head`, the run stops, and the files before that
  stay. So a run that fails can leave an old sheet beside a new picture.
- If an old sheet is a link, just the link is removed. A folder of that name stays, and stops the run.
