# Notes

## Open questions about the spec
None.

## Rules that must always hold
1. Air in the shadow of the ridge or the planet gets no direct sunlight.
2. The pictures of a series share one exposure, unless I ask otherwise.
3. A chart has exactly the number of colors that I asked for.
4. Each color on a chart is really in that picture's sky, at the height given, and is never taken
   from the ridge, the ground or the sun's disc.
5. The table of absorption is only a shortcut: the sky looks as it would if every sunbeam were
   followed through the air.
6. If I make a mistake in the profile or an option, I'm told what it is, and nothing is written.
7. I get one picture for each angle, and it's of the ridge, haze, fog and view that I asked for.
8. Every part's paint is within `--match` of the picture where that part was read.
9. Every paint is really in that picture, where the plan says. Sky paint never goes on land, nor land
   paint on sky, and none comes from the sun's disc.
10. Asking for a plan changes no picture, chart or exposure.
11. With `--heights`, every chart of a series is read in the same rows, those of the heights that I
    gave.
12. Choosing heights changes no picture or exposure.
13. After a run succeeds, none of its pictures has an earlier run's sheet under its name.
14. A sheet shows all of the crest that's in view, against sky or ground.
15. Unless I give the exposure as a number, the sky's average never burns out, however little sky
    there is.

## Other rules that a painter would notice
- A color's heights are where it lies in the sky: its angle above the horizon, and how far up the
  picture that is.
- A chart describes one upright strip of the sky, which the painter can move.
- If that strip has fewer rows of sky than the colors asked for, the run is refused before anything
  is written.
- Air in shadow isn't black. It gets no direct sunlight, but the rest of the sky still lights it.
- Light that has bounced more than once is estimated, and README.md says how far off that can be.
- Fog is lit by the open sky at every depth, so under a low sun a fog some kilometers deep looks sky
  blue from inside.
- The ridge is an upright sheet, square across the view, with no slopes. A profile that ends above
  the ground ends in a cliff. The planet's curve lowers a far ridge.
- Between two points of the profile, the crest's height above the ground changes evenly, however far
  apart they are.
- Shadows are cast from the sun's center, so their edges are sharp. The disc is drawn at its real
  size, and a sketch with fewer than about three pixels to a degree may miss it.
- Light isn't bent by the air, so the sun sets about half a degree sooner than a real one.
- Fog is thickest on the ground and thins to nothing at its top. It covers the lowland on both sides
  of the ridge. One under a millimeter high counts as none.
- The ridge and the fog block direct sunlight, but don't dim the skylight that falls on things.
- Even with no haze, a thin veil of high dust gives twilight its rose.
- There are no stars, moon or airglow, so night is black, and `each` stops brightening at about the
  level of a moonless sky.
- Pictures are sRGB. They have less contrast and stronger color than the light itself, as a painting
  would, and a fine dither that can move a chart's color by one level.
- A picture is exposed for its average light, apart from the sun's disc, or for half of its sky's
  average if that's more. That's read on 32 by 24 rays. The sky's own pixels are then metered, and
  set the exposure if it would be more than 0.3 stops too long for them. They never lengthen it, so a
  small sky can be a stop or more darker than a large one.
- An exposure is rounded to a tenth of a stop.
- Without `--heights`, a chart of two or more colors includes the highest and lowest sky in its
  column, and the others crowd where the color changes fastest. A chart of one has the middle.
- In an even sky, such as a black one, two heights may have the same color.
- With `--heights`, a chart has one color for each height, from the top down. It's read in the row
  that holds the height, and is listed with the heights of that row's middle. On the line between two
  rows, to within a billionth of a degree, a height takes the upper one.
- The picture's top and bottom edges count as inside it, also to within a billionth of a degree. The
  lowest height is `--bottom` or the last row's lower edge, whichever is lower.
- These are mistakes: `--heights` with `--colors`, a height outside the picture, two heights in one
  row, and a height whose pixel isn't wholly sky in every picture. The message names `--heights`, and
  `--colors` or the height at fault. One picture without sky there refuses the whole run.
- A chart's heights have as many decimal places as it takes to name one row of the picture.
- Sky that's seen through fog is still sky. Fog in front of the ridge or the ground isn't.
- A picture has a whole number of rows, so its bottom edge can be half a pixel from `--bottom`.
- An option that's given twice is a mistake.
- A run replaces files of the same names in its folder, and leaves the others, even an earlier
  series. If a write fails, the run stops, and the files before it stay. That includes printing a
  chart or a plan, as after `| head`. So a run that fails can leave an old sheet beside a new picture.
- Without `--cloth`, a picture's old sheet is removed as soon as the picture is saved, and nothing else
  is ever removed. If the sheet is a link, just the link goes. A folder of that name stays, and the run
  stops with 1.
- The spec gives no ranges, so these are where the model stops making sense: heights up to 20 km, an
  eye at least 1 m up, a ridge from 1 m to 500 km ahead and within 500 km to either side, haze up to
  100, exposures within 100 stops of 0, and a picture of 1 to 360 degrees with at most 20,000 pixels
  on a side.

In a plan:
- The picture fills the cloth, which sets its height. `--cloth` and `--grid` take whole centimeters
  only. These are mistakes too: `--grid` or `--match` without `--cloth`, a grid under two pixels, and
  more than 200 squares across or up. That goes for the default grid as well.
- Squares start at the bottom left, so the last column and the top row may be cut short. A pixel
  belongs to the square that holds its middle, and on a line, to the one right or above.
- A square's sky part is its pixels that are wholly sky, as for a chart. Its land part is those that
  are wholly ridge or wholly ground, fog included. Other pixels belong to neither.
- A part is read at its pixel nearest the middle of the square, as cut. Ties go to the higher pixel,
  then the left one.
- Paints are numbered from 1, afresh for each picture. The chart's colors come first, in order, as
  sky paints. Two colors differ by their largest difference in red, green or blue.
- While any sky reading differs from every sky paint by more than `--match`, the reading farthest
  from its nearest paint becomes the next one. Then the same is done for land, starting with the
  first land reading. Ties, and "first", go by square, in rows from the top left.
- Each part takes the nearest paint of its kind, and the lower number on a tie.
- Every paint is listed, even an unused one, with the middle of the pixel that it came from and the
  area of the pixels that take it. Lengths and areas have two decimals, with halves rounded up. So
  where a pixel is a centimeter or less, a paint's printed place can fall in a neighbor of its pixel.
- The skyline is the top of the highest pixel whose middle shows land, or 0. It's printed at each
  upright grid line and both edges, from the pixel column on the line, the right-hand one between
  two, and the last at the right edge.
- On the sheet, a pixel that's partly ridge, partly ground and nothing else shows its square's land
  paint, if the square has one. That goes for the ridge's foot, and for any of its outline that has
  ground behind it. Other pixels that belong to neither part stay white: the sun's disc, and a thin
  line where sky meets land. None of these counts in a paint's area.
- The sheet also outlines a spire or a notch that's too thin for the skyline, even if the picture's
  pixels miss it. A stretch of the profile whose height is 0 is no crest, and gets no line.
- The sheet outlines the sun's true rim wherever the land doesn't hide it, even in thick fog or in a
  sketch whose pixels miss the disc.
- Sky's numbers are black and land's are white. The number of a sliver can spill over its square's
  other part, or into the margin if the square is cut very short.
