# Notes

## Open questions about the spec
- **What are a color's "heights"?** I took them to be where it lies in the sky. The chart gives
  both the angle above the horizon and how far up the picture that is, which scales to any cloth.
- **Which part of the sky does a chart describe?** A twilight sky changes from side to side too. I
  read one upright strip, which the painter can move, so that the chart is a real gradient.
- **What if the picture has fewer rows of sky than the colors asked for?** The run is refused before
  anything is written. The other choices were a short chart or a padded one.
- **Is air in shadow black?** The spec only denies it *direct* sunlight, so the rest of the sky still
  lights it. Without that there would be next to no twilight.
- **How true does twilight have to be?** Light that has bounced more than once is estimated. Against
  following every bounce, the sky's green in the default haze is within 10% while the sun is up, but
  up to 45% too dim at dusk, most of all opposite the sun. In a haze of 100 it can be 85% too dim.
  Following every bounce would be far slower.
- **Should deep fog be gray from inside?** It's lit by the open sky at every depth, so under a low
  sun a fog some kilometers deep looks sky blue. The other choice is to bounce light within the fog.
- **Should a run clear away an earlier series in its folder?** It leaves it, so a shorter series, or
  one of other angles, ends up among old pictures with another exposure. Clearing deletes her files.

## Rules that must always hold
1. Air in the shadow of the ridge or the planet gets no direct sunlight.
2. The pictures of a series share one exposure, unless I ask otherwise.
3. A chart has exactly the number of colors that I asked for.
4. Each color on a chart is really in that picture's sky, at the height given, and is never taken
   from the ridge, the ground or the sun's disc.
5. The table of absorption is only a shortcut: the sky looks as it would if every sunbeam were
   followed through the air.
6. If I make a mistake in the profile or an option, I'm told what it is, and nothing is written.
7. I get one picture for each angle, and it's of the ridge, haze, fog and view that I asked for.

## Other rules that a painter would notice
- The ridge is an upright sheet, square across the view, with no slopes. A profile that ends above
  the ground ends in a cliff. The planet's curve lowers a far ridge.
- Between two points of the profile, the crest's height above the ground changes evenly, however far
  apart they are.
- Shadows are cast from the sun's center, so their edges are sharp. The disc is drawn at its real
  size, and a sketch with fewer than about three pixels to a degree may miss it.
- Light isn't bent by the air, so the sun sets about half a degree sooner than a real one.
- Fog is thickest on the ground and thins to nothing at its top. It covers the lowland on both sides
  of the ridge. One under a millimeter high counts as none.
- The ridge and the fog block direct sunlight, but don't dim the skylight that falls on things.
- Even with no haze, a thin veil of high dust gives twilight its rose.
- There are no stars, moon or airglow, so night is black, and `each` stops brightening at about the
  level of a moonless sky.
- Pictures are sRGB. They have less contrast and stronger color than the light itself, as a painting
  would, and a fine dither that can move a chart's color by one level.
- A picture is exposed for its average light, apart from the sun's disc, or for half of its sky's
  average if that's more. The meter reads 32 by 24 rays, so it may overlook a sliver of sky.
- An exposure is rounded to a tenth of a stop.
- A chart of two or more colors includes the highest and lowest sky in its column, and the others
  crowd where the color changes fastest. A chart of one has the middle. In an even sky, such as a
  black one, two heights may have the same color.
- A chart's heights have as many decimal places as it takes to name one row of the picture.
- Sky that's seen through fog is still sky. Fog in front of the ridge or the ground isn't.
- A picture has a whole number of rows, so its bottom edge can be half a pixel from `--bottom`.
- An option that's given twice is a mistake.
- A run replaces files of the same names in its folder, and leaves the others. If a write fails, the
  run stops, and the files before it stay. That includes printing a chart, as after `| head`.
- The spec gives no ranges, so these are where the model stops making sense: heights up to 20 km, an
  eye at least 1 m up, a ridge from 1 m to 500 km ahead and within 500 km to either side, haze up to
  100, exposures within 100 stops of 0, and a picture of 1 to 360 degrees with at most 20,000 pixels
  on a side.
