# Skies Over the Ridge

`skies` shows a backdrop painter how the sky changes as the sun drops behind a ridge. It gathers the
sunlight that's scattered along each ray through a curved atmosphere, with the ridge's shadow falling
through the haze and the valley fog. For each sun angle it writes a panorama (PPM) and a paint chart
(SVG), and prints the chart too. Given the width of her cloth, it also plans all of it in numbered
squares.

## Running it

Build it with `stet build`, which writes tmp/main. Then:

    tmp/main examples/ridge.txt --sun 9,6,4,2,-1,-4 --haze 1.5 --fog 650 --colors 5 -o tmp/sunset

That takes a few seconds for each angle, or twice as long in the thickest haze, and writes
01-sun+9.ppm, 01-sun+9.svg and so on. A chart reads one column of the sky, from the top down:

    04-sun+2: Sun at 2°, exposure 3.9
      color    elevation  up the picture
      #6c8098     25.98°           99.9%
      #7d8f9e     18.43°           79.0%
      #929e9e     11.63°           60.1%
      #acaa8c      5.82°           44.0%
      #c9a558      1.72°           32.6%

Each chart picks its own heights. To read the whole series on the same chalk lines, give them:

    tmp/main examples/ridge.txt --sun 9,2,-4 --heights 24,15,8,3 -o tmp/lines

A height is read in the row of pixels that holds it, or the upper one on the line between two, and
the chart gives that row's middle. Each height needs a row of its own inside the picture, where the
chart's column shows only sky for every sun angle. Otherwise the run is refused, and names the height.
Where the last row ends a little above `--bottom`, it also takes the heights down to `--bottom`.

A quick sketch of a hazy evening, with each picture exposed by itself, and then the whole horizon at
dusk, with the planet's shadow rising opposite the glow:

    tmp/main examples/ridge.txt --sun 6,0,-4 --haze 6 --exposure each --width 500 -o tmp/hazy
    tmp/main examples/ridge.txt --sun -2 --span 360 --top 60 --exposure 9 -o tmp/dusk

The profile has a point of the crest on each line, from left to right: its meters to the right of
straight ahead, and its meters above the valley floor. `#` begins a comment.

    -9000 0
    -1500 1800  # the summit
    9000 0

| Option | Default | What it sets |
|-|-|-|
| `--sun` | needed | The sun's degrees above the horizon, with commas between them |
| `-o`, `--out` | needed | The folder to write to |
| `--haze` | 1.5 | 0 is pure air, 1 is clear and 10 is very hazy |
| `--fog` | 650 | The height of the fog's top in meters, or 0 for none |
| `--colors` | 7 | How many colors each chart has |
| `--heights` | each chart's own | The degrees above the horizon at which every chart is read, in any order, with commas between them. It sets the number of colors, so it can't go with `--colors` |
| `--chart-at` | 20 | The chart's column, as a percentage of the way across |
| `--exposure` | shared | `shared` suits the brightest picture, and `each` meters them one by one. A number of stops, as a chart prints it, matches another run or brightens this one |
| `--sun-bearing` | 0 | The sun's degrees to the right of straight ahead. 180 lights the ridge's face |
| `--distance`, `--eye` | 10000, 900 | The meters to the ridge, and from the valley floor up to the painter |
| `--width`, `--span` | 1600, 80 | The picture's width in pixels, and in degrees |
| `--top`, `--bottom` | 26, -10 | The elevations of its edges, which also decide its height in pixels |
| `--cloth` | no plan | The cloth's width, from 1 to 100 meters in whole centimeters. It asks for a plan of each picture |
| `--grid` | 0.5 | A square's side, from 0.1 to 100 meters in whole centimeters. It has to be at least two pixels, and give at most 200 squares across and up |
| `--match` | 12 | How far a paint may be from the picture in red, green or blue, from 0 to 255 levels. Like `--grid`, it needs `--cloth` |

It exits with 2 for a mistake in the options or the profile, and with 1 if it can't write, or can't
remove an old sheet.

## How true the colors are

Light that has bounced more than once is only estimated. This is the daytime sky's green light, as a
percentage of what following every bounce gives. Under 100% is too dim, and over it is too bright.

| Where you stand | Sun at 10° or more | Sun from 0° to 10° |
|-|-|-|
| Without fog | 85% to 115% | 50% to 110% |
| Above a fog of up to 650 m, as by default | 65% to 115% | 50% to 135% |
| Above a fog of up to 3000 m | 45% to 115% | 50% to 135% |
| Above a fog of up to 20000 m | 20% to 115% | 40% to 135% |
| Inside a fog of up to 650 m | 60% to 115% | 50% to 210% |
| Inside a fog of up to 3000 m | 30% to 160% | 45% to 350% |
| Inside a fog of up to 20000 m | 4% to 500% | 10% to 2500% |

Those are the worst that a search found, rounded outward, with the default haze and the example ridge
at the default distance. Most are at the horizon. In the chart's own column, `--sun 20 --heights 3` is
about 12% too dim. `--sun 30 --heights 8 --eye 2` is about 30% too dim, or 58% with `--fog 3000`. The
picture softens these differences, so that last one is charted as #abbbd5 where it should be about
#dfdcd4.

- **Dusk and thick haze come out too dim.** The green is up to 45% too dim at dusk, most of all
  opposite the sun. In a haze of 100 it can be 85% too dim.
- **Late dusk opposite the sun comes out too blue.** `--sun -6 --sun-bearing 180 --fog 0 --heights 8`
  gives a clear sky blue, where it should be a pale lavender.
- **Fog in a near ridge's shadow comes out too bright.** With `--sun 20 --distance 1000 --eye 2`, the
  fog before the ridge has nearly four times its true light, and looks like open sky.

## Planning a cloth

    tmp/main examples/ridge.txt --sun 2 --colors 2 --cloth 8 --grid 2 --match 30 -o tmp/plan

That prints a plan after each chart. The defaults give a much finer one.

    Cloth 8.00 by 3.60 m, in squares of 2.00 m
      paint  color    kind  across      up      area
          1  #97afc8  sky     1.60    3.60      6.40
          2  #efd47e  sky     1.60    1.17      6.49
          3  #c2cbd0  sky     5.00    2.80      6.40
          4  #536a7e  land    1.00    1.00      6.90
          5  #927c66  land    5.00    1.00      2.52
      squares
        1   3   3   1
      2/4 2/4 2/5 2/4
      across  skyline
        0.00     1.03
        2.00     1.23
        4.00     1.22
        6.00     1.19
        8.00     0.94

The chart's colors are the first paints. Each paint has the place that it came from, in meters from
the left and bottom edges, and the square meters that it covers. A square has one paint, or
`sky/land`, or `-` for none, as within the sun's disc. Last is the skyline's height at each upright
line of the grid.

The plan is also saved as a sheet, 01-sun+2-plan.svg, to open in a browser and print. It shows the
cloth to scale with its paints and their numbers, the whole skyline, the sun's outline, the grid in
meters and a key. The crest and any end cliff get a line like the skyline's where they have ground
behind them, even in fog, and so does a spire that's too thin for the skyline. The ridge's foot gets
none. Where ridge meets ground, the sheet shows the square's land paint, if there is one. It's fitted
to one page, so more than about 30 squares across need paper larger than A4.

A run without `--cloth` removes any old sheet of each picture that it saves, and names it on standard
error.

## What's proved, and what's tested

Proved:
- **Shadow.** Air in the shadow of the ridge or the planet gets no direct sunlight. A line of sight
  is cut into steps, in order, and one ends at each edge of those shadows.
- **Options.** A run that succeeds renders one picture for each sun angle, in order, with the ridge,
  haze, fog, distance, eye, bearing and view that were asked for. Its tables are for that haze.
- **Exposure.** All the pictures of a run have the same exposure: the number given, or with `shared`,
  the one metered for the brightest picture. With `each`, every picture has its own.
- **Charts.** A chart has exactly the number of colors asked for, all from different rows. Each is a
  pixel of that picture's sky, with no land or sun blended in.
- **Heights.** With `--heights`, every chart of a run is read in the same rows, one for each height,
  from the top down.
- **Plans.** With `--cloth`, a run that succeeds makes a plan of each picture, with the cloth, grid
  and match that were asked for. Other runs make none.
- **A plan's paints.** Each paint is a pixel of the picture's sky or land, and never of the sun. The
  chart's colors come first. A square's pixels that are wholly sky get a sky paint, and those that
  are wholly land get a land paint. Others are painted only where ridge meets ground, with land paint.
- **Match.** A square's sky is read at one of its pixels, and so is its land. The paint is within
  `--match` of that one pixel. The rest of the square can be much further from it.
- **The same pictures.** The heights play no part in making the pictures and exposures. The cloth,
  grid and match play no part in those, or in the charts.
- **Files.** A run saves nothing but its pictures, pixel for pixel, their cards and their sheets. One
  that reports a mistake in the profile, the view, the grid, the heights or the number of colors has
  saved nothing, removed nothing and made no folder.
- **Old sheets.** For each of its pictures, a run that succeeds has replaced or removed any old sheet.
  It removes nothing but the sheet of a picture that it has just saved without a plan.

The proofs don't cover these jobs, which are only tested:
- Reading the command line and the profile, noticing every mistake, and refusing nothing that's good.
- Finding the shadows and their edges, adding up the light, metering it and turning it into color.
- Telling sky, land and sun apart. A pixel is judged by its middle and four corners, so in a sketch,
  one that counts as sky can hide a thin spire or the sun's disc.
- Finding the row that holds a height, and the pixels that make up a square.
- In a plan, choosing which pixels are read, and which paints are used among those that would do.
  Also filling in everywhere that ridge meets ground.
- All that's printed, or drawn on a card or a sheet, including heights, places, areas, the skyline
  and the crest.
- Saving every one of the files, under the right name. Reporting a removed sheet, and sparing a folder
  that has a sheet's name.

Checked on every run, before anything is written: the ranges of all numbers, the size of the grid,
that each height has a row of its own, and that each picture has the sky that its chart needs, at
every height that was given.

What the tests show:
- The light is within 2% of a slow model (src/model.tests), which follows every sunbeam and has its
  own ridge, ground and fog. That's tried on the sky, the sun's disc, the land and the shadow in
  front of the ridge, from noon to night and in haze up to 100, and on 1,000 random lines of sight
  in 20 random valleys. Light under a thousandth of a moonless sky's only has to be within 2% of
  that level.
- The pixels that the command writes are within two levels of that model's, in one run with the
  defaults and one with every option of the scene and the view changed.
- The model shares the make-up of the air, the film and the table of skylight with the program, so
  it can't find a mistake in those.
- The skylight is an approximation, so the 2% isn't a distance from a real sky. By day, in violet and
  in the default haze, it's within 25% of following light through every bounce. At dusk it's only
  compared with the rough brightness of a real one.
- The table under "How true the colors are" is read from this file, and checked by following every
  bounce (src/bounces.tests) in 40 random skies and in the worst that were found. Its three examples,
  the blue dusk and the bright fog are checked that way too. No test holds the figures for how dim dusk
  and thick haze are.
- The crest is within 20 cm of the profile's height, on ridges of any length and at any distance.
- The meter keeps the sky's average under 90% of white. That's tried on large skies, and on 200 random
  strips and notches.
- The shadows, the fog and the table of absorption each agree with a slow walk toward the sun.
- Days are blue, haze whitens them, sunsets are red, and fog is bright where the sun gets through.
- A printed plan is exactly what a slow model gives (src/plan_model.tests), on 200 random cloths over
  10 small pictures. That model shares the picture, the chart and what each line of sight ends on
  with the program.
- A sheet's fills, grid, skyline, sun and numbers are read back from the SVG, for 60 random plans.
- All of the crest that's in view is within two pixels of a line on the sheet, and the land has no
  other lines but the skyline, in 40 views of 10 random ridges.
- Pictures, cards and charts are the same byte for byte, with a plan and without. So are pictures,
  with `--heights` and without.
