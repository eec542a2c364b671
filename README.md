# Skies Over the Ridge

`skies` shows a backdrop painter how the sky changes as the sun drops behind a ridge. You give it the
ridge's profile, the haze, the height of the valley fog and a list of sun angles. For each angle, it
makes a panorama, with the ridge's shadow falling through the fog, and a short chart of paint colors
with their heights. Given the width of your cloth, it also plans all of it in numbered squares.

## Making pictures and charts

First write your ridge's profile in a text file. Each line is a point of the crest, from left to
right: its meters to the right of straight ahead, and its meters above the valley floor. `#` begins a
comment. This is a whole profile, and examples/ridge.txt is a finer one:

    -9000 0
    -1500 1800  # the summit
    9000 0

Then build the program, and run it with a profile and the sun's degrees above the horizon:

    stet build
    tmp/main examples/ridge.txt --sun 9,6,4,2,-1,-4 --haze 1.5 --fog 650 --colors 5 -o tmp/sunset

That takes a few seconds for each angle. In tmp/sunset, each gets a picture, such as 04-sun+2.ppm,
and a card of its chart to open in a browser, such as 04-sun+2.svg. The charts are printed too. Each
reads one column of the sky, from the top down, and this is the fourth:

    04-sun+2: Sun at 2°, exposure 3.9
      color    elevation  up the picture
      #6c8098     25.98°           99.9%
      #7d8f9e     18.43°           79.0%
      #929e9e     11.63°           60.1%
      #acaa8c      5.82°           44.0%
      #c9a558      1.72°           32.6%

The pictures share one exposure unless you ask otherwise, so the series darkens as the evening does.

## Planning a cloth

Give the cloth's width in meters with `--cloth`:

    tmp/main examples/ridge.txt --sun 2 --colors 2 --cloth 8 --grid 2 --match 30 -o tmp/plan

That prints a plan after each chart. Without `--grid` and `--match`, it would be much finer.

    Cloth 8.00 by 3.60 m, in squares of 2.00 m
      paint  color    kind  across      up      area
          1  #97afc8  sky     1.60    3.60      6.40
          2  #efd47e  sky     1.60    1.17      6.49
          3  #c2cbd0  sky     5.00    2.80      6.40
          4  #536a7e  land    1.00    1.00      6.90
          5  #927c66  land    5.00    1.00      2.52
      squares
        1   3   3   1
      2/4 2/4 2/5 2/4
      across  skyline
        0.00     1.03
        2.00     1.23
        4.00     1.22
        6.00     1.19
        8.00     0.94

The chart's colors are the first paints. Each paint has the place that it came from, in meters from
the left and bottom edges, and the square meters that it covers. A square has one paint, or
`sky/land`, or `-` for none, as within the sun's disc. Last is the skyline's height at each upright
line of the grid.

The plan is also saved as a sheet, 01-sun+2-plan.svg, to open in a browser and print. It shows the
cloth to scale with its paints and their numbers, the whole skyline, the sun's outline, the grid in
meters and a key. The crest and any end cliff get a line like the skyline's where they have ground
behind them, even in fog, and so does a spire that's too thin for the skyline. The ridge's foot gets
none. Where ridge meets ground, the sheet shows the square's land paint, if there is one. It's fitted
to one page, so more than about 30 squares across need paper larger than A4.

A run without `--cloth` removes any old sheet of each picture that it saves, and names it on standard
error.

## Reading every chart at the same heights

Each chart picks its own heights. To read the whole series on the same chalk lines, give them:

    tmp/main examples/ridge.txt --sun 9,2,-4 --heights 24,15,8,3 -o tmp/lines

A height is read in the row of pixels that holds it, or the upper one on the line between two, and
the chart gives that row's middle. Each height needs a row of its own inside the picture, where the
chart's column shows only sky for every sun angle. Otherwise the run is refused, and names the height.
Where the last row ends a little above `--bottom`, it also takes the heights down to `--bottom`.

## All the options

The first command below makes a quick sketch of a hazy evening, with each picture exposed by itself.
The second shows the whole horizon at dusk, with the planet's shadow rising opposite the glow.

    tmp/main examples/ridge.txt --sun 6,0,-4 --haze 6 --exposure each --width 500 -o tmp/hazy
    tmp/main examples/ridge.txt --sun -2 --span 360 --top 60 --exposure 9 -o tmp/dusk

| Option | Default | What it sets |
|-|-|-|
| `--sun` | needed | The sun's degrees above the horizon, with commas between them |
| `-o`, `--out` | needed | The folder to write to |
| `--haze` | 1.5 | 0 is pure air, 1 is clear and 10 is very hazy |
| `--fog` | 650 | The height of the fog's top in meters, or 0 for none |
| `--colors` | 7 | How many colors each chart has |
| `--heights` | each chart's own | The degrees above the horizon at which every chart is read, in any order, with commas between them. It sets the number of colors, so it can't go with `--colors` |
| `--chart-at` | 20 | The chart's column, as a percentage of the way across |
| `--exposure` | shared | `shared` suits the brightest picture, and `each` meters them one by one. A number of stops, as a chart prints it, matches another run or brightens this one |
| `--sun-bearing` | 0 | The sun's degrees to the right of straight ahead. 180 lights the ridge's face |
| `--distance`, `--eye` | 10000, 900 | The meters to the ridge, and from the valley floor up to the painter |
| `--width`, `--span` | 1600, 80 | The picture's width in pixels, and in degrees |
| `--top`, `--bottom` | 26, -10 | The elevations of its edges, which also decide its height in pixels |
| `--cloth` | no plan | The cloth's width, from 1 to 100 meters in whole centimeters. It asks for a plan of each picture |
| `--grid` | 0.5 | A square's side, from 0.1 to 100 meters in whole centimeters. It has to be at least two pixels, and give at most 200 squares across and up |
| `--match` | 12 | How far a paint may be from the picture in red, green or blue, from 0 to 255 levels. Like `--grid`, it needs `--cloth` |

A run exits with 2 for a mistake in the options or the profile, and with 1 if it can't write, or can't
remove an old sheet.

## How true the colors are

Light that has bounced more than once is only estimated. This is the daytime sky's green light, as a
percentage of what following every bounce gives. Under 100% is too dim, and over it is too bright.

| Where you stand | Sun at 10° or more | Sun from 0° to 10° |
|-|-|-|
| Without fog | 85% to 115% | 50% to 110% |
| Above a fog of up to 650 m, as by default | 65% to 115% | 50% to 135% |
| Above a fog of up to 3000 m | 45% to 115% | 50% to 135% |
| Above a fog of up to 20000 m | 20% to 115% | 40% to 135% |
| Inside a fog of up to 650 m | 60% to 115% | 50% to 210% |
| Inside a fog of up to 3000 m | 30% to 160% | 45% to 350% |
| Inside a fog of up to 20000 m | 4% to 500% | 10% to 2500% |

Those are the worst that a search found, rounded outward, with the default haze and the example ridge
at the default distance. Most are at the horizon. In the chart's own column, `--sun 20 --heights 3` is
about 12% too dim. `--sun 30 --heights 8 --eye 2` is about 30% too dim, or 58% with `--fog 3000`. The
picture softens these differences, so that last one is charted as #abbbd5 where it should be about
#dfdcd4.

- **Dusk and thick haze come out too dim.** The green is up to 45% too dim at dusk, most of all
  opposite the sun. In a haze of 100 it can be 85% too dim.
- **Late dusk opposite the sun comes out too blue.** `--sun -6 --sun-bearing 180 --fog 0 --heights 8`
  gives a clear sky blue, where it should be a pale lavender.
- **Fog in a near ridge's shadow comes out too bright.** With `--sun 20 --distance 1000 --eye 2`, the
  fog before the ridge has nearly four times its true light, and looks like open sky.

## What's proved, and what's only tested

`stet prove` proves these rules:
- **Shadow.** Air in the shadow of the ridge or the planet gets no direct sunlight.
- **Pictures.** A run that succeeds renders one picture for each sun angle, of the scene and the view
  that you asked for. They have the same exposure, unless you ask for `each`. Neither `--heights` nor
  a plan plays any part in making them.
- **Charts.** A chart has exactly the number of colors asked for. Each is a different pixel of that
  picture's sky. With `--heights`, every chart is read in the same rows.
- **Plans.** Each paint is a pixel of the picture's sky or land. A square's pixels that are wholly sky
  get a sky paint, and those that are wholly land get a land paint. That paint is within `--match` of
  the one pixel where they were read, but the rest can be much further from it.
- **Files.** A run saves only its pictures, cards and sheets. One that reports a mistake in the
  profile, the view, the grid, the heights or the number of colors has changed no file. One that
  succeeds has replaced or removed its pictures' old sheets, and nothing else is ever removed.

Those rules rest on other jobs, which are only tested, by `stet test --scripts`:
- **Light.** Finding the shadows and adding up the light is tested against a slow model
  (src/model.tests), to within 2% for all but the faintest night. The model shares the program's air
  and its estimate of skylight, so that isn't a distance from a real sky.
- **Color.** Tests read the table above from this page, and check it by following every bounce. They
  check its three examples, the blue dusk and the bright fog too. No test holds the figures for how dim
  dusk and thick haze are. Metering the light and turning it into color have tests of their own, and
  NOTES.md has one known case where the meter is wrong.
- **Sky, land and sun.** A pixel is judged by its middle and four corners. So in a sketch, one that
  counts as sky can hide a thin spire or the sun's disc.
- **Rows and squares.** Tests check which row holds a height, which pixels make up a square, which of
  those are read, and which paints are chosen. Plans are compared with a slow model
  (src/plan_model.tests).
- **Input and output.** Tests check how the options and the profile are read, which runs are refused,
  what's printed or drawn on a card or a sheet, and that each file is saved under the right name.
