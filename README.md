# Skies Over the Ridge

`skies` shows a backdrop painter how the sky changes as the sun drops behind a ridge. It gathers the
sunlight that's scattered along each ray through a curved atmosphere, with the ridge's shadow falling
through the haze and the valley fog. For each sun angle it writes a panorama (PPM) and a paint chart
(SVG), and prints the chart too.

## Running it

Build it with `stet build`, which writes tmp/main. Then:

    tmp/main examples/ridge.txt --sun 9,6,4,2,-1,-4 --haze 1.5 --fog 650 --colors 5 -o tmp/sunset

That takes a few seconds for each angle, and writes 01-sun+9.ppm, 01-sun+9.svg and so on. A chart
reads one column of the sky, from the top down:

    04-sun+2: Sun at 2°, exposure 3.9
      color    elevation  up the picture
      #6c8098     25.98°           99.9%
      #7d8f9e     18.43°           79.0%
      #929e9e     11.63°           60.1%
      #acaa8c      5.82°           44.0%
      #c9a558      1.72°           32.6%

A quick sketch of a hazy evening, with each picture exposed by itself, and then the whole horizon at
dusk, with the planet's shadow rising opposite the glow:

    tmp/main examples/ridge.txt --sun 6,0,-4 --haze 6 --exposure each --width 500 -o tmp/hazy
    tmp/main examples/ridge.txt --sun -2 --span 360 --top 60 --exposure 9 -o tmp/dusk

The profile has a point of the crest on each line, from left to right: its meters to the right of
straight ahead, and its meters above the valley floor. `#` begins a comment.

    -9000 0
    -1500 1800  # the summit
    9000 0

| Option | Default | What it sets |
|-|-|-|
| `--sun` | needed | The sun's degrees above the horizon, with commas between them |
| `-o`, `--out` | needed | The folder to write to |
| `--haze` | 1.5 | 0 is pure air, 1 is clear and 10 is very hazy |
| `--fog` | 650 | The height of the fog's top in meters, or 0 for none |
| `--colors` | 7 | How many colors each chart has |
| `--chart-at` | 20 | The chart's column, as a percentage of the way across |
| `--exposure` | shared | `shared` suits the brightest picture, and `each` meters them one by one. A number of stops, as a chart prints it, matches another run or brightens this one |
| `--sun-bearing` | 0 | The sun's degrees to the right of straight ahead. 180 lights the ridge's face |
| `--distance`, `--eye` | 10000, 900 | The meters to the ridge, and from the valley floor up to the painter |
| `--width`, `--span` | 1600, 80 | The picture's width in pixels, and in degrees |
| `--top`, `--bottom` | 26, -10 | The elevations of its edges, which also decide its height in pixels |

It exits with 2 for a mistake in the options or the profile, and with 1 if it can't write.

## What's proved, and what's tested

Proved:
- A point that's found to be in the shadow of the ridge or the planet gets no direct sunlight, and
  a line of sight has no other way to look sunlight up. Finding the shadows, and ending each step of
  a ray at their edges, is only tested.
- Every picture of a run is rendered with the same exposure, unless the choice is `each`. That the
  exposure then shows in the pixels is only tested.
- A chart has exactly the number of colors asked for, all at different heights. Each is the
  picture's own pixel at that height, in a place that was found to be sky. Telling the sky from the
  ridge, the ground and the sun is only tested, and so is writing the chart and the picture out.

Checked on every run, before anything is written: the ranges of all numbers, and that each picture
has enough sky for its chart.

Only tested:
- The shadows, the fog and the table of absorption agree with slow walks toward the sun, and the sky
  is within 2% of a slow model at the angles tried. That model shares the table of skylight, which
  is an approximation, and is only compared with the rough brightness of real dusk.
- Days are blue, haze whitens them, sunsets are red, and fog is bright where the sun gets through.
