// The command line. The comments on `Options` are the text of --help.
import cli
import ./air { Haze }
import ./chart { ColorCount }
import ./cloth { ClothWidth, SquareSide }
import ./fog { FogHeight }
import ./plan_paints { Tolerance }
import ./ridge { Distance }
import ./scene { EyeHeight }
import ./series { Exposing }
import ./view { Elevation, Percent, Side, Sweep }

pub type Bearing = F64 where -180.0 <= it <= 180.0, "has to be from -180 to 180 degrees"

// Renders the sky over a ridge for each angle of the sun, as a panorama and a paint chart.
pub data Options {
  profile: cli.File,             // the ridge, as a position and a height in meters on each line
  out: cli.File,                 // the folder to write to
  sun: SunAngles,                // the sun's degrees above the horizon, such as 8,4,0,-3
  sun_bearing: Bearing = 0,      // the sun's degrees to the right of the picture's middle
  haze: Haze = 1.5,              // 0 is pure air, 1 is clear and 10 is very hazy
  fog: FogHeight = 650,          // how high the fog lies in the valley, or 0 for none
  distance: Distance = 10_000,   // how far off the ridge is
  eye: EyeHeight = 900,          // your height above the valley floor
  exposure: Exposing = :as_one,  // shared, each, or a number of stops
  colors: ColorCount?,           // how many colors each chart has (7 by default)
  heights: ChartHeights?,        // or the degrees above the horizon of each, such as 24,15,8,3
  chart_at: Percent = 20,        // how far across the picture they're read
  width: Side = 1600,            // the picture's width
  span: Sweep = 80,              // the degrees from its left edge to its right
  top: Elevation = 26,           // the degrees above the horizon of its top edge
  bottom: Elevation = -10,       // and of its bottom edge
  cloth: ClothWidth?,            // the cloth's width, which asks for a plan of each picture
  grid: SquareSide?,             // the side of a plan's squares (0.5 by default)
  tolerance: Tolerance?,         // how far a paint may be from the picture (12 by default)
}
  where bottom < top, "--bottom has to be below --top",
    heights is none or colors is none, "--heights sets the number of colors, so leave out --colors",
    cloth is not none or grid is none, "--grid needs --cloth",
    cloth is not none or tolerance is none, "--match needs --cloth"

// These three get their defaults here, so that the rules above can tell whether they were given.
pub fn Options.color_count(self) -> ColorCount { @colors else 7 }

pub fn Options.square_side(self) -> SquareSide { @grid else 0.5 }

pub fn Options.match_levels(self) -> Tolerance { @tolerance else 12 }

pub Options is cli.Cli {
  profile as "PROFILE",
  out as "-o --out FOLDER",
  sun as "--sun ANGLES",
  sun_bearing as "--sun-bearing DEGREES",
  haze as "--haze AMOUNT",
  fog as "--fog METERS",
  distance as "--distance METERS",
  eye as "--eye METERS",
  exposure as "--exposure CHOICE",
  heights as "--heights DEGREES",
  chart_at as "--chart-at PERCENT",
  width as "--width PIXELS",
  span as "--span DEGREES",
  top as "--top DEGREES",
  bottom as "--bottom DEGREES",
  cloth as "--cloth METERS",
  grid as "--grid METERS",
  tolerance as "--match LEVELS"
}

pub data SunAngles { angles: List<Elevation> }

pub SunAngles is Shown {
  fn text(self) -> Text { @angles.map(angle => "{angle}").join(",") }
}

pub SunAngles is FromText {
  misfit = "has to be angles from -90 to 90 with commas between them, such as 8,4,0,-3"

  fn read(text: Str) -> SunAngles? {
    var angles = List<Elevation>()
    for word in text.split(',') { angles.push(try Elevation.of(try word.trim().to_float())) }
    SunAngles { angles }
  }
}

// Their range depends on the picture, so it's checked later.
pub data ChartHeights { degrees: List<F64> }

pub ChartHeights is Shown {
  fn text(self) -> Text { @degrees.map(height => "{height}").join(",") }
}

pub ChartHeights is FromText {
  misfit = "has to be degrees with commas between them, such as 24,15,8,3"

  fn read(text: Str) -> ChartHeights? {
    var degrees = List<F64>()
    for word in text.split(',') { degrees.push(try word.trim().to_float()) }
    ChartHeights { degrees }
  }
}
