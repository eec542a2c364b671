// Decides how the charts of a series get their rows. If any one picture lacks the sky that its
// chart needs, the whole series is refused, before any of it is rendered.
import ./chalk { HeightError }
import ./chart { ColorCount, RowChoice }
import ./panorama
import ./scene { Scene }
import ./series { Shot }
import ./view { View }

pub type RowError =
  | too_little_sky(sun_angle: F64, rows: Int, needed: ColorCount)
  | bad_height(HeightError)
  | not_sky(sun_angle: F64, height: F64)

pub fn RowError.message(self, view: View) -> Text {
  match self {
    :too_little_sky(sun_angle, rows, needed) => {
      "with the sun at {sun_angle}, the chart's column has {rows.with_noun("row", "rows")} of sky, "
        + "and --colors needs {needed}. Try another --chart-at, a higher --top or a larger --width"
    }
    :bad_height(error) => error.message(view)
    :not_sky(sun_angle, height) => {
      "--heights has {height}, where the chart's column shows land or the sun's disc "
        + "with the sun at {sun_angle}. Try another height or another --chart-at"
    }
  }
}

// Leaves each chart to pick this many rows of its own.
pub fn to_pick(
  scene: Scene,
  view: View,
  shots: [Shot],
  column: Int,
  count: ColorCount,
) -> RowChoice {
  for shot in shots {
    rows = chart.sky_rows(scene, view, shot.sun, column).size
    if rows < count { fail RowError.too_little_sky(shot.sun_angle, rows, count) }
  }

  :picked(count)
}

// Gives every chart the rows that hold these heights.
pub fn at_heights(
  scene: Scene,
  view: View,
  shots: [Shot],
  column: Int,
  heights: [F64],
) -> RowChoice {
  lines = chalk.snap(view, heights) catch e { fail RowError.bad_height(e) }
  for shot in shots {
    for line in lines {
      if panorama.surface_filling(scene, view, shot.sun, column, line.row) is not some(:sky) {
        fail RowError.not_sky(shot.sun_angle, line.height)
      }
    }
  }

  :given(lines.map(line => line.row))
}
