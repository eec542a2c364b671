// The paint chart of a panorama: a few of the pixels in one column of its sky.
import colors { Color }
import ./chart_colors
import ./panorama { Panorama }
import ./planet { Direction }
import ./scene { Scene }
import ./series { Shot }
import ./view { View }

pub type ColorCount = Int where it >= 1, "has to be at least 1"

// A chart either picks this many rows to suit its picture, or is given them from the top down.
pub type RowChoice = picked(ColorCount) | given(List<Int>)

pub data Swatch { row: Int, color: Color }

pub type Chart {
  pub readonly shot: Shot,
  pub readonly view: View,
  pub readonly column: Int,
  pub readonly strip: List<Color>,  // The whole column from the top down, with its land too.
  pub readonly swatches: List<Swatch>,
}

pub spec fn Chart.rows(self) -> [Int] { @swatches.map(swatch => swatch.row) }

// Whether each color is a pixel of that picture which shows nothing but sky.
pub spec fn Chart.is_of(self, scene: Scene, picture: Panorama) -> Bool {
  identical(@view, picture.view) and 0 <= @column < @view.width and every swatch in @swatches {
    0 <= swatch.row < @view.height
      and swatch.color == picture.pixels[swatch.row * @view.width + @column]
      and panorama.surface_filling(scene, @view, @shot.sun, @column, swatch.row) is some(:sky)
  }
}

// The rows in which this column shows nothing but sky, from the top down.
pub fn sky_rows(scene: Scene, view: View, sun: Direction, column: Int) -> List<Int> {
  claim every row in result {
    0 <= row < view.height and panorama.surface_filling(scene, view, sun, column, row) is some(:sky)
  }

  // No sky is overlooked, so a run isn't refused when there's enough.
  claim every row in 0..view.height {
    if panorama.surface_filling(scene, view, sun, column, row) is some(:sky) { result.has(row) }
  }

  claim every i in 1..result.size { result[i - 1] < result[i] }

  var rows = List<Int>()
  for row in 0..view.height {
    if panorama.surface_filling(scene, view, sun, column, row) is some(:sky) { rows.push(row) }
  }

  rows
}

pub fn Chart.of(
  scene: Scene,
  shot: Shot,
  picture: Panorama,
  column: Int,
  choice: RowChoice,
) -> Chart {
  require 0 <= column < picture.view.width
  require match choice {
    :picked(count) => count <= sky_rows(scene, picture.view, shot.sun, column).size
    :given(asked) => every i, row in asked {
      0 <= row < picture.view.height
        and (i == 0 or asked[i - 1] < row)
        and panorama.surface_filling(scene, picture.view, shot.sun, column, row) is some(:sky)
    }
  }

  proved require picture.shows(scene, shot.sun, shot.exposure)

  claim match choice {
    :picked(count) => result.swatches.size == count
    :given(asked) => result.rows() == asked
  }

  claim result.column == column
    and identical(result.view, picture.view)
    and identical(result.shot, shot)
  claim every swatch in result.swatches {
    0 <= swatch.row < picture.view.height
      and swatch.color == picture.pixels[swatch.row * picture.view.width + column]
      and panorama.surface_filling(scene, picture.view, shot.sun, column, swatch.row) is some(:sky)
  }

  // Each color is that of this scene's sky, with the sun and the exposure in the chart's title.
  claim every swatch in result.swatches {
    panorama.is_color_of_sky(
      swatch.color, scene, picture.view, shot.sun, shot.exposure, column, swatch.row,
    )
  }

  // No height is used twice to make up the number.
  claim every i in 1..result.swatches.size { result.swatches[i - 1].row < result.swatches[i].row }

  strip = List.filled_by(picture.view.height, row => picture.color_at(column, row))
  rows = match choice {
    :picked(count) => pick_rows(sky_rows(scene, picture.view, shot.sun, column), strip, count)
    :given(asked) => asked
  }

  swatches = rows.map(row => {
    // The picture has this scene's pixel here, so what's claimed of such a pixel holds of it.
    prove strip[row]
      == panorama.pixel_color(scene, picture.view, shot.sun, shot.exposure, column, row)
    Swatch { row, color: strip[row] }
  })

  Chart { shot, view: picture.view, column, strip, swatches }
}

// Picks those of the rows whose colors best cover them all.
fn pick_rows(rows: [Int], strip: [Color], count: ColorCount) -> List<Int> {
  proved require every i in 1..rows.size { rows[i - 1] < rows[i] }

  claim result.size == count and every row in result { rows.has(row) }
  claim every i in 1..count { result[i - 1] < result[i] }

  chosen = chart_colors.choose(rows.map(row => strip[row]), count)
  var picked = List<Int>()
  for at, row in rows {
    invariant picked.size == chosen[..at].count(is_chosen => is_chosen)
    invariant every i in 1..picked.size { picked[i - 1] < picked[i] }
    invariant if picked.size > 0 { at > 0 and picked[picked.size - 1] <= rows[at - 1] }

    if chosen[at] { picked.push(row) }
  }

  picked
}

pub fn hex(color: Color) -> Text { "#{Int(color.rgba >> 8).hex(6)}" }

pub fn Chart.title(self) -> Text {
  "Sun at {@shot.sun_angle}°, exposure {@shot.exposure.stops()}"
}

pub fn Chart.to_text(self) -> Text {
  var text = "{@title()}\n  color    elevation  up the picture\n"
  for swatch in @swatches {
    heights = @view.heights_of(swatch.row)
    text.add(
      "  {hex(swatch.color)} {heights.degrees.pad_start(9)}°  {heights.percent_up.pad_start(13)}%\n"
    )
  }

  text
}
