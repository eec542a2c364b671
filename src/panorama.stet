// Renders one picture of a scene.
import colors { Color }
import parallel
import ./film { Exposure }
import ./planet { Direction }
import ./scene { Scene, Surface }
import ./spectrum { Rgb }
import ./view { View }

// A pixel that an outline runs through is the average of this many rays across and down.
const outline_rays = 4

// The pixels go row by row, from the top left.
pub type Panorama { pub readonly view: View, pub readonly pixels: List<Color> }
  claim @pixels.size == @view.width * @view.height

pub fn render(scene: Scene, view: View, sun: Direction, exposure: Exposure) -> Panorama {
  pixels = parallel.filled_by(view.width * view.height, pixel => {
    column = pixel % view.width
    row = pixel / view.width
    rays = if surface_filling(scene, view, sun, column, row) is none { outline_rays } else { 1 }

    var total = Rgb.zero()
    for ray in 0..rays * rays {
      x = F64(column) + (F64(ray % rays) + 0.5) / F64(rays)
      y = F64(row) + (F64(ray / rays) + 0.5) / F64(rays)
      total += exposure.develop(scene.light_from(view.direction(x, y), sun).to_rgb())
    }

    film.quantize(total / F64(rays * rays), column, row)
  })

  Panorama { view, pixels }
}

// Returns what's at the pixel's middle, or none if one of its corners shows something else.
pub fn surface_filling(
  scene: Scene,
  view: View,
  sun: Direction,
  column: Int,
  row: Int,
) -> Surface? {
  middle = scene.surface_toward(view.direction(F64(column) + 0.5, F64(row) + 0.5), sun)
  for (x, y) in [(column, row), (column + 1, row), (column, row + 1), (column + 1, row + 1)] {
    if scene.surface_toward(view.direction(F64(x), F64(y)), sun) != middle { return none }
  }

  middle
}

pub fn Panorama.color_at(self, column: Int, row: Int) -> Color {
  require 0 <= column < @view.width, 0 <= row < @view.height

  @pixels[row * @view.width + column]
}

pub fn Panorama.to_ppm(self) -> List<u8> {
  var ppm = concat(["P6\n{@view.width} {@view.height}\n255\n"])
  ppm.reserve(3 * @pixels.size)
  for color in @pixels { ppm.extend([color.red(), color.green(), color.blue()]) }
  ppm
}
