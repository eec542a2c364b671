// Renders one picture of a scene.
import colors { Color }
import parallel
import ./film { Exposure }
import ./planet { Direction }
import ./scene { Scene, Surface }
import ./spectrum { Rgb }
import ./view { View }

// A pixel that an outline runs through is the average of this many rays across and down.
const outline_rays = 4

// The pixels go row by row, from the top left.
pub type Panorama { pub readonly view: View, pub readonly pixels: List<Color> }
  claim @pixels.size == @view.width * @view.height

// Whether this is the picture of that scene, with that sun and that exposure.
pub spec fn Panorama.shows(self, scene: Scene, sun: Direction, exposure: Exposure) -> Bool {
  every row in 0..@view.height {
    every column in 0..@view.width {
      pixel_color(scene, @view, sun, exposure, column, row) returns _
        and @pixels[row * @view.width + column]
          == pixel_color(scene, @view, sun, exposure, column, row)
    }
  }
}

pub fn render(scene: Scene, view: View, sun: Direction, exposure: Exposure) -> Panorama {
  claim identical(result.view, view) and result.shows(scene, sun, exposure)

  pixels = parallel.filled_by(view.width * view.height, pixel => {
    pixel_color(scene, view, sun, exposure, pixel % view.width, pixel / view.width)
  })

  Panorama { view, pixels }
}

// Whether the line of sight through the pixel's middle ends in the sky, and this is the color that
// its light has at that exposure.
pub spec fn is_color_of_sky(
  color: Color,
  scene: Scene,
  view: View,
  sun: Direction,
  exposure: Exposure,
  column: Int,
  row: Int,
) -> Bool {
  opaque
  look = view.direction(F64(column) + 0.5, F64(row) + 0.5)
  scene.surface_toward(look, sun) == :sky
    and color == film.quantize(exposure.develop(scene.light_from(look, sun).to_rgb()), column, row)
}

pub fn pixel_color(
  scene: Scene,
  view: View,
  sun: Direction,
  exposure: Exposure,
  column: Int,
  row: Int,
) -> Color {
  // No land and no sun is blended into a pixel that counts as sky.
  claim if surface_filling(scene, view, sun, column, row) is some(:sky) {
    is_color_of_sky(result, scene, view, sun, exposure, column, row)
  }

  if surface_filling(scene, view, sun, column, row) is not none {
    look = view.look_through(column, row)
    return film.quantize(exposure.develop(scene.light_from(look, sun).to_rgb()), column, row)
  }

  var total = Rgb.zero()
  for ray in 0..outline_rays * outline_rays {
    x = F64(column) + (F64(ray % outline_rays) + 0.5) / F64(outline_rays)
    y = F64(row) + (F64(ray / outline_rays) + 0.5) / F64(outline_rays)
    total += exposure.develop(scene.light_from(view.direction(x, y), sun).to_rgb())
  }

  film.quantize(total / F64(outline_rays * outline_rays), column, row)
}

// Returns what's at the pixel's middle, or none if one of its corners shows something else.
pub fn surface_filling(
  scene: Scene,
  view: View,
  sun: Direction,
  column: Int,
  row: Int,
) -> Surface? {
  claim if result is some(surface) {
    surface == scene.surface_toward(view.direction(F64(column) + 0.5, F64(row) + 0.5), sun)
  }

  middle = scene.surface_toward(view.look_through(column, row), sun)
  for (x, y) in [(column, row), (column + 1, row), (column, row + 1), (column + 1, row + 1)] {
    if scene.surface_toward(view.direction(F64(x), F64(y)), sun) != middle { return none }
  }

  middle
}

pub fn Panorama.color_at(self, column: Int, row: Int) -> Color {
  require 0 <= column < @view.width, 0 <= row < @view.height

  @pixels[row * @view.width + column]
}

pub fn Panorama.to_ppm(self) -> List<u8> {
  // After its header, the file has each pixel's red, green and blue, and nothing else.
  claim result
    == concat(["P6\n{@view.width} {@view.height}\n255\n"])
      + @pixels.flat_map(color => [color.red(), color.green(), color.blue()])

  var ppm = concat(["P6\n{@view.width} {@view.height}\n255\n"])
  ppm.reserve(3 * @pixels.size)
  for color in @pixels { ppm.extend([color.red(), color.green(), color.blue()]) }
  ppm
}
