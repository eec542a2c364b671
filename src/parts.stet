// Finds the sky and the land in each square of a cloth, and reads their colors from the picture.
import colors { Color }
import parallel
import ./cloth { Block, Cloth, Pixel, Square }
import ./panorama { Panorama }
import ./planet { Direction }
import ./scene { Scene, Surface }
import ./view { View }

pub type Kind = sky | land

// Takes the surface that fills a pixel, if one does.
fn kind_of(filling: Surface?) -> Kind? {
  surface = try filling
  if surface == :sky { :sky } else if surface.is_land() { :land } else { none }
}

// The color of one pixel of the picture.
pub data Reading { kind: Kind, pixel: Pixel, color: Color }

// Neighboring pixels of one row and one kind, which stop short of `right`.
pub data Run { kind: Kind, row: Int, left: Int, right: Int } where left < right

// A square's sky, or its land. The runs go row by row, from the top left.
pub data Part { square: Square, runs: List<Run>, reading: Reading }

pub fn Part.pixel_count(self) -> Int { @runs.sum(run => run.right - run.left) }

spec fn is_wholly(
  kind: Kind,
  scene: Scene,
  view: View,
  sun: Direction,
  column: Int,
  row: Int,
) -> Bool {
  filling = panorama.surface_filling(scene, view, sun, column, row)
  panorama.surface_filling(scene, view, sun, column, row) returns _
    and if kind == :sky { filling is some(:sky) } else { filling is some(:ridge | :ground) }
}

// Whether the picture has this color at this pixel, and the pixel is wholly of this kind.
pub spec fn Reading.is_in(self, scene: Scene, sun: Direction, picture: Panorama) -> Bool {
  0 <= @pixel.column < picture.view.width
    and 0 <= @pixel.row < picture.view.height
    and @color == picture.pixels[@pixel.row * picture.view.width + @pixel.column]
    and is_wholly(@kind, scene, picture.view, sun, @pixel.column, @pixel.row)
}

spec fn any_has(runs: [Run], pixel: Pixel) -> Bool {
  any run in runs {
    pixel.row == run.row and run.left <= pixel.column < run.right
  }
}

spec fn Run.is_in(self, scene: Scene, view: View, sun: Direction) -> Bool {
  every column in @left..@right { is_wholly(@kind, scene, view, sun, column, @row) }
}

// Whether the part was read at one of its own pixels, and they're all wholly of the reading's kind.
pub spec fn Part.is_in(self, scene: Scene, sun: Direction, picture: Panorama) -> Bool {
  @reading.is_in(scene, sun, picture) and any_has(@runs, @reading.pixel) and every run in @runs {
    run.kind == @reading.kind and run.is_in(scene, picture.view, sun)
  }
}

// Whether the pixel is in the block, and is wholly sky or wholly land.
spec fn needs_paint(pixel: Pixel, block: Block, scene: Scene, view: View, sun: Direction) -> Bool {
  block.left <= pixel.column < block.right
    and block.top <= pixel.row < block.bottom
    and panorama.surface_filling(scene, view, sun, pixel.column, pixel.row)
      is some(:sky | :ridge | :ground)
}

// The parts are in the order of their squares, with a square's sky before its land.
pub fn find(scene: Scene, sun: Direction, picture: Panorama, cloth: Cloth) -> List<Part> {
  claim every part in result { part.is_in(scene, sun, picture) }

  // No sky or land is left out of its square's parts.
  claim every square in cloth.squares() {
    every pixel: Pixel {
      if needs_paint(pixel, cloth.pixels_of(square), scene, picture.view, sun) {
        any part in result { part.square == square and any_has(part.runs, pixel) }
      }
    }
  }

  by_square = parallel.map(cloth.squares(), square => parts_of(scene, sun, picture, cloth, square))
  by_square.flat_map(parts => parts)
}

fn parts_of(
  scene: Scene,
  sun: Direction,
  picture: Panorama,
  cloth: Cloth,
  square: Square,
) -> List<Part> {
  claim every part in result { part.is_in(scene, sun, picture) }
  claim every pixel: Pixel {
    if needs_paint(pixel, cloth.pixels_of(square), scene, picture.view, sun) {
      any part in result { part.square == square and any_has(part.runs, pixel) }
    }
  }

  all_runs = runs_in(scene, picture.view, sun, cloth.pixels_of(square))
  var parts = List<Part>()
  for done, kind in Kind.all {
    invariant every run in all_runs {
      if Int(run.kind) < done {
        any part in parts { part.square == square and part.runs.has(run) }
      }
    }

    runs = all_runs.filter(run => run.kind == kind)
    pixel = most_central(cloth, square, runs) else continue
    reading = Reading { kind, pixel, color: picture.color_at(pixel.column, pixel.row) }
    parts.push(Part { square, runs, reading })
  }

  parts
}

fn runs_in(scene: Scene, view: View, sun: Direction, block: Block) -> List<Run> {
  claim every run in result { run.is_in(scene, view, sun) }
  claim every pixel: Pixel {
    if needs_paint(pixel, block, scene, view, sun) { any_has(result, pixel) }
  }

  var runs = List<Run>()
  for row in block.top..block.bottom {
    for column in block.left..block.right {
      invariant every run in runs { run.is_in(scene, view, sun) }
      invariant every pixel: Pixel {
        if needs_paint(pixel, block, scene, view, sun)
            and (pixel.row, pixel.column) < (row, column) {
          any_has(runs, pixel)
        }
      }

      kind = kind_of(panorama.surface_filling(scene, view, sun, column, row)) else continue
      add_pixel(edit runs, kind, Pixel { column, row })
    }
  }

  runs
}

// Lengthens the last run if the pixel continues it, and otherwise starts a new one.
pub fn add_pixel(edit runs: List<Run>, kind: Kind, added: Pixel) {
  claim every pixel: Pixel {
    if pixel == added or any_has(old runs, pixel) { any_has(runs, pixel) }
  }

  if edit runs.last() is some(run)
      and run.kind == kind
      and run.row == added.row
      and run.right == added.column {
    run.right += 1
  } else {
    runs.push(Run { kind, row: added.row, left: added.column, right: added.column + 1 })
  }
}

// Of pixels that are equally near the square's middle, the first is the highest and then the
// leftmost.
fn most_central(cloth: Cloth, square: Square, runs: [Run]) -> Pixel? {
  claim (result is none) == runs.is_empty()
  claim if result is some(pixel) { any_has(runs, pixel) }

  first = try runs.first()
  var best = Pixel { column: first.left, row: first.row }
  for run in runs {
    for column in run.left..run.right {
      pixel = Pixel { column, row: run.row }
      if cloth.remoteness(square, pixel) < cloth.remoteness(square, best) { best = pixel }
    }
  }

  best
}
