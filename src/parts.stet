// Finds the sky and the land in each square of a cloth, and reads their colors from the picture.
import colors { Color }
import parallel
import ./cloth { Block, Cloth, Pixel, Square }
import ./panorama { Panorama }
import ./planet { Direction }
import ./scene { Scene, Surface }
import ./view { View }

pub type Kind = sky | land

// Takes the surface that fills a pixel, if one does.
table kind_of(filling: Surface?) -> Kind? {
  some(:sky)                    => :sky
  some(:ridge) or some(:ground) => :land
  some(:sun) or none            => none
}

// The color of one pixel of the picture.
pub data Reading { kind: Kind, pixel: Pixel, color: Color }

// Neighboring pixels of one row and one kind, which stop short of `right`.
pub data Run { kind: Kind, row: Int, left: Int, right: Int }

// A square's sky, or its land. The runs go row by row, from the top left.
pub data Part { square: Square, runs: List<Run>, reading: Reading }

pub fn Part.pixel_count(self) -> Int { @runs.sum(run => run.right - run.left) }

// The parts are in the order of their squares, with a square's sky before its land.
pub fn find(scene: Scene, sun: Direction, picture: Panorama, cloth: Cloth) -> List<Part> {
  by_square = parallel.map(cloth.squares(), square => parts_of(scene, sun, picture, cloth, square))
  by_square.flat_map(parts => parts)
}

fn parts_of(
  scene: Scene,
  sun: Direction,
  picture: Panorama,
  cloth: Cloth,
  square: Square,
) -> List<Part> {
  all_runs = runs_in(scene, picture.view, sun, cloth.pixels_of(square))
  var parts = List<Part>()
  for kind in Kind.all {
    runs = all_runs.filter(run => run.kind == kind)
    pixel = most_central(cloth, square, runs) else continue
    reading = Reading { kind, pixel, color: picture.color_at(pixel.column, pixel.row) }
    parts.push(Part { square, runs, reading })
  }

  parts
}

fn runs_in(scene: Scene, view: View, sun: Direction, block: Block) -> List<Run> {
  var runs = List<Run>()
  for row in block.top..block.bottom {
    for column in block.left..block.right {
      kind = kind_of(panorama.surface_filling(scene, view, sun, column, row)) else continue
      if edit runs.last() is some(run)
          and run.kind == kind
          and run.row == row
          and run.right == column {
        run.right += 1
      } else {
        runs.push(Run { kind, row, left: column, right: column + 1 })
      }
    }
  }

  runs
}

// Of pixels that are equally near the square's middle, the first is the highest and then the
// leftmost.
fn most_central(cloth: Cloth, square: Square, runs: [Run]) -> Pixel? {
  first = try runs.first()
  var best = Pixel { column: first.left, row: first.row }
  for run in runs {
    for column in run.left..run.right {
      pixel = Pixel { column, row: run.row }
      if cloth.remoteness(square, pixel) < cloth.remoteness(square, best) { best = pixel }
    }
  }

  best
}

// For each column, the pixels from the bottom edge to the top of the highest whose middle shows
// land.
pub fn skyline(scene: Scene, view: View, sun: Direction) -> List<Int> {
  parallel.filled_by(view.width, column => land_height(scene, view, sun, column))
}

fn land_height(scene: Scene, view: View, sun: Direction, column: Int) -> Int {
  for row in 0..view.height {
    look = view.direction(F64(column) + 0.5, F64(row) + 0.5)
    if kind_of(scene.surface_toward(look, sun)) == :land { return view.height - row }
  }

  0
}
