// Finds the pixels where ridge meets ground: along the ridge's foot, and along any of its crest or
// cliffs that has ground behind it. They're all land, but belong to no part of a square.
import ./cloth { Block, Pixel }
import ./panorama
import ./parts { Run }
import ./planet { Direction }
import ./scene { Scene }
import ./view { View }

spec fn shows_land(scene: Scene, view: View, sun: Direction, x: F64, y: F64) -> Bool {
  scene.surface_toward(view.direction(x, y), sun) is :ridge | :ground
}

// Whether the pixel has land at its middle and every corner, though no one surface fills it.
spec fn has_pixel(scene: Scene, view: View, sun: Direction, column: Int, row: Int) -> Bool {
  opaque
  panorama.surface_filling(scene, view, sun, column, row) is none
    and shows_land(scene, view, sun, F64(column) + 0.5, F64(row) + 0.5)
    and shows_land(scene, view, sun, F64(column), F64(row))
    and shows_land(scene, view, sun, F64(column + 1), F64(row))
    and shows_land(scene, view, sun, F64(column), F64(row + 1))
    and shows_land(scene, view, sun, F64(column + 1), F64(row + 1))
}

pub spec fn has_run(run: Run, scene: Scene, view: View, sun: Direction) -> Bool {
  every column in run.left..run.right { has_pixel(scene, view, sun, column, run.row) }
}

pub fn runs_in(scene: Scene, view: View, sun: Direction, block: Block) -> List<Run> {
  claim every run in result { has_run(run, scene, view, sun) }

  var runs = List<Run>()
  for row in block.top..block.bottom {
    for column in block.left..block.right {
      invariant every run in runs { has_run(run, scene, view, sun) }

      if is_ridge_and_ground(scene, view, sun, column, row) {
        parts.add_pixel(edit runs, :land, Pixel { column, row })
      }
    }
  }

  runs
}

// Whether the pixel's middle and corners show some of each, and nothing else.
fn is_ridge_and_ground(scene: Scene, view: View, sun: Direction, column: Int, row: Int) -> Bool {
  claim if result { has_pixel(scene, view, sun, column, row) }

  middle = scene.surface_toward(view.look_through(column, row), sun)
  if not middle.is_land() { return false }
  if panorama.surface_filling(scene, view, sun, column, row) is not none { return false }
  for (x, y) in [(column, row), (column + 1, row), (column, row + 1), (column + 1, row + 1)] {
    if not scene.surface_toward(view.direction(F64(x), F64(y)), sun).is_land() { return false }
  }

  true
}
