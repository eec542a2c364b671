// Finds the pixels of a picture whose middles show sky, however few they are, without having to
// look at every pixel.
import ./planet { Direction }
import ./row_search { RowSearch }
import ./scene { Scene }
import ./skyline
import ./view { View }

// The fractions of its multiples are spread evenly, however many are taken.
const golden_ratio = (1.0 + F64(5.0).sqrt()) / 2.0

// Returns `count` lines of sight that are spread evenly over those pixels, or none if there's no
// sky.
pub fn sample(scene: Scene, view: View, sun: Direction, count: Int) -> List<Direction> {
  openings = List.filled_by(view.width, column => Opening.of(scene, view, sun, column))
  total = openings.sum(opening => opening.pixel_count())
  var looks = List<Direction>(), passed = 0
  for column, opening in openings {
    // Each line of sight stands for an equal share of the pixels, and is in the middle one's
    // column.
    passed += opening.pixel_count()
    while (2 * looks.size + 1) * total < 2 * passed * count {
      share_down = (F64(looks.size) * golden_ratio).floor_mod(1.0)
      looks.push(view.look_through(column, opening.row_at(share_down)))
    }
  }

  looks
}

// The sky in one column, which is the rows above the land, apart from any that the sun takes.
type Opening { land_top: Int, sun_top: Int, sun_rows: Int }

fn Opening.of(scene: Scene, view: View, sun: Direction, column: Int) -> Opening {
  search = RowSearch.by_halving
  land_top = skyline.land_top(scene, view, sun, column, search)

  // If the sun's disc is in this column, it's around the row that's nearest its center.
  nearest = search.first_row(0, land_top, row => {
    view.look_through(column, row + 1).dot(sun) < view.look_through(column, row).dot(sun)
  })

  sun_top = search.first_row(0, nearest, row => {
    scene.surface_toward(view.look_through(column, row), sun) == :sun
  })

  below_sun = search.first_row(nearest, land_top, row => {
    scene.surface_toward(view.look_through(column, row), sun) != :sun
  })

  Opening { land_top, sun_top, sun_rows: below_sun - sun_top }
}

fn Opening.pixel_count(self) -> Int { @land_top - @sun_rows }

fn Opening.row_at(self, share_down: F64) -> Int {
  above = (share_down * F64(@pixel_count())).to_int() else panic("a share is a number")
  if above < @sun_top { above } else { above + @sun_rows }
}
