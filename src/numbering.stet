// Finds room for the parts' numbers on a sheet. Lengths are in the picture's pixels, from its top
// left.
import vectors { Vec2, vec2 }
import ./cloth { Cloth, Square }
import ./parts { Part, Run }

// A square this many numbers high has room for a second, wherever the first is.
pub const lines_per_square = 3.2

// Where a number may go, as shares of the room that it has to move in.
const shares = [0.5, 0.25, 0.75, 0.0, 1.0]

// Takes the parts of one square, and returns the middle of each one's number. The smaller part has
// first choice, since it has fewer good places.
pub fn place(
  cloth: Cloth,
  parts: [Part],
  size: Vec2<F64>,
  sun_outline: [Vec2<F64>],
) -> List<Vec2<F64>> {
  block = cloth.pixels_of(parts[0].square)
  sun_here = sun_outline.filter(point => {
    F64(block.left) <= point.x <= F64(block.right)
      and F64(block.top) <= point.y <= F64(block.bottom)
  })

  var free = spots_in(cloth, parts[0].square, size), places = parts.map(_ => vec2(0.0, 0.0))
  for at in List.filled_by(parts.size, it => it).sorted_by(it => parts[it].pixel_count()) {
    best = best_spot(parts[at], free, size, sun_here)
    places[at] = best
    free.retain(spot => not is_within(spot - best, size))
  }

  places
}

// A square that's cut too short for its numbers borrows from the margin, above or to the right.
fn spots_in(cloth: Cloth, square: Square, size: Vec2<F64>) -> List<Vec2<F64>> {
  side = cloth.pixels_in(cloth.side)
  left = F64(square.across) * side
  bottom = F64(cloth.view.height) - F64(square.up) * side
  width = max(min(side, F64(cloth.view.width) - left), size.x)
  height = max(min(side, bottom), lines_per_square * size.y)
  shares.flat_map(
    up => shares.map(
      across => vec2(
        left + size.x / 2.0 + across * (width - size.x),
        bottom - size.y / 2.0 - up * (height - size.y),
      )
    )
  )
}

// The spot where the number lies most on the part, and of those the nearest to the part's middle.
// In a sketch the sun can be within the sky part, so that's avoided too.
fn best_spot(
  part: Part,
  spots: [Vec2<F64>],
  size: Vec2<F64>,
  sun_outline: [Vec2<F64>],
) -> Vec2<F64> {
  var total = vec2(0.0, 0.0)
  for run in part.runs {
    total += vec2(F64(run.left + run.right) / 2.0, F64(run.row) + 0.5) * F64(run.right - run.left)
  }

  middle = total / F64(part.pixel_count())
  spots.min_by(spot => {
    percent = 100.0 * part.runs.sum(run => overlap(run, spot, size)) / (size.x * size.y)
    hides_sun = sun_outline.any(point => is_within(point - spot, size / 2.0))
    (-percent.round(), hides_sun, (spot - middle).length_squared())
  }) else panic("a square has room for two numbers")
}

fn is_within(offset: Vec2<F64>, reach: Vec2<F64>) -> Bool {
  offset.x.abs() <= reach.x and offset.y.abs() <= reach.y
}

fn overlap(run: Run, spot: Vec2<F64>, size: Vec2<F64>) -> F64 {
  from = vec2(F64(run.left), F64(run.row)).max(spot - size / 2.0)
  to = vec2(F64(run.right), F64(run.row + 1)).min(spot + size / 2.0)
  max(to.x - from.x, 0.0) * max(to.y - from.y, 0.0)
}
