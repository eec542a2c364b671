// The part of the world that a panorama shows. Each pixel covers the same angle, across and up.
import vectors { Vec2, vec2 }
import ./planet { Direction }

pub const max_side = 20_000

// An elevation within a billionth of a degree of a row's edge is on it. The little extra keeps
// rounding from deciding about one that's exactly a billionth away.
const edge_reach = 1.0001e-9

pub type Side = Int where 1 <= it <= max_side, "has to be from 1 to 20000 pixels"
pub type Elevation = F64 where -90.0 <= it <= 90.0, "has to be from -90 to 90 degrees"
pub type Sweep = F64 where 1.0 <= it <= 360.0, "has to be from 1 to 360 degrees"
pub type Percent = F64 where 0.0 <= it <= 100.0, "has to be from 0 to 100"

pub type View {
  pub readonly width: Side,
  pub readonly height: Side,
  top: F64,
  asked_bottom: F64,  // The last row can end up to half a pixel above or below this.
  pixel_angle: F64,
}

// Returns none if the picture would have no rows, or too many.
pub fn View.of(width: Side, sweep: Sweep, bottom: Elevation, top: Elevation) -> View? {
  pixel_angle = sweep / F64(width)
  height = try ((top - bottom) / pixel_angle).round().to_int(1, max_side)
  View { width, height, top, asked_bottom: bottom, pixel_angle }
}

// `x` and `y` are in pixels, from the picture's top left corner.
pub fn View.direction(self, x: F64, y: F64) -> Direction {
  planet.direction(@elevation(y), (x - F64(@width) / 2.0) * @pixel_angle)
}

// The line of sight through a pixel's middle.
pub fn View.look_through(self, column: Int, row: Int) -> Direction {
  @direction(F64(column) + 0.5, F64(row) + 0.5)
}

// The reverse of `direction`. The place may be outside the picture.
pub fn View.place_of(self, look: Direction) -> Vec2<F64> {
  bearing = look.x.atan2(look.y).to_degrees()
  elevation = look.z.atan2(look.xy().length()).to_degrees()
  vec2(F64(@width) / 2.0 + bearing / @pixel_angle, (@top - elevation) / @pixel_angle)
}

// Takes the places of two neighboring directions. It's false if they're both beyond one edge, or
// are on opposite sides of the seam behind the painter.
pub fn View.may_show_line(self, from: Vec2<F64>, to: Vec2<F64>) -> Bool {
  (least, most) = (from.min(to), from.max(to))
  most.x >= 0.0
    and least.x <= F64(@width)
    and most.y >= 0.0
    and least.y <= F64(@height)
    and (most.x - least.x) * @pixel_angle < 180.0
}

pub fn View.elevation(self, y: F64) -> F64 { @top - y * @pixel_angle }

// The lowest elevation that has a row.
pub fn View.lowest(self) -> F64 { min(@asked_bottom, @elevation(F64(@height))) }

// The row that holds this elevation, or the upper one on the line between two. The last row reaches
// down to `lowest`. Returns none outside the picture, whose edges count as inside.
pub fn View.row_at(self, elevation: F64) -> Int? {
  claim if result is some(row) { 0 <= row < @height }

  below_top = @top - elevation
  if below_top.abs() <= edge_reach { return 0 }
  if @lowest() - edge_reach <= elevation <= @elevation(F64(@height)) { return @height - 1 }
  ((below_top - edge_reach) / @pixel_angle).floor().to_int(0, @height - 1)
}

// How far the row's middle is from the picture's top edge to its bottom.
pub fn View.share_down(self, row: Int) -> F64 { (F64(row) + 0.5) / F64(@height) }

// Where a row is, as a chart prints it: above the horizon, and from the bottom edge to the top.
pub data Heights { degrees: Text, percent_up: Text }

pub fn View.heights_of(self, row: Int) -> Heights {
  Heights {
    degrees: within_row(@elevation(F64(row) + 0.5), @pixel_angle, 2),
    percent_up: within_row(100.0 * (1.0 - @share_down(row)), 100.0 / F64(@height), 1),
  }
}

// Writes the height of a row's middle, with enough decimal places to stay clear of the row's edges.
fn within_row(middle: F64, row_height: F64, least_places: Int) -> Text {
  var places = least_places
  while F64(0.1).powi(places) > 0.8 * row_height { places += 1 }
  middle.round_to(places).to_fixed(places)
}

// The column that's this far from the left edge to the right.
pub fn View.column_at(self, across: Percent) -> Int {
  (across / 100.0 * F64(@width)).to_int_clamped(0, @width - 1)
}

test "a view is centered straight ahead, and its height follows from its angles" {
  view = View.of(200, 100.0, -5.0, 30.0) else panic("it has 70 rows")
  expect view.height == 70
  expect [0.0, 35.0, 100.0].map(across => view.column_at(across)) == [0, 70, 199]
  expect view.direction(0.0, 0.0) == planet.direction(30.0, -50.0)
  expect view.direction(200.0, 70.0) == planet.direction(-5.0, 50.0)
  expect view.look_through(0, 69) == planet.direction(-4.75, -49.75)
}

test "in any view, both of a row's printed heights lie in that row" (
  width: Side,
  sweep: Sweep,
  rows: Side,
  top: Elevation,
) {
  pixel_angle = sweep / F64(width)
  bottom = max(top - F64(rows) * pixel_angle, -90.0)
  view = View.of(width, sweep, bottom, top) else return
  for row in 0..view.height by 1 + view.height / 100 {
    heights = view.heights_of(row)
    degrees = heights.degrees.to_float() else panic("it's a number")
    percent_up = heights.percent_up.to_float() else panic("it's a number")
    expect F64(row) < (top - degrees) / pixel_angle < F64(row + 1)
    expect F64(row) < (1.0 - percent_up / 100.0) * F64(view.height) < F64(row + 1)
    expect degrees < 0.0 or not heights.degrees.starts_with("-")
  }
}

test "in any view, an elevation is in the row that holds it, and on a line in the upper one" (
  width: Side,
  sweep: Sweep,
  rows: Side,
  top: Elevation,
) {
  pixel_angle = sweep / F64(width)
  bottom = max(top - F64(rows) * pixel_angle, -90.0)
  view = View.of(width, sweep, bottom, top) else return
  for line in [0, 1, view.height / 2, view.height - 1, view.height] {
    on_line = top - F64(line) * sweep / F64(width)
    above = if line > 0 { some(line - 1) } else { none }
    for near in [-1e-9, 0.0, 1e-9] { expect view.row_at(on_line + near) == (above else 0) }
    for far in [1.1e-9, pixel_angle / 2.0, pixel_angle - 1.1e-9] {
      below = if line < view.height {
        some(line)
      } else if on_line - far >= bottom - 1e-9 {
        above
      } else {
        none
      }

      expect view.row_at(on_line + far) == above and view.row_at(on_line - far) == below
    }
  }

  for wild in [1e300, -1e300, F64.infinity(), F64.nan()] { expect view.row_at(wild) is none }
}

test "in any view, every elevation from the bottom that was asked for to the top is in the nearest row" (
  width: Side,
  sweep: Sweep,
  edges: (Elevation, Elevation),
  percent_up: Percent,
) {
  (bottom, top) = if edges.0 < edges.1 { edges } else { (edges.1, edges.0) }
  view = View.of(width, sweep, bottom, top) else return
  middles = List.filled_by(view.height, row => top - (F64(row) + 0.5) * sweep / F64(width))
  for elevation in [bottom - 1e-9, bottom, bottom + (top - bottom) * percent_up / 100.0, top] {
    row = view.row_at(elevation) else panic("{elevation} has no row")
    gap = (middles[row] - elevation).abs()
    expect middles.all(middle => (middle - elevation).abs() > gap - 3e-9)
  }

  last_edge = top - F64(view.height) * sweep / F64(width)
  expect view.row_at(min(bottom, last_edge) - 1.1e-9) is none
}

expect View.of(200, 100.0, 30.0, -5.0) is none
expect View.of(1, 100.0, -5.0, 30.0) is none
expect View.of(20_000, 1.0, -5.0, 30.0) is none
