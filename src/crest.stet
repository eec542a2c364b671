// Outlines the ridge's crest and end cliffs wherever the skyline leaves them out. It follows the
// ridge itself, because the pixels can miss a thin spire or notch, and fog can hide it all.
import vectors { Vec2 }
import ./pen { Stroke }
import ./planet { Point }
import ./scene { Scene }
import ./view { View }

// These two are in pixels, and together keep the crest within two of a line on the sheet.
const widest_piece = 0.5
const skyline_reach = 1.5

// In meters. Rounding can lift a stretch of the profile that has no height, but by less than this.
const least_height = 1e-6

// A point of the ridge's outline, and its place in the picture.
type Corner { point: Point, place: Vec2<F64> }

// Takes the skyline's height in each column. Returns strokes, in pixels from the top left. One may
// end just beyond a side of the picture.
pub fn outline(scene: Scene, view: View, skyline: [Int]) -> List<Stroke> {
  bottom = F64(view.height)
  toward_horizon = planet.rising_by(planet.horizon_sine(planet.height_of(scene.eye)))
  horizon = view.place_of(toward_horizon).y.clamp(0.0, bottom)

  var strokes = List<Stroke>()
  for (left, right) in pieces_in(scene, view) {
    if between_levels(left.place, right.place, 0.0, horizon) is some((from, to))
        and not (is_on_skyline(from, view, skyline) and is_on_skyline(to, view, skyline)) {
      pen.add_line(edit strokes, from, to)
    }

    if between_levels(left.place, right.place, horizon, bottom) is some((from, to))
        and stands_before_ground(left, right, scene.eye) {
      pen.add_line(edit strokes, from, to)
    }
  }

  strokes
}

fn Corner.at(point: Point, scene: Scene, view: View) -> Corner {
  offset = point - scene.eye
  Corner { point, place: view.place_of(offset / offset.length()) }
}

// A panorama bends straight lines. So this halves the outline into pieces too narrow for that to
// show, and returns those between the picture's sides, from left to right.
fn pieces_in(scene: Scene, view: View) -> List<(Corner, Corner)> {
  var ahead = scene.ridge.outline.reversed().map(point => Corner.at(point, scene, view))
  var left = ahead.pop() else panic("a ridge has an outline")
  var pieces = List<(Corner, Corner)>()
  while ahead.pop() is some(right) {
    is_in_view = right.place.x >= 0.0 and left.place.x <= F64(view.width)
    if is_in_view and right.place.x - left.place.x > widest_piece {
      ahead.extend([right, Corner.at(left.point.mix(right.point, 0.5), scene, view)])
    } else {
      if is_in_view { pieces.push((left, right)) }
      left = right
    }
  }

  pieces
}

// The part of a line that's below `top` and above `bottom`, if it has one.
fn between_levels(
  from: Vec2<F64>,
  to: Vec2<F64>,
  top: F64,
  bottom: F64,
) -> (Vec2<F64>, Vec2<F64>)? {
  if top == bottom or max(from.y, to.y) <= top or min(from.y, to.y) >= bottom { return none }
  (slide_to(from.y.clamp(top, bottom), from, to), slide_to(to.y.clamp(top, bottom), to, from))
}

fn slide_to(level: F64, end: Vec2<F64>, other_end: Vec2<F64>) -> Vec2<F64> {
  if level == end.y { end } else { end.mix(other_end, (level - end.y) / (other_end.y - end.y)) }
}

// Between the middles of two columns, the skyline goes from one's height to the other's.
fn is_on_skyline(place: Vec2<F64>, view: View, skyline: [Int]) -> Bool {
  left = skyline[(place.x - 0.5).to_int_clamped(0, view.width - 1)]
  right = skyline[(place.x + 0.5).to_int_clamped(0, view.width - 1)]
  up = F64(view.height) - place.y
  F64(min(left, right)) - skyline_reach <= up <= F64(max(left, right)) + skyline_reach
}

// Takes a piece that dips below the horizon. If it's behind the planet, the line of sight to its
// lower end is climbing again when it gets there.
fn stands_before_ground(left: Corner, right: Corner, eye: Point) -> Bool {
  lower = if left.place.y > right.place.y { left.point } else { right.point }
  lower.dot(lower - eye) < 0.0 and planet.height_of(left.point.mix(right.point, 0.5)) > least_height
}
