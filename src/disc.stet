// Outlines the sun's disc in a picture. It follows the rim itself, because a sketch's pixels can
// miss the disc, and because a panorama stretches it near the zenith and splits it at the seam.
import math { tau }
import vectors { vec3 }
import ./pen { Stroke }
import ./planet { Direction }
import ./scene { Scene, sun_radius }
import ./view { View }

// Each piece of the rim is about a thousandth of the narrowest picture.
const rim_pieces = 1440

// Returns the stretches of the rim that the land doesn't hide, in pixels from the top left. One may
// end just outside the picture.
pub fn outline(scene: Scene, view: View, sun: Direction) -> List<Stroke> {
  rim = List.filled_by(rim_pieces + 1, at => on_rim(sun, tau * F64(at) / F64(rim_pieces)))
  var strokes = List<Stroke>()
  for at in 0..rim_pieces {
    ends = [rim[at], rim[at + 1]]
    if ends.any(look => scene.surface_toward(look, sun).is_land()) { continue }

    (from, to) = (view.place_of(ends[0]), view.place_of(ends[1]))
    if view.may_show_line(from, to) { pen.add_line(edit strokes, from, to) }
  }

  strokes
}

fn on_rim(sun: Direction, turn: F64) -> Direction {
  bearing = sun.x.atan2(sun.y)
  rightward = vec3(bearing.cos(), -bearing.sin(), 0.0)
  outward = rightward * turn.cos() + rightward.cross(sun) * turn.sin()
  sun * sun_radius.cos() + outward * sun_radius.sin()
}
