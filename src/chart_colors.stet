// Chooses the colors of a chart: the few that best cover the gradient of its sky.
import colors { Color }
import vectors { Vec4, vec4 }

// How different the two ends of the gradient count as for being far apart, where black and white
// differ by 1. This spreads the colors out where the sky hardly changes.
const height_weight = 0.15

// Returns whether each color of the gradient is chosen. The two ends come first, and then always
// the color that's least like any so far. A single color comes from the middle.
pub fn choose(gradient: [Color], count: Int) -> List<Bool> {
  require 1 <= count <= gradient.size

  claim result.size == gradient.size
  claim result.count(is_chosen => is_chosen) == count

  places = List.filled_by(gradient.size, at => place_of(gradient[at], F64(at) / F64(gradient.size)))
  var chosen = List.filled(gradient.size, false)
  var gaps = List.filled(gradient.size, F64.infinity())
  for round in 0..count {
    // Each round chooses a new color. That includes the second, since the far end is still free.
    invariant chosen.count(is_chosen => is_chosen) == round
    invariant if round <= 1 < count { not chosen[gradient.size - 1] }

    next = match round {
      0 => if count == 1 { gradient.size / 2 } else { 0 }
      1 => gradient.size - 1
      else => widest_gap(gaps, chosen)
    }

    chosen[next] = true
    for at, place in places {
      gaps[at] = min(gaps[at], (place - places[next]).length_squared())
    }
  }

  chosen
}

// Distances in Oklab match how different two colors look.
fn place_of(color: Color, height: F64) -> Vec4<F64> {
  (lightness, a, b) = color.to_oklab()
  vec4(lightness, a, b, height * height_weight)
}

fn widest_gap(gaps: [F64], chosen: [Bool]) -> Size {
  require gaps.size == chosen.size

  claim result < chosen.size and not chosen[result]

  var widest = chosen.find(false) else panic("fewer colors are chosen than there are")
  for at in widest..gaps.size {
    if not chosen[at] and gaps[at] > gaps[widest] { widest = at }
  }

  widest
}
