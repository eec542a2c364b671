// Chooses the paints of a plan. Each one is a reading of the picture.
import ./parts { Reading }

// The most that a paint may differ from a reading that takes it.
pub type Tolerance = Int where 0 <= it <= 255, "has to be from 0 to 255 levels"

// More than any tolerance, so that no paint will do for a reading of the other kind.
const no_match = 256

// Whether the paint is of the reading's kind, and near enough to it in red, green and blue.
pub spec fn matches(paint: Reading, reading: Reading, tolerance: Int) -> Bool {
  paint.kind == reading.kind
    and -tolerance <= Int(paint.color.red()) - reading.color.red() <= tolerance
    and -tolerance <= Int(paint.color.green()) - reading.color.green() <= tolerance
    and -tolerance <= Int(paint.color.blue()) - reading.color.blue() <= tolerance
}

fn difference(paint: Reading, reading: Reading) -> Int {
  if paint.kind != reading.kind { return no_match }
  red = (Int(paint.color.red()) - reading.color.red()).abs()
  green = (Int(paint.color.green()) - reading.color.green()).abs()
  blue = (Int(paint.color.blue()) - reading.color.blue()).abs()
  max(red, max(green, blue))
}

// Returns the chart's colors, then the other paints that the sky needs, and then the land's.
pub fn choose(charted: [Reading], readings: [Reading], tolerance: Tolerance) -> List<Reading> {
  claim result.size >= charted.size and every at, paint in charted { result[at] == paint }
  claim every paint in result { charted.has(paint) or readings.has(paint) }
  claim every reading in readings {
    any paint in result { matches(paint, reading, tolerance) }
  }

  var paints = copy charted
  cover(edit paints, readings.filter(reading => reading.kind == :sky), tolerance)
  cover(edit paints, readings.filter(reading => reading.kind == :land), tolerance)
  paints
}

// Keeps adding the reading that's farthest from any paint, or the first of several, until all are
// near enough. While a kind has no paint, its readings all tie.
fn cover(edit paints: List<Reading>, readings: [Reading], tolerance: Tolerance) {
  claim paints.size >= (old paints).size and every at, paint in old paints { paints[at] == paint }
  claim every paint in paints { (old paints).has(paint) or readings.has(paint) }
  claim every reading in readings {
    any paint in paints { matches(paint, reading, tolerance) }
  }

  var gaps = readings.map(reading => {
    if nearest(paints, reading) is some(at) { difference(paints[at], reading) } else { no_match }
  })

  while gaps.find_max_by(gap => gap) is some(farthest) and gaps[farthest] > tolerance {
    invariant every at, reading in readings {
      gaps[at] == no_match or any paint in paints { difference(paint, reading) == gaps[at] }
    }

    paint = readings[farthest]
    paints.push(paint)
    for at, reading in readings { gaps[at] = min(gaps[at], difference(paint, reading)) }
  }
}

// Returns the position of the paint that's most like the reading, or the first of several.
pub fn nearest(paints: [Reading], reading: Reading) -> Int? {
  claim every tolerance: Tolerance {
    if any paint in paints { matches(paint, reading, tolerance) } {
      result is some(at) and matches(paints[at], reading, tolerance)
    }
  }

  paints.find_min_by(paint => difference(paint, reading))
}
