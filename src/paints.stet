// Chooses the paints of a plan. Each one is a reading of the picture.
import ./parts { Reading }

// The most that a paint may differ from a reading that takes it.
pub type Tolerance = Int where 0 <= it <= 255, "has to be from 0 to 255 levels"

// More than any tolerance, so that no paint will do for a reading of the other kind.
const no_match = 256

fn difference(paint: Reading, reading: Reading) -> Int {
  if paint.kind != reading.kind { return no_match }
  red = (Int(paint.color.red()) - reading.color.red()).abs()
  green = (Int(paint.color.green()) - reading.color.green()).abs()
  blue = (Int(paint.color.blue()) - reading.color.blue()).abs()
  max(red, max(green, blue))
}

// Returns the chart's colors, then the other paints that the sky needs, and then the land's.
pub fn choose(charted: [Reading], readings: [Reading], tolerance: Tolerance) -> List<Reading> {
  var paints = copy charted
  cover(edit paints, readings.filter(reading => reading.kind == :sky), tolerance)
  cover(edit paints, readings.filter(reading => reading.kind == :land), tolerance)
  paints
}

// Keeps adding the reading that's farthest from any paint, or the first of several, until all are
// near enough. While a kind has no paint, its readings all tie.
fn cover(edit paints: List<Reading>, readings: [Reading], tolerance: Tolerance) {
  var gaps = readings.map(reading => {
    if nearest(paints, reading) is some(at) { difference(paints[at], reading) } else { no_match }
  })

  while gaps.find_max_by(gap => gap) is some(farthest) and gaps[farthest] > tolerance {
    paint = readings[farthest]
    paints.push(paint)
    for at, reading in readings { gaps[at] = min(gaps[at], difference(paint, reading)) }
  }
}

// Returns the position of the paint that's most like the reading, or the first of several.
pub fn nearest(paints: [Reading], reading: Reading) -> Int? {
  paints.find_min_by(paint => difference(paint, reading))
}
