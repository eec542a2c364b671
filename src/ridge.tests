import ./fixtures { ridge_of }

type Hundreds = Int where 0 <= it <= 30
type Offset = Int where -6_000 <= it <= 6_000
type Elevation = Int where -10 <= it <= 90
type Bearing = Int where -180 <= it <= 180
type Across = Int where -500_000 <= it <= 500_000
type Up = Int where 0 <= it <= 20_000

// A ridge 5 km ahead, with a station every 2 km from -4 km to 4 km.
fn ridge_through(heights: [Hundreds; 5]) -> Ridge {
  lines = List.filled_by(5, i => "{2_000 * i - 4_000} {100 * heights[i]}")
  ridge_of(lines.join("\n"), 5_000.0)
}

// The slow model walks toward the sun until it has passed the ridge's plane, and compares its
// height above the ground there with the profile. It returns how far below the crest that is.
fn depth_below_crest(heights: [Hundreds; 5], start: Point, sun: Direction) -> F64? {
  var point = start, step = 500.0
  while step > 1e-4 {
    if point.x.abs() > 50_000.0 or point.y.abs() > 50_000.0 or point.z > 6.4e6 { return none }
    next = point + sun * step
    if (next.y < 5_000.0) == (start.y < 5_000.0) { point = next } else { step /= 2.0 }
  }

  if point.x.abs() >= 4_000.0 { return none }
  place = (point.x + 4_000.0) / 2_000.0
  station = place.to_int() else panic("it's from 0 to 4")
  share = place - F64(station)
  crest = 100.0 * (F64(heights[station]) * (1.0 - share) + F64(heights[station + 1]) * share)
  crest - (point.length() - planet.radius)
}

test "a peak 1,000 m above the eye and 5 km off hides a sun below 11.3 degrees" {
  ridge = ridge_through([0, 5, 11, 5, 0])
  eye = planet.overhead(100.0)
  expect ridge.shades(eye, planet.direction(11.2, 0.0))
  expect not ridge.shades(eye, planet.direction(11.4, 0.0))
  expect not ridge.shades(eye, planet.direction(11.2, each(-10.0, 10.0, 90.0, 180.0)))
}

test "a long, level ridge is as high in the middle as at its ends" {
  ridge = ridge_of("-200000 2000\n200000 2000", 10_000.0)
  eye = planet.overhead(900.0)
  expect ridge.shades(eye, planet.direction(6.2, 0.0))
  expect not ridge.shades(eye, planet.direction(6.3, 0.0))
}

test "anywhere on any ridge, the crest is as far above the ground as the profile says" (
  one: (Across, Up),
  other: (Across, Up),
  distance: Distance,
) {
  if one.0 == other.0 { return }
  (left, right) = if one.0 < other.0 { (one, other) } else { (other, one) }
  ridge = ridge_of("{left.0} {left.1}\n{right.0} {right.1}", distance)
  for share in [0.001, 0.13, 0.5, 0.77, 0.999] {
    x = F64(left.0) + F64(right.0 - left.0) * share
    crest = F64(left.1) + F64(right.1 - left.1) * share
    for above in [-0.2, 0.2] {
      z = ((planet.radius + crest + above).powi(2) - x * x - distance * distance).sqrt()
      expect ridge.shades(vec3(x, 0.0, z), planet.direction(0.0, 0.0)) == (above < 0.0)
    }
  }
}

test "the shadow is where a walk toward the sun meets the ridge" (
  heights: [Hundreds; 5],
  x: Offset,
  y: Offset,
  height: Hundreds,
) {
  ridge = ridge_through(heights)
  point = planet.overhead(50.0 * F64(height) + 20.0) + vec3(F64(x) + 0.3, F64(y) + 4_000.5, 0.0)
  for elevation in [-1.0, 2.0, 9.0, 25.0, 90.0] {
    for bearing in [0.0, -25.0, 50.0, 90.0, 170.0] {
      sun = planet.direction(elevation, bearing)
      depth = depth_below_crest(heights, point, sun) else -1.0

      // The crest is made of straight pieces, and the model's follows the planet's curve.
      if depth.abs() > 0.2 { expect ridge.shades(point, sun) == (depth > 0.0) }
    }
  }
}

test "along a ray, the shadow only begins or ends at one of its edges" (
  heights: [Hundreds; 5],
  elevation: Elevation,
  bearing: Bearing,
) {
  ridge = ridge_through(heights)
  look = planet.direction(F64(elevation) / 3.0, F64(bearing) / 3.0)
  ray = Ray { origin: planet.overhead(700.0), direction: look }
  step =
    min(ridge.distance_along(ray) else 15_000.0, ray.distance_to_ground() else 15_000.0) / 100.0
  for (sun_angle, sun_bearing) in [(0.5, 3.0), (7.0, -20.0), (20.0, 60.0), (4.0, 160.0)] {
    sun = planet.direction(sun_angle, sun_bearing)
    edges = ridge.shadow_edges(ray, sun)
    for i in 0..99 {
      near = F64(i) * step
      if ridge.shades(ray.at(near), sun) != ridge.shades(ray.at(near + step), sun) {
        expect edges.any(edge => near - 0.01 <= edge <= near + step + 0.01)
      }
    }
  }
}

test "a ray straight at the sun crosses no edge" {
  sun = planet.direction(5.0, 12.0)
  ray = Ray { origin: planet.overhead(100.0), direction: sun }
  expect ridge_through([3, 9, 2, 20, 0]).shadow_edges(ray, sun).is_empty()
}
