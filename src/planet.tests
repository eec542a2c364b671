type Meters = Int where 1 <= it <= 99_000
type Elevation = Int where -90 <= it <= 90
type LowSun = Int where -15 <= it <= 5
type Bearing = Int where -180 <= it <= 180

test "from 1,000 m up, the horizon is 1.016 degrees below level" {
  expect horizon_sine(1000.0).asin().to_degrees().is_near(-1.016, 1e-3)
  expect not shades(overhead(1000.0), direction(-1.01, 0.0))
  expect shades(overhead(1000.0), direction(-1.02, 0.0))
}

test "straight up and down, distances are heights" {
  up = Ray { origin: overhead(500.0), direction: direction(90.0, 0.0) }
  expect up.distance_to_ground() is none
  expect up.distance_to_space().is_near(99_500.0, 1e-6)

  down = Ray { origin: overhead(500.0), direction: direction(-90.0, 0.0) }
  expect down.distance_to_ground() is some(distance) and distance.is_near(500.0, 1e-6)
}

test "a point is in shadow when a walk toward the sun goes underground" (
  height: Meters,
  elevation: Elevation,
  bearing: Bearing,
) {
  ray = Ray { origin: overhead(F64(height)), direction: direction(F64(elevation), F64(bearing)) }
  var goes_underground = false
  for step in 0..12_000 {
    if ray.at(F64(step) * 100.0).length() < radius { goes_underground = true }
  }

  expect shades(ray.origin, ray.direction) == goes_underground
}

test "along a ray, the shadow only begins or ends at one of its edges" (
  height: Meters,
  elevation: Elevation,
  bearing: Bearing,
  sun_angle: LowSun,
) {
  sun = direction(F64(sun_angle), 0.0)
  ray = Ray { origin: overhead(F64(height)), direction: direction(F64(elevation), F64(bearing)) }
  step = (ray.distance_to_ground() else ray.distance_to_space()) / 200.0
  edges = shadow_edges(ray, sun, 0.0)
  for i in 0..199 {
    near = F64(i) * step
    if shades(ray.at(near), sun) != shades(ray.at(near + step), sun) {
      expect edges.any(edge => near - 0.01 <= edge <= near + step + 0.01)
    }
  }
}

expect Span { near: 1.0, far: 17.0 }.step_ends(4) == [2.0, 5.0, 10.0, 17.0]
