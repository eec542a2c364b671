import ./spectrum { Rgb, luminance }

fn Scene.color(self, elevation: F64, bearing: F64, sun_angle: F64) -> Rgb {
  @light_from(planet.direction(elevation, bearing), planet.direction(sun_angle, 0.0)).to_rgb()
}

// The slow model. It uses no table of absorption and none of the scene's geometry. It walks along
// the line of sight in short steps, and from each one it walks to the sun. It
// does share the table of skylight, which has tests of its own.

fn altitude(point: Point) -> F64 { point.length() - planet.radius }

fn Scene.walked_extinction(self, point: Point) -> Spectrum {
  Air.at(altitude(point), @haze).extinction
}

fn Scene.walked_sunlight(self, start: Point, sun: Direction) -> Spectrum {
  var depth = Spectrum.flat(0.0), point = start, step = 20.0
  while altitude(point) < planet.air_height {
    if altitude(point) < 0.0 { return Spectrum.flat(0.0) }
    depth += @walked_extinction(point + sun * (step / 2.0)) * step
    point += sun * step
    step = min(step * 1.05, 5_000.0)
  }

  depth.map(amount => (-amount).exp())
}

fn Scene.walked_sky(self, look: Direction, sun: Direction) -> Spectrum {
  phases = Phases.at(look.dot(sun))
  var light = Spectrum.flat(0.0), depth = Spectrum.flat(0.0), walked = 0.0
  while altitude(@eye + look * walked) < planet.air_height {
    step = 10.0 + walked / 200.0
    point = @eye + look * (walked + step / 2.0)
    air = Air.at(altitude(point), @haze)
    glow = air.scattering(phases) * @walked_sunlight(point, sun)
      + (air.gas + air.haze) * @skylight.at(point, sun)
    thickness = @walked_extinction(point) * step
    light += glow * (depth + thickness / 2.0).map(amount => (-amount).exp()) * step
    depth += thickness
    walked += step
  }

  light
}

fn Scene.matches_the_model(self, look: Direction, sun: Direction) -> Bool {
  expected = @walked_sky(look, sun).to_rgb()
  error = @light_from(look, sun).to_rgb() - expected
  error.max_abs_component() <= 0.02 * expected.max_abs_component()
}

test "an open sky is within 2% of the slow model" {
  scene = Scene.new(300.0, each(0.0, 2.0, 10.0))
  for sun_angle in [50.0, 3.0, -4.0] {
    sun = planet.direction(sun_angle, 0.0)
    for (elevation, bearing) in [(1.0, 5.0), (8.0, -20.0), (35.0, 90.0), (12.0, 180.0)] {
      expect scene.matches_the_model(planet.direction(elevation, bearing), sun)
    }
  }
}

test "a clear day is blue, and pales toward the horizon" {
  scene = Scene.new(2.0, 1.0)
  high = scene.color(60.0, 120.0, 40.0)
  low = scene.color(3.0, 120.0, 40.0)
  expect high.z > 1.5 * high.y and high.y > 1.5 * high.x
  expect luminance(low) > luminance(high) and low.x / low.z > 2.0 * high.x / high.z
}

test "haze whitens the sky, and brightens it around the sun" {
  clear = Scene.new(2.0, 0.0).color(40.0, 15.0, 40.0)
  hazy = Scene.new(2.0, 8.0).color(40.0, 15.0, 40.0)
  expect luminance(hazy) > 3.0 * luminance(clear)
  expect hazy.x / hazy.z > 1.5 * clear.x / clear.z
}

test "after sunset the horizon is red, and ozone keeps the top of the sky blue" {
  scene = Scene.new(2.0, 1.0)
  expect scene.color(1.5, 0.0, -3.0).dominant_axis() == 0
  expect scene.color(80.0, 0.0, -3.0).dominant_axis() == 2
}

test "the planet's shadow rises opposite the sun" {
  scene = Scene.new(2.0, 1.0)
  expect luminance(scene.color(1.0, 180.0, -2.0)) < luminance(scene.color(12.0, 180.0, -2.0))
}

test "a line of sight ends on the sun, the sky or the ground" {
  scene = Scene.new(2.0, 1.0)
  sun = planet.direction(5.0, 0.0)
  expect scene.surface_toward(planet.direction(5.2, 0.0), sun) == :sun
  expect scene.surface_toward(planet.direction(5.3, 0.0), sun) == :sky
  expect scene.surface_toward(planet.direction(-1.0, 0.0), sun) == :ground
}
