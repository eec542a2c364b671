// Walks toward the sun in even steps until it's out of the air.
fn walked_sunlight(start: Point, sun: Direction, haze: Haze) -> Spectrum {
  var depth = Spectrum.flat(0.0), point = start + sun * 50.0
  while point.length() < planet.radius + planet.air_height {
    depth += Air.at(point.length() - planet.radius, haze).extinction * 100.0
    point += sun * 100.0
  }

  depth.map(amount => (-amount).exp())
}

test "the table is within 0.2% of full sunlight of a walk toward the sun" {
  haze = each(0.0, 1.0, 10.0, 100.0)
  absorption = Absorption.new(haze)
  for height in [1.0, 130.0, 2_500.0, 11_000.0, 37_000.0, 90_000.0] {
    // The point is away from the painter, so that its horizontal isn't hers.
    point = planet.direction(88.0, 40.0) * (planet.radius + height)
    for elevation in [-10.5, -7.0, -4.0, -2.0, -1.0, 0.0, 1.5, 6.0, 30.0, 90.0] {
      sun = planet.direction(elevation, 10.0)
      light = absorption.sunlight_at(point, sun) else continue
      expect (light - walked_sunlight(point, sun, haze)).bands.all(error => error.abs() < 0.002)
    }
  }
}

test "a high sun is nearly white, a low one is red, and one that has set gives nothing" {
  absorption = Absorption.new(1.0)
  ground = planet.overhead(2.0)
  noon = absorption.sunlight_at(ground, planet.direction(90.0, 0.0))?.to_rgb()
  expect noon is some(white) and white.x > 0.85 and white.z > 0.7

  dusk = absorption.sunlight_at(ground, planet.direction(1.0, 0.0))?.to_rgb()
  expect dusk is some(red) and red.x > 2.0 * red.y and red.y > 2.0 * red.z

  expect absorption.sunlight_at(ground, planet.direction(-1.0, 0.0)) is none
}
