// The table of how much sunlight is left when it reaches a point in the air. The air is the same
// all around the planet, so that depends only on the point's height and on how high the sun is from
// there, and one table serves every ray of every picture in a series.
import ./air { Air, Haze }
import ./planet { Direction, Point, Ray, Span }
import ./spectrum { Spectrum }
import ./spectrum_table { SpectrumTable }

const sun_angles = 256
const heights = 96
const steps_to_space = 64

// Across the table, the sun climbs from the point's own horizon to overhead. Both sides go by a
// square root, which crowds the entries near the horizon and the ground, where light changes
// fastest. In thick haze it can still halve from one entry to the next, so they hold fourth roots,
// which blend more truly.
pub type Absorption { roots: SpectrumTable }

pub fn Absorption.new(haze: Haze) -> Absorption {
  roots = SpectrumTable.of(sun_angles, heights, (across, up) => {
    height = up * up * planet.air_height
    horizon = planet.horizon_sine(height)
    sine = horizon + (1.0 - horizon) * across * across
    ray = Ray { origin: planet.overhead(height), direction: planet.rising_by(sine) }
    left_after(ray, haze).fourth_root()
  })

  Absorption { roots }
}

// Returns none in the planet's shadow.
pub fn Absorption.sunlight_at(self, point: Point, sun: Direction) -> Spectrum? {
  claim (result is none) == planet.shades(point, sun)

  if planet.shades(point, sun) { return none }
  height = planet.height_of(point)
  horizon = planet.horizon_sine(height)
  above_horizon = max(planet.sine_of_elevation(point, sun) - horizon, 0.0) / (1.0 - horizon)
  @roots.at(above_horizon.sqrt(), (height / planet.air_height).sqrt()).fourth_power()
}

// The share of light that survives the whole way between space and the ray's origin.
fn left_after(ray: Ray, haze: Haze) -> Spectrum {
  var depth = Spectrum.flat(0.0), near = 0.0
  for far in (Span { near, far: ray.distance_to_space() }).step_ends(steps_to_space) {
    depth += Air.at(planet.height_of(ray.at((near + far) / 2.0)), haze).extinction * (far - near)
    near = far
  }

  depth.map(amount => (-amount).exp())
}
