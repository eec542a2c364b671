// The table of how brightly the rest of the sky lights a point in the air. This is all the light
// that air in shadow gets. It follows Hillaire (2020): light that has already been scattered is
// taken to come evenly from all around, so that every further bounce is the same share of the last.
import math { pi }
import ./absorption { Absorption }
import ./air { Air, Haze, Phases }
import ./gathering { Gathering }
import ./planet { Direction, Point, Ray, Span }
import ./spectrum { Spectrum }
import ./spectrum_table { SpectrumTable }

const sun_angles = 96
const heights = 16
const rings_per_side = 6  // Rays go out in this many rings above the horizon, and as many below.
const rings_overhead = 3
const rays_per_half_ring = 6
const steps_per_ray = 24

const even_phases = Phases { gas: 1.0 / (4.0 * pi), haze: 1.0 / (4.0 * pi) }

// Across the table, the sun climbs from underfoot to overhead, with the entries crowded around
// sunset. Dusk can halve from one entry to the next, so they hold fourth roots, which blend without
// creases.
pub type Skylight { around_roots: SpectrumTable, above_roots: SpectrumTable }

pub fn Skylight.new(haze: Haze, absorption: Absorption) -> Skylight {
  around_roots = tabulate((height, sun) => light_around(height, sun, haze, absorption))
  above_roots = tabulate((height, sun) => light_above(height, sun, haze, absorption, around_roots))
  Skylight { around_roots, above_roots }
}

// The light that arrives at the point, averaged over all directions, apart from the sun's own beam.
pub fn Skylight.all_around(self, point: Point, sun: Direction) -> Spectrum {
  look_up(@around_roots, point, sun)
}

// The same, averaged as it falls on something level. Land and fog are lit by this, since they see
// the blue overhead and little of the glow along the horizon.
pub fn Skylight.from_above(self, point: Point, sun: Direction) -> Spectrum {
  look_up(@above_roots, point, sun)
}

fn tabulate(light_at: pure fn(F64, Direction) -> Spectrum) -> SpectrumTable {
  SpectrumTable.of(sun_angles, heights, (across, up) => {
    signed = 2.0 * across - 1.0
    sun = planet.rising_by(signed * signed.abs())

    // The lowest row is a meter up, so that its rays have somewhere to go.
    height = max(up * up * planet.air_height, 1.0)
    light_at(height, sun).fourth_root()
  })
}

fn look_up(roots: SpectrumTable, point: Point, sun: Direction) -> Spectrum {
  sine = planet.sine_of_elevation(point, sun)
  across = (sine.abs().sqrt().copysign(sine) + 1.0) / 2.0
  roots.at(across, (planet.height_of(point) / planet.air_height).sqrt()).fourth_power()
}

fn light_around(height: F64, sun: Direction, haze: Haze, absorption: Absorption) -> Spectrum {
  horizon = planet.horizon_sine(height)
  var total = Bounce { of_sunlight: Spectrum.flat(0.0), of_even_light: Spectrum.flat(0.0) }
  for pole in [1.0, -1.0] {
    for ring in 0..rings_per_side {
      // The rings crowd around the horizon, which is where a twilight sky has its light.
      out = (F64(ring) + 0.5) / F64(rings_per_side)
      share = (pole - horizon).abs() * out / F64(rings_per_side * rays_per_half_ring)
      for ray in half_ring(height, horizon + (pole - horizon) * out * out) {
        total += bounce(ray, sun, haze, absorption) * share
      }
    }
  }

  total.of_sunlight / (1.0 - total.of_even_light)
}

// Late in the dusk, the sky overhead shines by the skylight of high air, which is far bluer than
// the skylight down here. So this reads the finished table all the way up.
fn light_above(
  height: F64,
  sun: Direction,
  haze: Haze,
  absorption: Absorption,
  around_roots: SpectrumTable,
) -> Spectrum {
  var total = Spectrum.flat(0.0)
  for ring in 0..rings_overhead {
    // Spaced like this, each ring gives a level surface the same share of an even sky.
    for ray in half_ring(height, ((F64(ring) + 0.5) / F64(rings_overhead)).sqrt()) {
      var gathering = Gathering.new(), near = 0.0
      for far in Span { near, far: ray.distance_to_space() }.step_ends(steps_per_ray) {
        point = ray.at((near + far) / 2.0)
        air = Air.at(planet.height_of(point), haze)
        sunlight = absorption.sunlight_at(point, sun) else Spectrum.flat(0.0)
        glow = air.scattering(even_phases) * sunlight
          + air.even_scattering() * look_up(around_roots, point, sun)
        gathering.add_air(glow, air.extinction, far - near)
        near = far
      }

      total += gathering.light
    }
  }

  total / F64(rings_overhead * rays_per_half_ring)
}

// Rays whose elevation has this sine. The sun is straight ahead, so the other half would mirror
// them.
fn half_ring(height: F64, sine: F64) -> List<Ray> {
  List.filled_by(rays_per_half_ring, turn => {
    bearing = 180.0 * (F64(turn) + 0.5) / F64(rays_per_half_ring)
    Ray {
      origin: planet.overhead(height),
      direction: planet.direction(sine.asin().to_degrees(), bearing),
    }
  })
}

// What one bounce sends back along a ray, from the sun, and from a light of 1 on all sides.
type Bounce { of_sunlight: Spectrum, of_even_light: Spectrum }

Bounce is vector

fn bounce(ray: Ray, sun: Direction, haze: Haze, absorption: Absorption) -> Bounce {
  ground = ray.distance_to_ground()
  var sunlit = Gathering.new(), evenly_lit = Gathering.new(), near = 0.0
  for far in Span { near, far: ground else ray.distance_to_space() }.step_ends(steps_per_ray) {
    point = ray.at((near + far) / 2.0)
    air = Air.at(planet.height_of(point), haze)
    sunlight = absorption.sunlight_at(point, sun) else Spectrum.flat(0.0)
    sunlit.add_air(air.scattering(even_phases) * sunlight, air.extinction, far - near)
    evenly_lit.add_air(air.even_scattering(), air.extinction, far - near)
    near = far
  }

  if ground is some(distance) {
    point = ray.at(distance)
    sunlight = absorption.sunlight_at(point, sun) else Spectrum.flat(0.0)
    sunlit.add_surface(planet.land_light(sunlight, planet.sine_of_elevation(point, sun)))
    evenly_lit.add_surface(planet.land_albedo)
  }

  Bounce { of_sunlight: sunlit.light, of_even_light: evenly_lit.light }
}
