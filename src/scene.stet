// The valley and its air, and the light that the painter sees in each direction.
import math { pi }
import ./absorption { Absorption }
import ./air { Air, Haze, Phases }
import ./fog { Fog }
import ./gathering { Gathering }
import ./planet { Direction, Point, Ray, Span }
import ./ridge { Ridge }
import ./skylight { Skylight }
import ./spectrum { Spectrum }

const air_steps = 48
const fog_steps = 32
const twilight_steps = 28

// In thick haze, the light changes within a few ordinary steps of the eye. So the nearest air gets
// more of them, in proportion to the haze.
const steps_per_haze = 0.6
const haze_reach = 30_000.0

pub const sun_radius = F64(0.267).to_radians()
const sun_edge_cosine = sun_radius.cos()
const sun_disc_light = Spectrum.flat(1.0 / (pi * sun_radius * sun_radius))

// Meters above the valley floor.
pub type EyeHeight = F64 where 1.0 <= it <= 20_000.0, "has to be from 1 to 20000 meters"

// All that stays the same while the sun moves.
pub type Scene {
  pub readonly eye: Point,
  pub readonly ridge: Ridge,
  fog: Fog,
  haze: Haze,
  absorption: Absorption,
  skylight: Skylight,
}
  // The tables were worked out for this haze.
  claim identical(@absorption, Absorption.new(@haze))
  claim identical(@skylight, Skylight.new(@haze, @absorption))

pub spec fn Scene.is_made_of(
  self,
  eye_height: F64,
  ridge: Ridge,
  fog_height: F64,
  haze: F64,
) -> Bool {
  identical(@eye, planet.overhead(eye_height))
    and identical(@ridge, ridge)
    and identical(@fog.height, fog_height)
    and identical(@haze, haze)
}

pub fn Scene.new(eye_height: EyeHeight, take ridge: Ridge, fog: Fog, haze: Haze) -> Scene {
  claim result.is_made_of(eye_height, old ridge, fog.height, haze)

  absorption = Absorption.new(haze)
  skylight = Skylight.new(haze, absorption)
  Scene { eye: planet.overhead(eye_height), ridge, fog, haze, absorption, skylight }
}

// What a line of sight ends on.
pub type Surface = sky | sun | ridge | ground

pub fn Surface.is_land(self) -> Bool { self is :ridge | :ground }

pub fn Scene.surface_toward(self, look: Direction, sun: Direction) -> Surface {
  @follow(Ray { origin: @eye, direction: look }, sun).0
}

// The light that reaches the eye from this direction, where sunlight in space brings 1 to a surface
// that faces it.
pub fn Scene.light_from(self, look: Direction, sun: Direction) -> Spectrum {
  // The sun's beam has no way into the air that goes around the test for shadow.
  claim never uses Absorption.sunlight_at except [Scene.direct_sunlight]

  ray = Ray { origin: @eye, direction: look }
  (surface, distance) = @follow(ray, sun)
  phases = Phases.at(look.dot(sun))
  fog_phase = fog.phase(look.dot(sun))

  var gathering = Gathering.new(), near = 0.0
  for far in @step_ends(ray, distance, sun) {
    point = ray.at((near + far) / 2.0)
    air = Air.at(planet.height_of(point), @haze)
    sunlight = @direct_sunlight(point, sun)
    var glow =
      air.scattering(phases) * sunlight + air.even_scattering() * @skylight.all_around(point, sun)

    drops = @fog.scattering(point)
    if drops > 0.0 {
      glow += (sunlight * fog_phase + @skylight.from_above(point, sun)) * drops
    }

    gathering.add_air(glow, air.extinction + Spectrum.flat(drops), far - near)
    near = far
  }

  gathering.add_surface(@light_leaving(surface, ray.at(distance), sun))
  gathering.light
}

// Returns what the ray ends on, and how far it goes through the air.
fn Scene.follow(self, ray: Ray, sun: Direction) -> (Surface, F64) {
  to_ground = ray.distance_to_ground()
  if @ridge.distance_along(ray) is some(distance) and distance < (to_ground else F64.infinity()) {
    return (:ridge, distance)
  }

  if to_ground is some(distance) { return (:ground, distance) }
  (if ray.direction.dot(sun) >= sun_edge_cosine { :sun } else { :sky }, ray.distance_to_space())
}

// A step also ends at each edge of a shadow, so that every step is wholly lit or wholly shaded.
// That gives a shadow its true shape, with no bands or grain, however long the steps are.
fn Scene.step_ends(self, ray: Ray, distance: F64, sun: Direction) -> List<F64> {
  claim has_edges(result, @ridge.shadow_edges(ray, sun), distance)
  claim has_edges(result, planet.shadow_edges(ray, sun, 0.0), distance)
  claim every i in 1..result.size { not (result[i] < result[i - 1]) }

  var ends = Span { near: 0.0, far: distance }.step_ends(air_steps)

  // After sunset, most light comes from just beyond the shadow of the planet and its fog. If that's
  // far off, where the steps have grown long, they start small again there.
  fog_edges = planet.shadow_edges(ray, sun, @fog.height)
  if fog_edges.last() is some(lit_from) and distance / 10.0 < lit_from < distance {
    ends.retain(end => end < lit_from)
    ends.append(Span { near: lit_from, far: distance }.step_ends(twilight_steps))
  }

  haze_steps = (steps_per_haze * @haze).to_int() else panic("haze is a number")
  ends.append(Span { near: 0.0, far: min(haze_reach, distance) }.step_ends(haze_steps))
  if @fog.span(ray) is some(foggy) and foggy.near < distance {
    if foggy.near > 0.0 { ends.push(foggy.near) }
    ends.append(Span { near: foggy.near, far: min(foggy.far, distance) }.step_ends(fog_steps))
  }

  // The rim of the fog's shadow is soft, and gets a step of its own.
  rim_edges = fog_edges + planet.shadow_edges(ray, sun, @fog.opaque_height())
  add_edges(edit ends, rim_edges, distance)
  add_edges(edit ends, planet.shadow_edges(ray, sun, 0.0), distance)
  add_edges(edit ends, @ridge.shadow_edges(ray, sun), distance)
  ends.sort_by(end => end)
  ends
}

// Whether every edge that lies along a ray of this length is among the ends of its steps.
spec fn has_edges(ends: [F64], edges: [F64], distance: F64) -> Bool {
  every edge in edges {
    if 0.0 < edge < distance {
      any end in ends { identical(end, edge) }
    }
  }
}

fn add_edges(edit ends: List<F64>, edges: [F64], distance: F64) {
  claim has_edges(ends, edges, distance)
  claim ends.size >= (old ends).size and every i, end in old ends { identical(ends[i], end) }

  for edge in edges {
    if 0.0 < edge < distance { ends.push(edge) }
  }
}

fn Scene.direct_sunlight(self, point: Point, sun: Direction) -> Spectrum {
  // Air in the shadow of the ridge or the planet gets none, and all other air gets what's left of
  // it.
  claim if @ridge.shades(point, sun) or planet.shades(point, sun) {
    identical(result, Spectrum.flat(0.0))
  } else {
    @absorption.sunlight_at(point, sun) is some(light)
      and identical(result, light * @fog.clearness_toward(point, sun))
  }

  if @ridge.shades(point, sun) { return Spectrum.flat(0.0) }
  light = @absorption.sunlight_at(point, sun) else return Spectrum.flat(0.0)
  light * @fog.clearness_toward(point, sun)
}

fn Scene.light_leaving(self, surface: Surface, point: Point, sun: Direction) -> Spectrum {
  match surface {
    :sky => Spectrum.flat(0.0)
    :sun => sun_disc_light
    // The point is moved a centimeter out, or rounding could put it in the ridge's own shadow.
    :ridge => @land_light(point + ridge.facing * 0.01, ridge.facing.dot(sun), sun)
    :ground => @land_light(point, planet.sine_of_elevation(point, sun), sun)
  }
}

fn Scene.land_light(self, point: Point, facing: F64, sun: Direction) -> Spectrum {
  planet.land_light(@direct_sunlight(point, sun), facing)
    + planet.land_albedo * @skylight.from_above(point, sun)
}
