// Follows light through every bounce, on paths drawn at random. The average of many is the true
// light, with none of the assumptions of the table of skylight. It shares the make-up of the air,
// the fog and the land with the program, and what's left of a sunbeam, which have tests of their
// own.
import math { pi, tau }
import random { Rng }
import vectors { Axis }
import ./absorption { Absorption }
import ./air { Air, Haze, Phases }
import ./fog { Fog }
import ./planet { Direction, Point, Ray, Span }
import ./ridge { Ridge }
import ./spectrum { Spectrum, band_count }

// Any value gives the same average. One that's near the drops' own gets there in fewer paths.
const drawn_asymmetry = 0.75

pub data Tracer { ridge: Ridge, fog: Fog, haze: Haze, absorption: Absorption }

// The red, green or blue that comes back along the ray. Each band gets paths by its share of that.
pub fn Tracer.light_along(self, ray: Ray, sun: Direction, channel: Axis, paths: Int) -> F64 {
  var rng = random.new(1), light = 0.0
  for band in 0..band_count {
    var alone = Spectrum.flat(0.0)
    alone.bands[band] = 1.0
    share = alone.to_rgb().component(channel)
    count = (share.abs() * F64(paths)).ceil().to_int() else panic("a share is a number")
    for _ in 0..count {
      light += @light_along_path(edit rng, ray, sun, band) * share / F64(count)
    }
  }

  light
}

// Follows one path backward until it leaves the air, and returns the light of this band that it
// brings.
pub fn Tracer.light_along_path(self, edit rng: Rng, start: Ray, sun: Direction, band: Int) -> F64 {
  var ray = start, weight = 1.0, light = 0.0
  loop {
    to_ground = ray.distance_to_ground() else F64.infinity()
    to_land = min(to_ground, @ridge.distance_along(ray) else F64.infinity())
    if @distance_to_scattering(edit rng, ray, to_land, band) is some(distance) {
      point = ray.at(distance)
      mix = @mix_at(point, band)
      light += weight * @sunlight(point, sun, band) * mix.turned_by(ray.direction.dot(sun))
      (cosine, likelihood) = mix.drawn_turn(edit rng)
      weight *= mix.turned_by(cosine) / likelihood
      ray = Ray { origin: point, direction: drawn_around(edit rng, ray.direction, cosine) }
    } else if to_land < F64.infinity() {
      facing = if to_land < to_ground { ridge.facing } else { ray.at(to_land) / planet.radius }
      point = ray.at(to_land) + facing * 0.01
      weight *= planet.land_albedo.bands[band]
      light += weight * @sunlight(point, sun, band) * max(facing.dot(sun), 0.0) / pi
      ray = Ray { origin: point, direction: drawn_around(edit rng, facing, rng.float().sqrt()) }
    } else {
      return light
    }
  }
}

fn Tracer.sunlight(self, point: Point, sun: Direction, band: Int) -> F64 {
  if @ridge.shades(point, sun) { return 0.0 }
  beam = @absorption.sunlight_at(point, sun) else return 0.0
  beam.bands[band] * @fog.clearness_toward(point, sun)
}

// Draws how far the ray goes before air or fog stops it. Returns none if it gets to land or space.
fn Tracer.distance_to_scattering(self, edit rng: Rng, ray: Ray, to_land: F64, band: Int) -> F64? {
  in_fog = if @fog.span(ray) is some(foggy) {
    drawn_stop(
      edit rng,
      ray,
      Span { ..foggy, far: min(foggy.far, to_land) },
      at => @fog.scattering(at),
    )
  } else {
    none
  }

  airy = Span { near: 0.0, far: in_fog else min(to_land, ray.distance_to_space()) }
  in_air = drawn_stop(edit rng, ray, airy, at => @air_at(at).extinction.bands[band])
  in_air else in_fog
}

// Woodcock's method. It draws stops as if all of the span were as thick as it is on the ground, and
// keeps each one by how thick it really is there.
fn drawn_stop(edit rng: Rng, ray: Ray, span: Span, rate_at: fn(Point) -> F64) -> F64? {
  thickest = rate_at(planet.overhead(0.0))
  var distance = span.near
  loop {
    distance -= (1.0 - rng.float()).ln() / thickest
    if distance >= span.far { return none }
    if rng.float() * thickest < rate_at(ray.at(distance)) { return distance }
  }
}

fn Tracer.air_at(self, point: Point) -> Air { Air.at(planet.height_of(point), @haze) }

// The shares of the light that's stopped at a point which each of these scatters. The rest is lost.
type Mix { gas: F64, haze: F64, fog: F64 }

fn Tracer.mix_at(self, point: Point, band: Int) -> Mix {
  (here, drops) = (@air_at(point), @fog.scattering(point))
  all = here.extinction.bands[band] + drops
  Mix { gas: here.gas.bands[band] / all, haze: here.haze.bands[band] / all, fog: drops / all }
}

// The share that turns through the angle with this cosine, per steradian.
fn Mix.turned_by(self, cosine: F64) -> F64 {
  phases = Phases.at(cosine)
  @gas * phases.gas + @haze * phases.haze + @fog * fog.phase(cosine)
}

// Draws the cosine of a turn, and returns it with how likely that was, per steradian.
fn Mix.drawn_turn(self, edit rng: Rng) -> (F64, F64) {
  onward = (@haze + @fog / 2.0) / (@gas + @haze + @fog)
  var cosine = 2.0 * rng.float() - 1.0
  if rng.float() < onward {
    squared = drawn_asymmetry * drawn_asymmetry
    spread = (1.0 - squared) / (1.0 + drawn_asymmetry * cosine)
    cosine = (1.0 + squared - spread * spread) / (2.0 * drawn_asymmetry)
  }

  (cosine, onward * air.droplet_phase(cosine, drawn_asymmetry) + (1.0 - onward) / (4.0 * pi))
}

// Draws a direction whose angle from the axis has this cosine.
fn drawn_around(edit rng: Rng, axis: Direction, cosine: F64) -> Direction {
  side = axis.unit_perpendicular() else panic("a direction has a length")
  turn = tau * rng.float()
  outward = side * turn.cos() + axis.cross(side) * turn.sin()
  heading = axis * cosine + outward * max(1.0 - cosine * cosine, 0.0).sqrt()
  heading / heading.length()
}
