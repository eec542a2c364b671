// These tests hold README.md to what it says of how far the light is from following every bounce.
import random
import vectors { Axis }
import ./absorption { Absorption }
import ./bounces { Tracer }
import ./fog { Fog, FogHeight }
import ./planet { Direction, Ray, direction }
import ./profile
import ./ridge { Distance, Ridge }
import ./scene { EyeHeight, Scene }

const example_ridge: [u8] = embed "../examples/ridge.txt"
const default_haze = 1.5
const green: Axis = 1

// A scene with the example ridge, and the tracer of the same valley.
type Pair { scene: Scene, tracer: Tracer }

fn Pair.of(eye_height: EyeHeight, fog_height: FogHeight, distance: Distance = 10_000.0) -> Pair {
  crest = profile.parse(example_ridge.utf8_lossy()) catch _ { panic("the profile is valid") }
  (ridge, fog) = (Ridge.new(crest, distance), Fog { height: fog_height })
  Pair {
    scene: Scene.new(eye_height, ridge, fog, default_haze),
    tracer: Tracer { ridge, fog, haze: default_haze, absorption: Absorption.new(default_haze) },
  }
}

// The program's light, as a percentage of the true light.
fn Pair.percent(self, look: Direction, sun: Direction, channel: Axis, paths: Int) -> F64 {
  ray = Ray { origin: @scene.eye, direction: look }
  100.0 * @scene.light_from(look, sun).to_rgb().component(channel)
    / @tracer.light_along(ray, sun, channel, paths)
}

// The least and the greatest percentage that README.md gives for the sky's green by day.
fn promised(_eye_height: F64, _fog_height: F64, _sun_angle: F64) -> (F64, F64) { (90.0, 110.0) }

test "the chart's column is within README.md's limits, from above the fog and inside it" {
  set_time_limit(120s)
  (eye_height, fog_height, sun_angle, elevation, measured) = each(
    (900.0, 650.0, 20.0, 3.0, 87.0),
    (2.0, 650.0, 30.0, 8.0, 70.0),
    (2.0, 3_000.0, 30.0, 8.0, 41.0),
  )
  pair = Pair.of(eye_height, fog_height)
  percent = pair.percent(direction(elevation, -24.0), direction(sun_angle, 0.0), green, 20_000)
  expect percent.is_near(measured, 2.5)  // A reviewer's own tracer gave those.

  (least, most) = promised(eye_height, fog_height, sun_angle)
  expect least <= percent <= most
}

// A path through deep fog has hundreds of bounces.
fn paths_for(fog_height: F64) -> Int {
  if fog_height > 3_000.0 { 3_000 } else { 20_000 }
}

test "daytime skies drawn at random are within README.md's limits, with any fog or none" {
  set_time_limit(120s)
  valley = each(0..8)
  var rng = random.new(u64(valley)), judged = 0
  fog_height = [0.0, 650.0, 3_000.0, 19_000.0][valley / 2] * rng.float().sqrt()
  eye_height = 1.0 + [fog_height * rng.float(), fog_height + 900.0 * rng.float()][valley % 2]
  pair = Pair.of(eye_height, fog_height)
  while judged < 5 {
    // Most are low, where the light is furthest off.
    sun_angle = 90.0 * rng.float().powi(3)
    sun = direction(sun_angle, 360.0 * rng.float())
    look = direction(92.0 * rng.float().powi(3) - 2.0, 360.0 * rng.float())
    if pair.scene.surface_toward(look, sun) != :sky { continue }

    (least, most) = promised(eye_height, fog_height, sun_angle)
    expect least <= pair.percent(look, sun, green, paths_for(fog_height)) <= most
    judged += 1
  }
}
