// These tests hold README.md to what it says of how far the light is from following every bounce.
import random
import vectors { Axis }
import ./absorption { Absorption }
import ./bounces { Tracer }
import ./fixtures { scene_of }
import ./fog { Fog, FogHeight }
import ./planet { Direction, Ray, direction }
import ./ridge { Distance }
import ./scene { EyeHeight, Scene }

const readme: [u8] = embed "../README.md"
const example_ridge: [u8] = embed "../examples/ridge.txt"
const default_haze = 1.5
const red: Axis = 0
const green: Axis = 1
const blue: Axis = 2

// A scene with the example ridge, and the tracer of the same valley.
type TracedScene { scene: Scene, tracer: Tracer }

fn TracedScene.of(
  eye_height: EyeHeight,
  fog_height: FogHeight,
  distance: Distance = 10_000.0,
) -> TracedScene {
  scene = scene_of(example_ridge.utf8_lossy(), distance, eye_height, fog_height, default_haze)
  tracer = Tracer {
    ridge: scene.ridge,
    fog: Fog { height: fog_height },
    haze: default_haze,
    absorption: Absorption.new(default_haze),
  }

  TracedScene { scene, tracer }
}

// The program's light, as a percentage of the true light.
fn TracedScene.percent(self, look: Direction, sun: Direction, channel: Axis, paths: Int) -> F64 {
  ray = Ray { origin: @scene.eye, direction: look }
  100.0 * @scene.light_from(look, sun).to_rgb().component(channel)
    / @tracer.light_along(ray, sun, channel, paths)
}

// The least and the greatest percentage that README.md gives for the sky's green by day.
fn promised(eye_height: F64, fog_height: F64, sun_angle: F64) -> (F64, F64) {
  deepest =
    [0.0, 650.0, 3_000.0, 20_000.0].first_where(it => fog_height <= it) else panic("too deep")
  side = if eye_height < fog_height { "Inside" } else { "Above" }
  label = if deepest == 0.0 { "| Without fog" } else { "| {side} a fog of up to {deepest} m" }
  text = readme.utf8_lossy()
  row = text.cut_text(label).1 else panic("README.md has no such row")
  cell = row.split('|').list()[if sun_angle >= 10.0 { 1 } else { 2 }]
  [least, most] = cell.words().filter_map(word => word.trim_suffix("%").to_float())
    else panic("a cell has two percentages")
  (least, most)
}

test "the chart's column is within README.md's limits, from above the fog and inside it" {
  set_time_limit(120s)

  // `measured` came from a separately written path tracer, which isn't in this project. Agreeing
  // with it checks the tracer in bounces.tests too.
  (eye_height, fog_height, sun_angle, elevation, measured) = each(
    (900.0, 650.0, 20.0, 3.0, 87.0),
    (2.0, 650.0, 30.0, 8.0, 70.0),
    (2.0, 3_000.0, 30.0, 8.0, 41.0),
  )
  traced = TracedScene.of(eye_height, fog_height)
  percent = traced.percent(direction(elevation, -24.0), direction(sun_angle, 0.0), green, 20_000)
  expect percent.is_near(measured, 2.5)

  (least, most) = promised(eye_height, fog_height, sun_angle)
  expect least <= percent <= most
}

// From the bottom of the deepest fog, very few paths find the sun.
fn paths_for(depth_in_fog: F64) -> Int {
  if depth_in_fog > 19_000.0 { 100_000 } else { 20_000 }
}

test "daytime skies drawn at random are within README.md's limits, with any fog or none" {
  set_time_limit(120s)
  valley = each(0..8)
  var rng = random.new(u64(valley)), judged = 0
  fog_height = [0.0, 650.0, 3_000.0, 19_000.0][valley / 2] * rng.float().sqrt()
  eye_height = 1.0 + [fog_height * rng.float(), fog_height + 900.0 * rng.float()][valley % 2]
  traced = TracedScene.of(eye_height, fog_height)
  while judged < 5 {
    // Most are low, where the light is furthest off.
    sun_angle = 90.0 * rng.float().powi(3)
    sun = direction(sun_angle, 360.0 * rng.float())
    look = direction(92.0 * rng.float().powi(3) - 2.0, 360.0 * rng.float())
    if traced.scene.surface_toward(look, sun) != :sky { continue }

    (least, most) = promised(eye_height, fog_height, sun_angle)
    expect least <= traced.percent(look, sun, green, paths_for(fog_height - eye_height)) <= most
    judged += 1
  }
}

test "the worst skies that were found are within README.md's limits, and near them" {
  set_time_limit(120s)
  (eye_height, fog_height, sun_angle, sun_bearing, elevation, bearing) = each(
    (200.0, 0.0, 10.0, 180.0, -0.44, 150.0),
    (1.0, 0.0, 65.0, 90.0, 45.0, -90.0),
    (60.0, 0.0, 0.0, 180.0, -0.24, 160.0),
    (1.0, 0.0, 9.9, 0.0, 89.0, 5.0),
    (650.0, 650.0, 20.0, 90.0, -0.81, -90.0),
    (200.0, 50.0, 0.0, 180.0, -0.3, 160.0),
    (10.0, 10.0, 0.0, 0.0, -0.09, 110.0),
    (3_000.0, 3_000.0, 90.0, 0.0, -1.75, 180.0),
    (20_000.0, 20_000.0, 90.0, 0.0, -4.53, 180.0),
    (20_000.0, 20_000.0, 9.9, 0.0, -4.53, 110.0),
    (100.0, 650.0, 90.0, 0.0, 0.08, 110.0),
    (1.0, 650.0, 1.0, 0.0, -0.02, 110.0),
    (700.0, 3_000.0, 65.0, 90.0, -0.45, -90.0),
    (1.0, 3_000.0, 10.0, 90.0, -0.02, -90.0),
    (2_000.0, 3_000.0, 9.9, 0.0, -1.43, 180.0),
    (1.0, 3_000.0, 0.0, 0.0, -0.02, 70.0),
    (8_000.0, 20_000.0, 90.0, 0.0, -2.47, 180.0),
    (1.0, 20_000.0, 10.0, 180.0, -0.02, 150.0),
    (14_000.0, 20_000.0, 9.9, 180.0, 2.0, 90.0),
    (1.0, 20_000.0, 0.0, 180.0, -0.02, 150.0),
  )
  traced = TracedScene.of(eye_height, fog_height)
  (look, sun) = (direction(elevation, bearing), direction(sun_angle, sun_bearing))
  expect traced.scene.surface_toward(look, sun) == :sky

  percent = traced.percent(look, sun, green, paths_for(fog_height - eye_height))
  (least, most) = promised(eye_height, fog_height, sun_angle)
  expect least <= percent <= most
  expect if percent < 100.0 { percent < least + 10.0 } else { percent > 0.75 * most }
}

test "late dusk opposite the sun is too blue, as README.md warns" {
  set_time_limit(120s)
  traced = TracedScene.of(900.0, 0.0)
  (look, sun) = (direction(8.0, -24.0), direction(-6.0, 180.0))
  expect traced.percent(look, sun, blue, 100_000) > 1.5 * traced.percent(look, sun, red, 100_000)
}

test "fog in a near ridge's shadow has nearly four times its true light, as README.md warns" {
  set_time_limit(120s)
  traced = TracedScene.of(2.0, 650.0, 1_000.0)
  expect 350.0 < traced.percent(direction(10.0, 0.0), direction(20.0, 0.0), green, 20_000) < 400.0
}
