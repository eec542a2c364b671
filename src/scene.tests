import random { Rng }
import ./fixtures { no_peaks, profile_of, ridge_of, scene_of }
import ./fog { FogHeight }
import ./model { Valley }
import ./ridge { Distance }
import ./spectrum { Rgb, luminance }

fn open_scene(eye_height: EyeHeight, haze: Haze) -> Scene {
  scene_of(no_peaks, eye_height: eye_height, haze: haze)
}

const two_peaks = "-6000 0\n-1000 1500\n0 800\n800 1300\n6000 0"

fn Scene.color(self, elevation: F64, bearing: F64, sun_angle: F64) -> Rgb {
  @light_from(planet.direction(elevation, bearing), planet.direction(sun_angle, 0.0)).to_rgb()
}

// A scene, and the slow model of the same valley.
type ModeledScene { scene: Scene, valley: Valley }

fn ModeledScene.of(
  crest: Str,
  eye_height: EyeHeight,
  fog_height: FogHeight,
  haze: Haze,
  distance: Distance = 5_000.0,
) -> ModeledScene {
  scene = scene_of(crest, distance, eye_height, fog_height, haze)
  valley = Valley {
    profile: profile_of(crest),
    distance,
    eye_height,
    fog_height,
    haze,
    skylight: scene.skylight,
  }

  ModeledScene { scene, valley }
}

// A thousandth of a moonless sky. Fainter light may be off by as much as light that's this bright.
const faintest = 1e-11

fn ModeledScene.agrees(self, look: Direction, sun: Direction) -> Bool {
  expected = @valley.light_from(look, sun).to_rgb()
  error = @scene.light_from(look, sun).to_rgb() - expected
  error.max_abs_component() <= 0.02 * max(expected.max_abs_component(), faintest)
}

test "an open sky is within 2% of the slow model" {
  set_time_limit(120s)
  modeled = ModeledScene.of(no_peaks, 300.0, 0.0, each(0.0, 2.0, 10.0))
  for sun_angle in [50.0, 3.0, -4.0] {
    sun = planet.direction(sun_angle, 0.0)
    for (elevation, bearing) in [(1.0, 5.0), (8.0, -20.0), (35.0, 90.0), (12.0, 180.0)] {
      expect modeled.agrees(planet.direction(elevation, bearing), sun)
    }
  }
}

test "twilight is within 2% of the slow model, all the way down to night" {
  set_time_limit(120s)
  (eye_height, fog_height, haze) = each((2.0, 0.0, 0.0), (900.0, 650.0, 1.5), (3_000.0, 30.0, 10.0))
  modeled = ModeledScene.of(two_peaks, eye_height, fog_height, haze)
  for sun_angle in [-6.0, -8.0, -10.0, -12.0, -14.0, -16.0, -18.0, -20.0, -30.0] {
    sun = planet.direction(sun_angle, 60.0)
    for elevation in [-5.0, 0.5, 2.0, 3.5, 6.0, 11.0, 25.0, 80.0] {
      for bearing in [60.0, 5.0, -120.0] {
        expect modeled.agrees(planet.direction(elevation, bearing), sun)
      }
    }
  }
}

// Ordinary steps were 9% off here, since one of them covered all the air that's still in the sun.
test "the last sliver of sunlit air is within 2% of the slow model" {
  modeled = ModeledScene.of(no_peaks, 3_000.0, 30.0, 0.0)
  expect modeled.agrees(planet.direction(-1.25, 14.68), planet.direction(-19.66, -8.29))
}

// After sunset the sunbeams skim the fog, which casts a shadow nearly as sharp as the planet's.
test "the shadow of a deep fog on the sky is within 2% of the slow model" {
  set_time_limit(120s)
  modeled = ModeledScene.of(no_peaks, 3_000.0, 2_000.0, 0.0)
  expect modeled.agrees(planet.direction(3.4, -31.65), planet.direction(-6.84, -3.25))
  expect modeled.agrees(planet.direction(-0.78, -11.84), planet.direction(-10.12, 4.36))

  above = ModeledScene.of(no_peaks, 20_000.0, 5_000.0, 0.0)
  expect above.agrees(planet.direction(-2.81, 21.37), planet.direction(-10.33, 4.52))

  // Leaving out the light in the shadow's soft rim made this one 2% too dark.
  skimming = ModeledScene.of(no_peaks, 11_191.87, 10_999.53, 15.87)
  expect skimming.agrees(planet.direction(-0.5756, 7.6), planet.direction(-5.9758, 28.578))
}

test "the thickest haze is within 2% of the slow model, from inside it and from above" {
  set_time_limit(120s)
  (eye_height, haze) = each((1.0, 30.0), (1.0, 100.0), (900.0, 100.0), (3_000.0, 100.0))
  modeled = ModeledScene.of(no_peaks, eye_height, 0.0, haze)
  for sun_angle in [45.0, 11.0, 3.0, -4.0, -8.0, -12.0] {
    sun = planet.direction(sun_angle, 0.0)
    for elevation in [-7.3, -2.0, 0.5, 4.0, 7.0, 11.0, 30.0] {
      for bearing in [8.0, 150.0] {
        expect modeled.agrees(planet.direction(elevation, bearing), sun)
      }
    }
  }
}

test "the sun's disc is within 2% of the slow model, unless the ridge or the planet hides it" {
  set_time_limit(120s)
  (eye_height, fog_height, haze) =
    each((2.0, 0.0, 0.0), (900.0, 650.0, 1.5), (300.0, 650.0, 10.0), (900.0, 0.0, 100.0))
  modeled = ModeledScene.of(two_peaks, eye_height, fog_height, haze)
  for sun_angle in [90.0, 30.0, 12.0, 6.0, 3.0, 1.0, 0.0, -0.5, -2.0] {
    for bearing in [0.0, 70.0] {
      sun = planet.direction(sun_angle, bearing)
      for off_center in [0.0, 0.26, 0.28] {
        expect modeled.agrees(planet.direction(sun_angle + off_center, bearing), sun)
      }
    }
  }
}

// Draws a valley from the whole range of every option, with most of them near the usual.
fn ModeledScene.drawn(edit rng: Rng) -> ModeledScene {
  crest = List.filled_by(5, i => "{2_500 * i - 5_000} {rng.below(2_500)}").join("\n")
  eye_height = F64(20_000.0).pow(rng.float())
  fog_height = if rng.below(4) == 0 { 0.0 } else { F64(20_000.0).pow(rng.float().sqrt()) }
  haze = 100.0 * rng.float().powi(3)
  ModeledScene.of(crest, eye_height, fog_height, haze, F64(500_000.0).pow(rng.float().sqrt()))
}

// Most are near the horizon and ahead, as the sun and the picture usually are.
fn drawn_direction(edit rng: Rng, lowest: F64) -> Direction {
  if rng.below(4) == 0 {
    return planet.direction(180.0 * rng.float() - 90.0, 360.0 * rng.float())
  }

  planet.direction(lowest + 36.0 * rng.float(), 60.0 * rng.float() - 30.0)
}

test "lines of sight drawn at random, in valleys drawn at random, are within 2% of the slow model" {
  set_time_limit(120s)
  var rng = random.new(u64(each(0..20)))
  modeled = ModeledScene.drawn(edit rng)
  for _ in 0..50 {
    sun = drawn_direction(edit rng, -20.0)
    look = drawn_direction(edit rng, -10.0)
    expect modeled.agrees(look, sun)
  }
}

test "a clear day is blue, and pales toward the horizon" {
  scene = open_scene(2.0, 1.0)
  high = scene.color(60.0, 120.0, 40.0)
  low = scene.color(3.0, 120.0, 40.0)
  expect high.z > 1.5 * high.y and high.y > 1.5 * high.x
  expect luminance(low) > luminance(high) and low.x / low.z > 2.0 * high.x / high.z
}

test "haze whitens the sky, and brightens it around the sun" {
  clear = open_scene(2.0, 0.0).color(40.0, 15.0, 40.0)
  hazy = open_scene(2.0, 8.0).color(40.0, 15.0, 40.0)
  expect luminance(hazy) > 3.0 * luminance(clear)
  expect hazy.x / hazy.z > 1.5 * clear.x / clear.z
}

test "after sunset the horizon is red, and ozone keeps the top of the sky blue" {
  scene = open_scene(2.0, 1.0)
  expect scene.color(1.5, 0.0, -3.0).dominant_axis() == 0
  expect scene.color(80.0, 0.0, -3.0).dominant_axis() == 2
}

test "the planet's shadow rises opposite the sun" {
  scene = open_scene(2.0, 1.0)
  expect luminance(scene.color(1.0, 180.0, -2.0)) < luminance(scene.color(12.0, 180.0, -2.0))
}

test "a line of sight ends on the sun, the sky or the ground" {
  scene = open_scene(2.0, 1.0)
  sun = planet.direction(5.0, 0.0)
  expect scene.surface_toward(planet.direction(5.2, 0.0), sun) == :sun
  expect scene.surface_toward(planet.direction(5.3, 0.0), sun) == :sky
  expect scene.surface_toward(planet.direction(-1.0, 0.0), sun) == :ground
}

test "a sky with the ridge's shadow across it is within 2% of the slow model" {
  modeled = ModeledScene.of(two_peaks, 300.0, 0.0, 5.0)
  for sun_angle in [10.0, 3.0] {
    sun = planet.direction(sun_angle, -6.0)
    for (elevation, bearing) in [(14.5, -11.0), (8.0, 0.0), (30.0, 40.0), (2.0, 170.0)] {
      expect modeled.agrees(planet.direction(elevation, bearing), sun)
    }
  }
}

test "a ridge whose points are far apart, and its shadow, are within 2% of the slow model" {
  set_time_limit(120s)
  modeled = ModeledScene.of("-300000 1200\n80000 2500\n450000 0", 900.0, 650.0, 3.0, 12_000.0)
  for (sun_angle, sun_bearing) in [(2.0, 0.0), (5.0, -50.0), (9.0, 20.0), (1.0, 180.0)] {
    sun = planet.direction(sun_angle, sun_bearing)
    for elevation in [-6.0, 0.5, 3.0, 5.5, 8.0] {
      for bearing in [-80.0, -30.0, 0.0, 60.0] {
        expect modeled.agrees(planet.direction(elevation, bearing), sun)
      }
    }
  }
}

test "the ridge hides the sun and the sky, but not the ground in front of it" {
  scene = scene_of(two_peaks, eye_height: 300.0)
  sun = planet.direction(4.0, 0.0)
  expect scene.surface_toward(sun, sun) == :ridge
  expect scene.surface_toward(planet.direction(6.0, 0.0), sun) == :sky
  expect scene.surface_toward(planet.direction(-3.0, 0.0), sun) == :ridge
  expect scene.surface_toward(planet.direction(-4.0, 0.0), sun) == :ground
}

test "the ridge's face glows red when the sun sets behind the painter" {
  scene = scene_of(two_peaks, eye_height: 300.0)
  look = planet.direction(11.0, -11.0)
  lit = scene.light_from(look, planet.direction(1.0, 180.0)).to_rgb()
  backlit = scene.light_from(look, planet.direction(1.0, 0.0)).to_rgb()
  expect lit.dominant_axis() == 0 and lit.x > 5.0 * backlit.x
}

test "a sky seen through fog is within 2% of the slow model" {
  set_time_limit(120s)
  modeled = ModeledScene.of(two_peaks, each(20.0, 500.0), 600.0, 1.0)
  for sun_angle in [40.0, 9.0, -2.0] {
    sun = planet.direction(sun_angle, -6.0)
    for (elevation, bearing) in [(17.0, -11.0), (9.5, 0.0), (0.2, 60.0), (2.0, 170.0)] {
      expect modeled.agrees(planet.direction(elevation, bearing), sun)
    }
  }
}

// Sweeps the view below the skyline, and returns what each line of sight ended on.
fn ModeledScene.expect_land_to_agree(self, sun: Direction) -> List<Surface> {
  var surfaces = List<Surface>()
  for elevation in [-14.0, -9.0, -6.5, -3.0, -1.0, 0.5] {
    for bearing in [-30.0, -12.0, -2.0, 5.0, 17.0] {
      look = planet.direction(elevation, bearing)
      expect @agrees(look, sun)
      surfaces.push(@scene.surface_toward(look, sun))
    }
  }

  surfaces
}

test "the shadow in the fog and haze in front of the ridge is within 2% of the slow model" {
  set_time_limit(120s)
  (eye_height, fog_height, haze) =
    each((700.0, 500.0, 1.0), (400.0, 650.0, 3.0), (700.0, 0.0, 10.0))
  modeled = ModeledScene.of(two_peaks, eye_height, fog_height, haze)
  for (sun_angle, sun_bearing) in [
    (3.0, 0.0),
    (7.0, -6.0),
    (11.0, 0.0),
    (16.0, -12.0),
    (9.0, 50.0),
  ] {
    surfaces = modeled.expect_land_to_agree(planet.direction(sun_angle, sun_bearing))
    expect surfaces.all(surface => surface is :ridge | :ground)
    expect surfaces.has(:ridge) and surfaces.has(:ground)
  }
}

test "land that the sun shines on is within 2% of the slow model" {
  set_time_limit(120s)
  modeled = ModeledScene.of(two_peaks, 700.0, 0.0, 0.5)
  for (sun_angle, sun_bearing) in [(60.0, 20.0), (15.0, 140.0), (1.0, 180.0), (-0.9, 180.0)] {
    _ = modeled.expect_land_to_agree(planet.direction(sun_angle, sun_bearing))
  }
}

test "fog is bright where the sun comes through a notch, and dim and blue behind a peak" {
  scene = scene_of(two_peaks, eye_height: 700.0, fog_height: 500.0)
  sun = planet.direction(9.0, 0.0)
  shaft = scene.light_from(planet.direction(-7.0, 0.0), sun).to_rgb()
  shadow = scene.light_from(planet.direction(-3.5, -14.0), sun).to_rgb()
  expect luminance(shaft) > 3.0 * luminance(shadow)
  expect shaft.x / shaft.z > 1.3 * shadow.x / shadow.z
}

test "under a wall that hides the sun, the air has only skylight" {
  scene = scene_of("-90000 9000\n90000 9000", eye_height: 100.0, fog_height: 500.0, haze: 3.0)
  sun = planet.direction(12.0, 0.0)
  for y in 0..50 {
    point = planet.overhead(10.0 * F64(y) + 5.0) + planet.direction(0.0, 0.0) * (99.0 * F64(y))
    expect scene.direct_sunlight(point, sun) == Spectrum.flat(0.0)
  }

  // However thick it is, air can't be brighter than the light that falls on it.
  skylight = luminance(scene.skylight.from_above(planet.overhead(100.0), sun).to_rgb())
  expect 0.0 < luminance(scene.color(0.0, 0.0, 12.0)) <= 1.05 * skylight
}

fn Scene.expect_sane_light(self) {
  for (sun_angle, sun_bearing) in [
    (90.0, 0.0),
    (0.0, 0.0),
    (0.0, 90.0),
    (3.0, 180.0),
    (-90.0, 0.0),
  ] {
    sun = planet.direction(sun_angle, sun_bearing)
    for elevation in [-90.0, -4.5, -0.03, 0.0, 3.0, 90.0] {
      for bearing in [0.0, 90.0, 180.0] {
        light = @light_from(planet.direction(elevation, bearing), sun)
        expect light.bands.all(amount => 0.0 <= amount <= sun_disc_light.bands[0])
      }
    }
  }
}

test "at the ends of every range, light is a number between none and the sun's own" {
  set_time_limit(120s)
  open = open_scene(1.0, each(0.0, 100.0))
  largest = "-500000 20000\n0 0\n1e-300 20000\n500000 20000"
  for eye_height in [1.0, 20_000.0] {
    for height in [0.0, 0.001, 1.0, 20_000.0] {
      for distance in [1.0, 500_000.0] {
        eye = planet.overhead(eye_height)
        Scene {
          ..open,
          eye,
          fog: Fog { height },
          ridge: ridge_of(largest, distance),
        }.expect_sane_light()
      }
    }
  }
}
