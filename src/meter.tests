import random { Rng }
import ./fixtures { scene_of }
import ./scene { Surface }
import ./spectrum { Rgb }

// Takes each average as stops below the brightness that needs an exposure of 0.
fn tenths_for(whole_on_lattice: F64, sky_on_lattice: F64, sky_in_pixels: F64) -> Int {
  Averages {
    whole_on_lattice: 0.7 / whole_on_lattice.exp2(),
    sky_on_lattice: 0.7 / sky_on_lattice.exp2(),
    sky_in_pixels: 0.7 / sky_in_pixels.exp2(),
  }.exposure().tenths
}

test "a picture is exposed for its average, or for half of its sky's if that's more" {
  expect tenths_for(5.0, 4.5, 4.5) == 50
  expect tenths_for(5.0, 3.0, 3.0) == 40
}

test "the sky's pixels shorten an exposure that's over 0.3 stops too long, and never lengthen one" {
  expect [3.6, 3.7, 9.0].map(sky_in_pixels => tenths_for(5.0, 4.5, sky_in_pixels)) == [46, 50, 50]
}

// From a ridge that towers over the painter to one that she looks down on.
fn drawn_scene(edit rng: Rng) -> Scene {
  crest = List.filled_by(7, i => "{1_500 * i - 4_500} {500 + rng.below(1_500)}").join("\n")
  distance = 2_000.0 + 6_000.0 * rng.float()
  fog_height = 300.0 * F64(rng.below(2))
  eye_height = F64(3_000.0).pow(rng.float())
  scene_of(crest, distance, eye_height, fog_height, haze: 4.0 * rng.float())
}

// The light of every pixel whose middle shows one of these surfaces.
fn lights_of(surfaces: [Surface], scene: Scene, view: View, sun: Direction) -> List<Rgb> {
  var lights = List<Rgb>()
  for row in 0..view.height {
    for column in 0..view.width {
      look = view.direction(F64(column) + 0.5, F64(row) + 0.5)
      if surfaces.has(scene.surface_toward(look, sun)) {
        lights.push(scene.light_from(look, sun).to_rgb())
      }
    }
  }

  lights
}

// How light the average of these looks, where 1 is white.
fn level_of(lights: [Rgb], exposure: Exposure) -> F64 {
  var total = Rgb.zero()
  for light in lights { total += light }
  spectrum.luminance(exposure.develop(total / F64(lights.size)))
}

// Checks that the sky's average isn't burned out. Returns the exposure and the light of the sky's
// pixels, or none if there's no sky.
fn expect_unburned_sky(scene: Scene, view: View, sun: Direction) -> (Exposure, List<Rgb>)? {
  sky = lights_of([:sky], scene, view, sun)
  if sky.is_empty() { return none }

  metered = exposure(scene, view, sun)
  expect level_of(sky, metered) < 0.9
  (metered, sky)
}

// Also checks that the whole picture is neither too light nor needlessly dark. Returns false if
// there's no sky.
fn expect_good_exposure(scene: Scene, view: View, sun: Direction) -> Bool {
  (metered, sky) = expect_unburned_sky(scene, view, sun) else return false
  whole_level = level_of(sky + lights_of([:ridge, :ground], scene, view, sun), metered)
  expect whole_level < 0.8
  expect level_of(sky, metered) > 0.8 or whole_level > 0.7
  true
}

test "whatever else is in a picture, its sky is neither burned out nor needlessly dark" {
  set_time_limit(120s)
  var rng = random.new(u64(each(0..6))), judged = 0
  scene = drawn_scene(edit rng)
  for _ in 0..12 {
    top = 5.0 + 45.0 * rng.float()
    view = View.of(45, 80.0, top - 50.0, top) else panic("it has 28 rows")
    sun = planet.direction(30.0 * rng.float() - 8.0, 60.0 * rng.float() - 30.0)
    if expect_good_exposure(scene, view, sun) { judged += 1 }
  }

  expect judged > 0
  for bottom in [89.0, 89.5, 89.7] {
    overhead = View.of(45, 1.0, bottom, 90.0) else panic("it has rows")
    expect expect_good_exposure(scene, overhead, planet.direction(90.0, 0.0))
  }
}

// Its crest is 16.6 degrees up.
fn wall() -> Scene {
  scene_of("-2000 0\n-1000 300\n1000 300\n2000 0", distance: 1_000.0, eye_height: 2.0, haze: 1.5)
}

test "a thin strip of sky is exposed within half a stop of a thicker one" {
  (scene, sun) = (wall(), planet.direction(-3.0, 0.0))
  thicker = View.of(400, 20.0, -10.0, 16.95) else panic("it has rows")
  thin = View.of(400, 20.0, -10.0, 16.85) else panic("it has rows")
  expect exposure(scene, thicker, sun).tenths == 100
  expect 95 <= exposure(scene, thin, sun).tenths <= 105
}

// A wall whose crest is 45 degrees up, with three notches of any width and depth.
fn drawn_notches(edit rng: Rng) -> Scene {
  var crest = "-9000 1000\n"
  for notch in -1..=1 {
    middle = 500.0 * F64(notch) + 200.0 * rng.float() - 100.0
    reach = 2.0 * F64(60.0).pow(rng.float())
    crest.add(
      "{middle - reach} 1000\n{middle} {max(rng.below(900) - 300, 0)}\n{middle + reach} 1000\n"
    )
  }

  scene_of(
    "{crest}9000 1000",
    distance: 1_000.0,
    eye_height: 2.0,
    fog_height: 100.0 * F64(rng.below(2)),
    haze: 4.0 * rng.float(),
  )
}

test "however little sky there is, in a strip or in notches, its average isn't burned out" {
  set_time_limit(120s)
  var rng = random.new(u64(each(0..8))), judged = 0
  scene = drawn_notches(edit rng)
  while judged < 25 {
    top = [44.0 + 2.0 * rng.float(), 5.0 + 40.0 * rng.float()][rng.below(2)]
    view =
      View.of(60 + rng.below(100), 20.0 + 80.0 * rng.float(), -10.0, top) else panic("it has rows")
    sun = planet.direction(50.0 * rng.float().powi(2) - 12.0, 120.0 * rng.float() - 60.0)
    if expect_unburned_sky(scene, view, sun) is not none { judged += 1 }
  }
}
