import random { Rng }
import ./bounces { Tracer }
import ./fixtures { no_peaks, ridge_of }
import ./fog { Fog }
import ./spectrum { Rgb, luminance }

fn Skylight.on_ground(self, sun_angle: F64) -> Rgb {
  @from_above(planet.overhead(2.0), planet.direction(sun_angle, 0.0)).to_rgb()
}

fn is_close(found: Spectrum, expected: Spectrum) -> Bool {
  (luminance(found.to_rgb()) / luminance(expected.to_rgb())).is_near(1.0, 0.15)
}

test "the table is within 15% of working each point out by itself" {
  absorption = Absorption.new(2.0)
  skylight = Skylight.new(2.0, absorption)
  for height in [2.0, 900.0, 7_000.0, 30_000.0] {
    for sun_angle in [90.0, 33.0, 4.0, 0.0, -2.5, -6.0] {
      sun = planet.direction(sun_angle, 0.0)
      around = light_around(height, sun, 2.0, absorption)
      above = light_above(height, sun, 2.0, absorption, skylight.around_roots)
      expect is_close(skylight.all_around(planet.overhead(height), sun), around)
      expect is_close(skylight.from_above(planet.overhead(height), sun), above)
    }
  }
}

test "skylight fades as the sun sinks, is blue at dusk, and is gone at midnight" {
  set_time_limit(120s)
  haze = each(0.0, 2.0, 100.0)
  skylight = Skylight.new(haze, Absorption.new(haze))
  for sun_angle in -14..20 {
    dimmer = luminance(skylight.on_ground(F64(sun_angle)))
    expect 0.0 < dimmer < luminance(skylight.on_ground(F64(sun_angle + 1)))
  }

  if haze < 100.0 {
    for sun_angle in -14..0 {
      expect skylight.on_ground(F64(sun_angle)).dominant_axis() == 2
    }
  }

  expect skylight.on_ground(-90.0) == Rgb.zero()
}

// Tables of daylight give about 400 to 800 lux at sunset and 3 lux when the sun is 6 degrees down.
test "dusk is about as bright as it's measured to be" {
  skylight = Skylight.new(2.0, Absorption.new(2.0))

  lux = pi * 128_000.0
  expect 400.0 < luminance(skylight.on_ground(0.0)) * lux < 1_600.0
  expect 1.5 < luminance(skylight.on_ground(-6.0)) * lux < 10.0
}

// Violet light bounces the most, so it's the hardest for the table.
const violet = 0

// Draws a direction whose elevation has this sine.
fn drawn_heading(edit rng: Rng, sine: F64) -> Direction {
  planet.direction(sine.asin().to_degrees(), 360.0 * rng.float())
}

// The table takes scattered light to be even, which leaves it up to a fifth too dim here.
test "by day, skylight is within 25% of following light through every bounce" {
  set_time_limit(120s)
  haze: Haze = 1.5
  absorption = Absorption.new(haze)
  skylight = Skylight.new(haze, absorption)
  tracer = Tracer { ridge: ridge_of(no_peaks), fog: Fog { height: 0.0 }, haze, absorption }
  paths = 10_000
  var rng = random.new(1)
  for (height, sun_angle) in [(2.0, 60.0), (900.0, 25.0), (900.0, 6.0), (6_000.0, 12.0)] {
    origin = planet.overhead(height)
    sun = planet.direction(sun_angle, 0.0)
    var around = 0.0, above = 0.0
    for path in 0..paths {
      share = (F64(path) + 0.5) / F64(paths)
      anywhere = Ray { origin, direction: drawn_heading(edit rng, 2.0 * share - 1.0) }
      upward = Ray { origin, direction: drawn_heading(edit rng, share.sqrt()) }
      around += tracer.light_along_path(edit rng, anywhere, sun, violet) / F64(paths)
      above += tracer.light_along_path(edit rng, upward, sun, violet) / F64(paths)
    }

    expect (skylight.all_around(origin, sun).bands[violet] / around).is_near(1.0, 0.25)
    expect (skylight.from_above(origin, sun).bands[violet] / above).is_near(1.0, 0.25)
  }
}
