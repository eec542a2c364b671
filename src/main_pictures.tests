// Tests of the pictures that the command writes, and of their exposures.
import codec
import vectors { vec3 }
import server/scenarios
import ./absorption { Absorption }
import ./air { Haze }
import ./film { Exposure }
import ./fixtures { profile_of }
import ./main { exposures_of, pixels_of, skies, swatches_in, usual_ridge, with_tool }
import ./model { Valley }
import ./planet { Direction }
import ./skylight { Skylight }
import ./spectrum { Rgb }

test "writes a panorama for each angle, with sky above and land below" with scenarios {
  with_tool(() => {
    expect skies("--sun 50,-1.5 --fog 0").exit_code == 0
    expect scenarios.count_files_containing("P6") == 2
    day = pixels_of("01-sun+50")
    expect day[2] > day[1] > day[0]
    expect day[day.size - 1] < day[2]
    expect pixels_of("02-sun-1.5")[2] < day[2]
  })
}

fn valley_of(haze: Haze, fog_height: F64, distance: F64, eye_height: F64) -> Valley {
  Valley {
    profile: profile_of(usual_ridge),
    distance,
    eye_height,
    fog_height,
    haze,
    skylight: Skylight.new(haze, Absorption.new(haze)),
  }
}

// What a picture of 40 by 18 pixels should show, by the slow model.
type Expected { valley: Valley, sun: Direction, exposure: Exposure, span: F64, top: F64 }

// The red, green and blue from 0 to 255, at a place that's given in pixels from the top left.
fn Expected.levels_at(self, x: F64, y: F64) -> Rgb {
  look = planet.direction(@top - @span * y / 40.0, @span * (x / 40.0 - 0.5))
  @exposure.develop(@valley.light_from(look, @sun).to_rgb()) * 255.0
}

fn Expected.average_over(self, column: Int, row: Int) -> Rgb {
  var total = Rgb.zero()
  for down in [0.125, 0.375, 0.625, 0.875] {
    for across in [0.125, 0.375, 0.625, 0.875] {
      total += @levels_at(F64(column) + across, F64(row) + down)
    }
  }

  total / 16.0
}

// Looks at every third column. The dither and the model's 2% can each move a color by a level.
fn Expected.expect_in(self, name: Str) {
  pixels = pixels_of(name)
  var on_outlines = 0
  for row in 0..18 {
    for column in 0..40 by 3 {
      pixel = pixels[3 * (40 * row + column)..]
      found = vec3(F64(pixel[0]), F64(pixel[1]), F64(pixel[2]))
      if (found - @levels_at(F64(column) + 0.5, F64(row) + 0.5)).max_abs_component() > 2.0 {
        expect (found - @average_over(column, row)).max_abs_component() <= 2.0
        on_outlines += 1
      }
    }
  }

  // The skyline and the ridge's foot each cross a column once, and are drawn smooth.
  expect 0 < on_outlines <= 2 * 14
}

test "every option reaches the picture" with scenarios {
  set_time_limit(120s)
  with_tool(() => {
    outcome = skies(
      "--sun 12,-3 --sun-bearing -17 --haze 5 --fog 250 --distance 6000 --eye 450 "
        + "--span 60 --top 20 --bottom -7 --exposure 4.5 --colors 2"
    )
    expect outcome.exit_code == 0

    valley = valley_of(5.0, 250.0, 6_000.0, 450.0)
    for (name, sun_angle) in [("01-sun+12", 12.0), ("02-sun-3", -3.0)] {
      sun = planet.direction(sun_angle, -17.0)
      Expected { valley, sun, exposure: Exposure { tenths: 45 }, span: 60.0, top: 20.0 }.expect_in(
        name
      )
    }
  })
}

test "an option that's left out has the default that the README gives" with scenarios {
  set_time_limit(120s)
  with_tool(() => {
    outcome = skies("--sun 0.5")
    stops = outcome.stdout.lines()[0].cut_text("exposure ").1?.to_float() else panic("no exposure")
    Expected {
      valley: valley_of(1.5, 650.0, 10_000.0, 900.0),
      sun: planet.direction(0.5, 0.0),
      exposure: Exposure.of_stops(stops) else panic("it's in range"),
      span: 80.0,
      top: 26.0,
    }.expect_in("01-sun+0.5")

    expect skies("--sun 0.5 --colors 7 --chart-at 20") == outcome
  })
}

fn average(pixels: [u8]) -> Int { pixels.sum(level => Int(level)) / pixels.size }

test "a series shares the exposure of its brightest picture, wherever that comes" with scenarios {
  set_time_limit(120s)
  with_tool(() => {
    [first, second, third] = exposures_of("--sun -4,12,2") else panic("there are three pictures")
    expect first == second == third
    dusk = pixels_of("01-sun-4")
    day = pixels_of("02-sun+12")
    expect 3 * average(dusk) < average(day)

    // The pictures were really made with the exposure that was printed.
    expect exposures_of("--sun -4 --exposure {first}") == [first]
    expect pixels_of("01-sun-4") == dusk
    expect exposures_of("--sun 12") == [first]
    expect pixels_of("01-sun+12") == day
  })
}

test "when asked, each picture is exposed by itself, but night stays black" with scenarios {
  with_tool(() => {
    expect Set.of(exposures_of("--sun 12,-4,-90 --exposure each")).size == 3
    expect 130 < average(pixels_of("01-sun+12")) < 190
    expect 130 < average(pixels_of("02-sun-4")) < 190
    expect average(pixels_of("03-sun-90")) == 0
  })
}

test "the sky isn't burned out to white when the ridge or the sun fills most of the picture"
    with scenarios {
  view = each(
    "--sun 6 --eye 2 --fog 0 --distance 3000 --chart-at 51",
    "--sun 90 --span 1 --top 90 --bottom 89.7",
  )
  with_tool(() => {
    [swatch] = swatches_in(skies("{view} --colors 1").stdout) else panic("there's one color")
    levels = codec.from_hex(swatch.hex[1..]) else panic("a color is in hex")
    expect average(levels) < 230
  })
}
