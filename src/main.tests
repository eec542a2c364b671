// These tests run the real main on a simulated machine.
import codec
import vectors { vec3 }
import server/scenarios { CommandResult, read_file, read_file_bytes, run_command, write_file }
import ./absorption { Absorption }
import ./air { Haze }
import ./film { Exposure }
import ./model { Valley }
import ./planet { Direction }
import ./skylight { Skylight }
import ./spectrum { Rgb }

const crest = "-9000 0\n-1500 1800\n0 1100\n1600 1600\n9000 0\n"

fn with_tool(scene: fn()) {
  scenarios.run(main, autostart: false, files: [("ridge", crest)], scene)
}

// Renders pictures of 40 by 18 pixels into out/.
fn skies(arguments: Str) -> CommandResult { run_command("ridge -o out --width 40 {arguments}") }

// Returns the red, green and blue of each pixel.
fn pixels_of(name: Str) -> List<u8> {
  ppm = read_file_bytes("out/{name}.ppm") else panic("{name} wasn't written")
  pixels = ppm.strip_prefix("P6\n40 18\n255\n") else panic("{name} has the wrong header")
  expect pixels.size == 40 * 18 * 3
  copy pixels
}

fn expect_refusal(arguments: Str, message: Str) {
  outcome = skies(arguments)
  expect outcome.exit_code == 2 and outcome.stdout == ""
  expect outcome.stderr.contains(message)
  expect scenarios.count_files_containing("P6") == 0
}

test "writes a panorama for each angle, with sky above and land below" with scenarios {
  with_tool(() => {
    expect skies("--sun 50,-1.5 --fog 0").exit_code == 0
    expect scenarios.count_files_containing("P6") == 2
    day = pixels_of("01-sun+50")
    expect day[2] > day[1] > day[0]
    expect day[day.size - 1] < day[2]
    expect pixels_of("02-sun-1.5")[2] < day[2]
  })
}

fn valley_of(haze: Haze, fog_height: F64, distance: F64, eye_height: F64) -> Valley {
  Valley {
    profile: profile.parse(crest) catch _ { panic("the profile is valid") },
    distance,
    eye_height,
    fog_height,
    haze,
    skylight: Skylight.new(haze, Absorption.new(haze)),
  }
}

// What a picture of 40 by 18 pixels should show, by the slow model.
type Expected { valley: Valley, sun: Direction, exposure: Exposure, span: F64, top: F64 }

// The red, green and blue from 0 to 255, at a place that's given in pixels from the top left.
fn Expected.levels_at(self, x: F64, y: F64) -> Rgb {
  look = planet.direction(@top - @span * y / 40.0, @span * (x / 40.0 - 0.5))
  @exposure.develop(@valley.light_from(look, @sun).to_rgb()) * 255.0
}

fn Expected.average_over(self, column: Int, row: Int) -> Rgb {
  var total = Rgb.zero()
  for down in [0.125, 0.375, 0.625, 0.875] {
    for across in [0.125, 0.375, 0.625, 0.875] {
      total += @levels_at(F64(column) + across, F64(row) + down)
    }
  }

  total / 16.0
}

// Looks at every third column. The dither and the model's 2% can each move a color by a level.
fn Expected.expect_in(self, name: Str) {
  pixels = pixels_of(name)
  var on_outlines = 0
  for row in 0..18 {
    for column in 0..40 by 3 {
      pixel = pixels[3 * (40 * row + column)..]
      found = vec3(F64(pixel[0]), F64(pixel[1]), F64(pixel[2]))
      if (found - @levels_at(F64(column) + 0.5, F64(row) + 0.5)).max_abs_component() > 2.0 {
        expect (found - @average_over(column, row)).max_abs_component() <= 2.0
        on_outlines += 1
      }
    }
  }

  // The skyline and the ridge's foot each cross a column once, and are drawn smooth.
  expect 0 < on_outlines <= 2 * 14
}

test "every option reaches the picture" with scenarios {
  set_time_limit(120s)
  with_tool(() => {
    outcome = skies(
      "--sun 12,-3 --sun-bearing -17 --haze 5 --fog 250 --distance 6000 --eye 450 "
        + "--span 60 --top 20 --bottom -7 --exposure 4.5 --colors 2"
    )
    expect outcome.exit_code == 0

    valley = valley_of(5.0, 250.0, 6_000.0, 450.0)
    for (name, sun_angle) in [("01-sun+12", 12.0), ("02-sun-3", -3.0)] {
      sun = planet.direction(sun_angle, -17.0)
      Expected { valley, sun, exposure: Exposure { tenths: 45 }, span: 60.0, top: 20.0 }.expect_in(
        name
      )
    }
  })
}

test "an option that's left out has the default that the README gives" with scenarios {
  set_time_limit(120s)
  with_tool(() => {
    outcome = skies("--sun 0.5")
    stops = outcome.stdout.lines()[0].cut_text("exposure ").1?.to_float() else panic("no exposure")
    Expected {
      valley: valley_of(1.5, 650.0, 10_000.0, 900.0),
      sun: planet.direction(0.5, 0.0),
      exposure: Exposure.of_stops(stops) else panic("it's in range"),
      span: 80.0,
      top: 26.0,
    }.expect_in("01-sun+0.5")

    expect skies("--sun 0.5 --colors 7 --chart-at 20") == outcome
  })
}

// Returns the exposure that was printed for each picture.
fn exposures_of(arguments: Str) -> List<Text> {
  outcome = skies(arguments)
  expect outcome.exit_code == 0
  outcome.stdout.lines().filter_map(line => line.cut_text("exposure ").1.map(stops => "{stops}"))
}

fn average(pixels: [u8]) -> Int { pixels.sum(level => Int(level)) / pixels.size }

test "a series shares the exposure of its brightest picture, wherever that comes" with scenarios {
  set_time_limit(120s)
  with_tool(() => {
    [first, second, third] = exposures_of("--sun -4,12,2") else panic("there are three pictures")
    expect first == second == third
    dusk = pixels_of("01-sun-4")
    day = pixels_of("02-sun+12")
    expect 3 * average(dusk) < average(day)

    // The pictures were really made with the exposure that was printed.
    expect exposures_of("--sun -4 --exposure {first}") == [first]
    expect pixels_of("01-sun-4") == dusk
    expect exposures_of("--sun 12") == [first]
    expect pixels_of("01-sun+12") == day
  })
}

test "when asked, each picture is exposed by itself, but night stays black" with scenarios {
  with_tool(() => {
    expect Set.of(exposures_of("--sun 12,-4,-90 --exposure each")).size == 3
    expect 130 < average(pixels_of("01-sun+12")) < 190
    expect 130 < average(pixels_of("02-sun-4")) < 190
    expect average(pixels_of("03-sun-90")) == 0
  })
}

// A line of a printed chart.
type Paint { hex: Text, elevation: F64, percent_up: F64, label: Text }

fn paints_in(chart: Str) -> List<Paint> {
  chart.lines().filter(line => line.starts_with("  #")).map(line => {
    [hex, degrees, percent] = line.words().list() else panic("a line has three columns")
    Paint {
      hex,
      elevation: degrees.trim_suffix("°").to_float() else panic("not an angle"),
      percent_up: percent.trim_suffix("%").to_float() else panic("not a percentage"),
      label: "{degrees}, {percent} up",
    }
  })
}

test "the sky isn't burned out to white when the ridge or the sun fills most of the picture"
    with scenarios {
  view = each(
    "--sun 6 --eye 2 --fog 0 --distance 3000 --chart-at 51",
    "--sun 90 --span 1 --top 90 --bottom 89.7",
  )
  with_tool(() => {
    [paint] = paints_in(skies("{view} --colors 1").stdout) else panic("there's one color")
    levels = codec.from_hex(paint.hex[1..]) else panic("a color is in hex")
    expect average(levels) < 230
  })
}

test "each chart has the colors asked for, from its own picture's sky" with scenarios {
  set_time_limit(120s)
  count = each(1, 4, 10)
  with_tool(() => {
    charts = skies("--sun 13,-3,-90 --chart-at 50 --sun-bearing 1 --colors {count}").stdout
      .split_text("\n\n")
      .list()
    for index, name in ["01-sun+13", "02-sun-3", "03-sun-90"] {
      paints = paints_in(charts[index])
      expect charts[index].starts_with(name)
      expect paints.size == count
        and Set.of(paints.map(paint => paint.elevation.bits())).size == count

      pixels = pixels_of(name)
      card = read_file("out/{name}.svg") else panic("the card wasn't written")
      expect card.count("<rect x=\"252\"") == count
      for paint in paints {
        // Each row is 2 degrees, down from 26. In this column, the ridge is in the row from 0 to 2.
        row = ((26.0 - paint.elevation) / 2.0).to_int() else panic("it's finite")
        expect paint.hex == "#{codec.hex(pixels[3 * (40 * row + 20)..][..3])}"
        expect paint.percent_up.is_near((paint.elevation + 10.0) / 36.0 * 100.0, 0.051)
        expect card.contains("fill=\"{paint.hex}\"/>") and card.contains(">{paint.hex}</text>")
        expect card.contains(">{paint.elevation.to_fixed(2)}°, {paint.percent_up.to_fixed(1)}% up<")
        expect paint.elevation > 2.0
        expect index != 0 or paint.elevation != 13.0  // That's the sun's disc.
      }
    }
  })
}

test "in a tall or a narrow picture too, each color is at the heights that are printed for it"
    with scenarios {
  set_time_limit(120s)
  (width, top, bottom, rows, count) = each((400, 0.01, -0.01, 8, 8), (7, 90.0, -90.0, 1_260, 100))
  with_tool(() => {
    view = "--span 1 --width {width} --top {top} --bottom {bottom} --chart-at 0"
    paints = paints_in(
      run_command("ridge -o out --sun 3 --distance 400000 {view} --colors {count}").stdout
    )
    ppm = read_file_bytes("out/01-sun+3.ppm") else panic("the picture wasn't written")
    pixels = ppm.last_items(3 * width * rows)
    card = read_file("out/01-sun+3.svg") else panic("the card wasn't written")
    expect paints.size == count
    for paint in paints {
      row = ((top - paint.elevation) * F64(width)).to_int() else panic("it's finite")
      expect ((1.0 - paint.percent_up / 100.0) * F64(rows)).to_int() == row
      expect paint.hex == "#{codec.hex(pixels[3 * width * row..][..3])}"
      expect card.contains(">{paint.label}<")
    }
  })
}

test "a card shows the chart's column, and leads from each paint to its height there"
    with scenarios {
  with_tool(() => {
    paints = paints_in(skies("--sun 4 --chart-at 75 --colors 3").stdout)
    pixels = pixels_of("01-sun+4")
    card = read_file("out/01-sun+4.svg") else panic("the card wasn't written")
    stops = List.filled_by(18, row => {
      color = codec.hex(pixels[3 * (40 * row + 30)..][..3])
      "<stop offset='{((F64(row) + 0.5) / 18.0).to_fixed(5)}' stop-color='#{color}'/>"
    })

    expect card.contains(">{stops.join("")}</linearGradient>")

    // The strip is 448 high, and runs from 26 degrees down to -10.
    expect card.contains(`y="100" width="140" height="448" fill="url(#sky)"`)
    entries = card.split_text(`<path d="M158 `).list()[1..]
    expect entries.size == 3
    for index, paint in paints {
      on_strip = 100.0 + 448.0 * (26.0 - paint.elevation) / 36.0
      expect entries[index].starts_with("{on_strip.to_fixed(1)}h")
      expect entries[index].contains("fill=\"{paint.hex}\"")
    }
  })
}

test "too little sky for any one chart stops the whole series" with scenarios {
  set_time_limit(120s)
  with_tool(() => {
    // The column has 12 rows above the ridge, and the second sun takes one of them.
    expect_refusal(
      "--sun 6,13 --chart-at 50 --sun-bearing 1 --colors 12",
      "with the sun at 13, the chart's column has 11 rows of sky, and --colors needs 12",
    )
    expect_refusal("--sun 5 --top -2", "has 0 rows of sky")

    // The sun's disc fills this view, and leaves the meter nothing to read.
    expect_refusal("--sun 90 --span 1 --bottom 89.9 --top 90", "has 0 rows of sky")
  })
}

test "a wrong option is named, and nothing is written" with scenarios {
  with_tool(() => {
    expect_refusal("", "--sun is needed")
    expect_refusal("--sun 5,91", "--sun has to be angles from -90 to 90")
    expect_refusal("--sun 5,,3", "--sun has to be angles")
    expect_refusal("--sun 5,nan", "--sun has to be angles")
    expect_refusal("--sun 5 --haze -1", "--haze: has to be from 0 to 100")
    expect_refusal("--sun 5 --exposure auto", "--exposure has to be shared, each, or a number")
    expect_refusal("--sun 5 --colors 0", "--colors: has to be at least 1")
    expect_refusal("--sun 5 --top 3 --bottom 4", "--bottom has to be below --top")
    expect_refusal("--sun 5 --top 0.1 --bottom 0", "a picture of 1 to 20000 rows")
  })
}

test "an option that's given twice is refused, so that neither value is silently lost"
    with scenarios {
  with_tool(() => {
    expect_refusal("--sun 5,4 --sun 3", "--sun was given twice")
    expect_refusal("--sun 5 --haze 1 --haze 9", "--haze was given twice")
  })
}

test "a number just outside its range is refused" with scenarios {
  with_tool(() => {
    for (option, below, above) in [
      ("--sun-bearing", "-180.1", "180.1"),
      ("--haze", "-0.1", "100.1"),
      ("--fog", "-0.1", "20000.1"),
      ("--distance", "0.9", "500000.1"),
      ("--eye", "0.9", "20000.1"),
      ("--chart-at", "-0.1", "100.1"),
      ("--width", "0", "20001"),
      ("--span", "0.9", "360.1"),
      ("--top", "-90.1", "90.1"),
      ("--bottom", "-90.1", "90.1"),
    ] {
      for number in [below, above] {
        outcome = run_command("ridge -o out --sun 5 {option} {number}")
        expect outcome.exit_code == 2 and outcome.stderr.contains("{option}: has to be from")
      }
    }

    expect scenarios.count_files_containing("P6") == 0
  })
}

test "a wrong or missing profile is named, and nothing is written" with scenarios {
  with_tool(() => {
    write_file("ridge", "0 0\n500 900\n400 0\n")
    expect_refusal("--sun 5", "skies: ridge: line 3: each position has to be to the right")
    expect run_command("nowhere -o out --sun 5")
      == CommandResult { exit_code: 2, stderr: "skies: nowhere: no such file or folder\n" }
  })
}

test "a folder that can't be written is reported" with scenarios {
  with_tool(() => {
    outcome = run_command("ridge -o ridge --sun 5 --width 40")
    expect outcome.exit_code == 1 and outcome.stderr.starts_with("skies: \"ridge\"")
  })
}

test "a run replaces its own files alone, and keeps those it wrote before a failure"
    with scenarios {
  with_tool(() => {
    write_file("out/01-sun+5.ppm", "an older picture")
    write_file("out/notes.txt", "more ochre")
    write_file("out/02-sun+3.ppm/in-the-way", "")
    outcome = skies("--sun 5,3,1")
    expect outcome.exit_code == 1 and outcome.stderr.contains("02-sun+3.ppm")
    expect paints_in(outcome.stdout).size == 7
    _ = pixels_of("01-sun+5")
    expect scenarios.count_files_containing("P6") == 1
    expect read_file("out/notes.txt") == "more ochre"
  })
}

expect file_stem(3, 5, -0.0) == "03-sun+0"
expect file_stem(3, 120, -2.5) == "003-sun-2.5"
