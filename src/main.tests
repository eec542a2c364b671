// These tests run the real main on a simulated machine.
import codec
import vectors { vec3 }
import server/scenarios { CommandResult, read_file, read_file_bytes, run_command, write_file }
import ./absorption { Absorption }
import ./air { Haze }
import ./film { Exposure }
import ./model { Valley }
import ./planet { Direction }
import ./skylight { Skylight }
import ./spectrum { Rgb }

const crest = "-9000 0\n-1500 1800\n0 1100\n1600 1600\n9000 0\n"

// Runs the steps on a machine that has the command, and this profile in the file `ridge`.
fn with_ridge(points: Str, steps: fn()) {
  scenarios.run(main, autostart: false, files: [("ridge", points)], steps)
}

fn with_tool(steps: fn()) { with_ridge(crest, steps) }

// Renders pictures of 40 by 18 pixels into out/.
fn skies(arguments: Str) -> CommandResult { run_command("ridge -o out --width 40 {arguments}") }

// Returns the red, green and blue of each pixel.
fn pixels_of(name: Str) -> List<u8> {
  ppm = read_file_bytes("out/{name}.ppm") else panic("{name} wasn't written")
  pixels = ppm.strip_prefix("P6\n40 18\n255\n") else panic("{name} has the wrong header")
  expect pixels.size == 40 * 18 * 3
  copy pixels
}

fn disk_changes() -> Int { scenarios.main_host().edit_disk(disk => disk.changes_tried) }

// A refused run exits with 2, says why, prints no chart and doesn't touch the disk. Returns all
// that it said.
fn refusal_of(command: Str) -> Text {
  changes_before = disk_changes()
  outcome = run_command(command)
  expect outcome.exit_code == 2 and outcome.stdout == ""
  expect disk_changes() == changes_before
  outcome.stderr
}

fn expect_refusal(arguments: Str, message: Str) {
  expect refusal_of("ridge -o out {arguments}").contains(message)
}

test "the count of changes to the disk, which refusals are judged by, sees a run that writes"
    with scenarios {
  with_tool(() => {
    changes_before = disk_changes()
    expect skies("--sun 5").exit_code == 0 and disk_changes() > changes_before
  })
}

test "writes a panorama for each angle, with sky above and land below" with scenarios {
  with_tool(() => {
    expect skies("--sun 50,-1.5 --fog 0").exit_code == 0
    expect scenarios.count_files_containing("P6") == 2
    day = pixels_of("01-sun+50")
    expect day[2] > day[1] > day[0]
    expect day[day.size - 1] < day[2]
    expect pixels_of("02-sun-1.5")[2] < day[2]
  })
}

fn valley_of(haze: Haze, fog_height: F64, distance: F64, eye_height: F64) -> Valley {
  Valley {
    profile: profile.parse(crest) catch _ { panic("the profile is valid") },
    distance,
    eye_height,
    fog_height,
    haze,
    skylight: Skylight.new(haze, Absorption.new(haze)),
  }
}

// What a picture of 40 by 18 pixels should show, by the slow model.
type Expected { valley: Valley, sun: Direction, exposure: Exposure, span: F64, top: F64 }

// The red, green and blue from 0 to 255, at a place that's given in pixels from the top left.
fn Expected.levels_at(self, x: F64, y: F64) -> Rgb {
  look = planet.direction(@top - @span * y / 40.0, @span * (x / 40.0 - 0.5))
  @exposure.develop(@valley.light_from(look, @sun).to_rgb()) * 255.0
}

fn Expected.average_over(self, column: Int, row: Int) -> Rgb {
  var total = Rgb.zero()
  for down in [0.125, 0.375, 0.625, 0.875] {
    for across in [0.125, 0.375, 0.625, 0.875] {
      total += @levels_at(F64(column) + across, F64(row) + down)
    }
  }

  total / 16.0
}

// Looks at every third column. The dither and the model's 2% can each move a color by a level.
fn Expected.expect_in(self, name: Str) {
  pixels = pixels_of(name)
  var on_outlines = 0
  for row in 0..18 {
    for column in 0..40 by 3 {
      pixel = pixels[3 * (40 * row + column)..]
      found = vec3(F64(pixel[0]), F64(pixel[1]), F64(pixel[2]))
      if (found - @levels_at(F64(column) + 0.5, F64(row) + 0.5)).max_abs_component() > 2.0 {
        expect (found - @average_over(column, row)).max_abs_component() <= 2.0
        on_outlines += 1
      }
    }
  }

  // The skyline and the ridge's foot each cross a column once, and are drawn smooth.
  expect 0 < on_outlines <= 2 * 14
}

test "every option reaches the picture" with scenarios {
  set_time_limit(120s)
  with_tool(() => {
    outcome = skies(
      "--sun 12,-3 --sun-bearing -17 --haze 5 --fog 250 --distance 6000 --eye 450 "
        + "--span 60 --top 20 --bottom -7 --exposure 4.5 --colors 2"
    )
    expect outcome.exit_code == 0

    valley = valley_of(5.0, 250.0, 6_000.0, 450.0)
    for (name, sun_angle) in [("01-sun+12", 12.0), ("02-sun-3", -3.0)] {
      sun = planet.direction(sun_angle, -17.0)
      Expected { valley, sun, exposure: Exposure { tenths: 45 }, span: 60.0, top: 20.0 }.expect_in(
        name
      )
    }
  })
}

test "an option that's left out has the default that the README gives" with scenarios {
  set_time_limit(120s)
  with_tool(() => {
    outcome = skies("--sun 0.5")
    stops = outcome.stdout.lines()[0].cut_text("exposure ").1?.to_float() else panic("no exposure")
    Expected {
      valley: valley_of(1.5, 650.0, 10_000.0, 900.0),
      sun: planet.direction(0.5, 0.0),
      exposure: Exposure.of_stops(stops) else panic("it's in range"),
      span: 80.0,
      top: 26.0,
    }.expect_in("01-sun+0.5")

    expect skies("--sun 0.5 --colors 7 --chart-at 20") == outcome
  })
}

// Returns the exposure that was printed for each picture.
fn exposures_of(arguments: Str) -> List<Text> {
  outcome = skies(arguments)
  expect outcome.exit_code == 0
  outcome.stdout.lines().filter_map(line => line.cut_text("exposure ").1.map(stops => "{stops}"))
}

fn average(pixels: [u8]) -> Int { pixels.sum(level => Int(level)) / pixels.size }

test "a series shares the exposure of its brightest picture, wherever that comes" with scenarios {
  set_time_limit(120s)
  with_tool(() => {
    [first, second, third] = exposures_of("--sun -4,12,2") else panic("there are three pictures")
    expect first == second == third
    dusk = pixels_of("01-sun-4")
    day = pixels_of("02-sun+12")
    expect 3 * average(dusk) < average(day)

    // The pictures were really made with the exposure that was printed.
    expect exposures_of("--sun -4 --exposure {first}") == [first]
    expect pixels_of("01-sun-4") == dusk
    expect exposures_of("--sun 12") == [first]
    expect pixels_of("01-sun+12") == day
  })
}

test "when asked, each picture is exposed by itself, but night stays black" with scenarios {
  with_tool(() => {
    expect Set.of(exposures_of("--sun 12,-4,-90 --exposure each")).size == 3
    expect 130 < average(pixels_of("01-sun+12")) < 190
    expect 130 < average(pixels_of("02-sun-4")) < 190
    expect average(pixels_of("03-sun-90")) == 0
  })
}

// A line of a printed chart.
type Paint { hex: Text, elevation: F64, percent_up: F64, label: Text }

fn paints_in(chart: Str) -> List<Paint> {
  chart.lines().filter(line => line.starts_with("  #")).map(line => {
    [hex, degrees, percent] = line.words().list() else panic("a line has three columns")
    Paint {
      hex,
      elevation: degrees.trim_suffix("°").to_float() else panic("not an angle"),
      percent_up: percent.trim_suffix("%").to_float() else panic("not a percentage"),
      label: "{degrees}, {percent} up",
    }
  })
}

test "the sky isn't burned out to white when the ridge or the sun fills most of the picture"
    with scenarios {
  view = each(
    "--sun 6 --eye 2 --fog 0 --distance 3000 --chart-at 51",
    "--sun 90 --span 1 --top 90 --bottom 89.7",
  )
  with_tool(() => {
    [paint] = paints_in(skies("{view} --colors 1").stdout) else panic("there's one color")
    levels = codec.from_hex(paint.hex[1..]) else panic("a color is in hex")
    expect average(levels) < 230
  })
}

test "each chart has the colors asked for, from its own picture's sky" with scenarios {
  set_time_limit(120s)
  count = each(1, 4, 10)
  with_tool(() => {
    charts = skies("--sun 13,-3,-90 --chart-at 50 --sun-bearing 1 --colors {count}").stdout
      .split_text("\n\n")
      .list()
    for index, name in ["01-sun+13", "02-sun-3", "03-sun-90"] {
      paints = paints_in(charts[index])
      expect charts[index].starts_with(name)
      expect paints.size == count
        and Set.of(paints.map(paint => paint.elevation.bits())).size == count

      pixels = pixels_of(name)
      card = read_file("out/{name}.svg") else panic("the card wasn't written")
      expect card.count("<rect x=\"252\"") == count
      for paint in paints {
        // Each row is 2 degrees, down from 26. In this column, the ridge is in the row from 0 to 2.
        row = ((26.0 - paint.elevation) / 2.0).to_int() else panic("it's finite")
        expect paint.hex == "#{codec.hex(pixels[3 * (40 * row + 20)..][..3])}"
        expect paint.percent_up.is_near((paint.elevation + 10.0) / 36.0 * 100.0, 0.051)
        expect card.contains("fill=\"{paint.hex}\"/>") and card.contains(">{paint.hex}</text>")
        expect card.contains(">{paint.elevation.to_fixed(2)}°, {paint.percent_up.to_fixed(1)}% up<")
        expect paint.elevation > 2.0
        expect index != 0 or paint.elevation != 13.0  // That's the sun's disc.
      }
    }
  })
}

test "in a tall or a narrow picture too, each color is at the heights that are printed for it"
    with scenarios {
  set_time_limit(120s)
  (width, top, bottom, rows, count) = each((400, 0.01, -0.01, 8, 8), (7, 90.0, -90.0, 1_260, 100))
  with_tool(() => {
    view = "--span 1 --width {width} --top {top} --bottom {bottom} --chart-at 0"
    paints = paints_in(
      run_command("ridge -o out --sun 3 --distance 400000 {view} --colors {count}").stdout
    )
    ppm = read_file_bytes("out/01-sun+3.ppm") else panic("the picture wasn't written")
    pixels = ppm.last_items(3 * width * rows)
    card = read_file("out/01-sun+3.svg") else panic("the card wasn't written")
    expect paints.size == count
    for paint in paints {
      row = ((top - paint.elevation) * F64(width)).to_int() else panic("it's finite")
      expect ((1.0 - paint.percent_up / 100.0) * F64(rows)).to_int() == row
      expect paint.hex == "#{codec.hex(pixels[3 * width * row..][..3])}"
      expect card.contains(">{paint.label}<")
    }
  })
}

test "a card shows the chart's column, and leads from each paint to its height there"
    with scenarios {
  with_tool(() => {
    paints = paints_in(skies("--sun 4 --chart-at 75 --colors 3").stdout)
    pixels = pixels_of("01-sun+4")
    card = read_file("out/01-sun+4.svg") else panic("the card wasn't written")
    stops = List.filled_by(18, row => {
      color = codec.hex(pixels[3 * (40 * row + 30)..][..3])
      "<stop offset='{((F64(row) + 0.5) / 18.0).to_fixed(5)}' stop-color='#{color}'/>"
    })

    expect card.contains(">{stops.join("")}</linearGradient>")

    // The strip is 448 high, and runs from 26 degrees down to -10.
    expect card.contains(`y="100" width="140" height="448" fill="url(#sky)"`)
    entries = card.split_text(`<path d="M158 `).list()[1..]
    expect entries.size == 3
    for index, paint in paints {
      on_strip = 100.0 + 448.0 * (26.0 - paint.elevation) / 36.0
      expect entries[index].starts_with("{on_strip.to_fixed(1)}h")
      expect entries[index].contains("fill=\"{paint.hex}\"")
    }
  })
}

test "too little sky for any one chart stops the whole series" with scenarios {
  set_time_limit(120s)
  with_tool(() => {
    // The column has 12 rows above the ridge, and the second sun takes one of them.
    expect_refusal(
      "--width 40 --sun 6,13 --chart-at 50 --sun-bearing 1 --colors 12",
      "with the sun at 13, the chart's column has 11 rows of sky, and --colors needs 12",
    )
    expect_refusal("--width 40 --sun 5 --top -2", "has 0 rows of sky")

    // The sun's disc fills this view, and leaves the meter nothing to read.
    expect_refusal("--width 40 --sun 90 --span 1 --bottom 89.9 --top 90", "has 0 rows of sky")
  })
}

test "a wrong option is named, and nothing is written" with scenarios {
  with_tool(() => {
    expect_refusal("", "--sun is needed")
    expect_refusal("--sun 5,91", "--sun has to be angles from -90 to 90")
    expect_refusal("--sun 5,,3", "--sun has to be angles")
    expect_refusal("--sun 5,nan", "--sun has to be angles")
    expect_refusal("--sun 5 --haze -1", "--haze: has to be from 0 to 100")
    expect_refusal("--sun 5 --exposure auto", "--exposure has to be shared, each, or a number")
    expect_refusal("--sun 5 --colors 0", "--colors: has to be at least 1")
    expect_refusal("--sun 5 --top 3 --bottom 4", "--bottom has to be below --top")
    expect_refusal("--width 40 --sun 5 --top 0.1 --bottom 0", "a picture of 1 to 20000 rows")
  })
}

test "an option that's given twice is refused, so that neither value is silently lost"
    with scenarios {
  with_tool(() => {
    expect_refusal("--sun 5,4 --sun 3", "--sun was given twice")
    expect_refusal("--sun 5 --haze 1 --haze 9", "--haze was given twice")
  })
}

test "a number just outside its range is refused" with scenarios {
  with_tool(() => {
    for (option, below, above) in [
      ("--sun-bearing", "-180.1", "180.1"),
      ("--haze", "-0.1", "100.1"),
      ("--fog", "-0.1", "20000.1"),
      ("--distance", "0.9", "500000.1"),
      ("--eye", "0.9", "20000.1"),
      ("--chart-at", "-0.1", "100.1"),
      ("--width", "0", "20001"),
      ("--span", "0.9", "360.1"),
      ("--top", "-90.1", "90.1"),
      ("--bottom", "-90.1", "90.1"),
    ] {
      for number in [below, above] {
        expect_refusal("--sun 5 {option} {number}", "{option}: has to be from")
      }
    }
  })
}

test "a wrong or missing profile is named, and nothing is written" with scenarios {
  with_tool(() => {
    write_file("ridge", "0 0\n500 900\n400 0\n")
    expect_refusal("--sun 5", "skies: ridge: line 3: each position has to be to the right")
    expect refusal_of("nowhere -o out --sun 5") == "skies: nowhere: no such file or folder\n"
  })
}

test "a folder that can't be written is reported" with scenarios {
  with_tool(() => {
    outcome = run_command("ridge -o ridge --sun 5 --width 40")
    expect outcome.exit_code == 1 and outcome.stderr.starts_with("skies: \"ridge\"")
  })
}

test "a run replaces its own files alone, and keeps those it wrote before a failure"
    with scenarios {
  with_tool(() => {
    write_file("out/01-sun+5.ppm", "an older picture")
    write_file("out/notes.txt", "more ochre")
    write_file("out/02-sun+3.ppm/in-the-way", "")
    outcome = skies("--sun 5,3,1")
    expect outcome.exit_code == 1 and outcome.stderr.contains("02-sun+3.ppm")
    expect paints_in(outcome.stdout).size == 7
    _ = pixels_of("01-sun+5")
    expect scenarios.count_files_containing("P6") == 1
    expect read_file("out/notes.txt") == "more ochre"
  })
}

const plan_ridge = "-9000 0\n-5000 1150\n-1500 1800\n200 1150\n1700 1650\n9000 0\n"

const printouts = embed "printed/"

// Each file in printed/ has the whole standard output of one run.
fn printed(file: Str) -> Text {
  (_, bytes) = printouts.first_where(((name, _)) => name == file) else panic("there's no {file}")
  bytes.utf8_lossy()
}

fn expect_printed(arguments: Str, file: Str, points: Str = plan_ridge) {
  with_ridge(points, () => {
    expect run_command("ridge -o out {arguments}") == CommandResult { stdout: printed(file) }
  })
}

test "a plan follows its chart, and lists every paint, each square and the skyline" with scenarios {
  set_time_limit(120s)
  expect_printed("--sun 2 --colors 3 --width 160 --cloth 8 --grid 1", "plan.txt")
}

test "each picture has its own paints, and the last column and the top row are cut short"
    with scenarios {
  set_time_limit(120s)
  expect_printed(
    "--sun 6,-1 --colors 2 --width 150 --cloth 10.5 --grid 2 --match 30",
    "plan-cut-short.txt",
  )
}

test "the loosest match adds no sky paint, and one for the land" with scenarios {
  set_time_limit(120s)
  expect_printed(
    "--sun 4 --colors 6 --width 120 --cloth 12 --grid 4 --match 255",
    "plan-loosest-match.txt",
  )
}

test "a square that the sun's disc fills has no paint, and a picture without land has no skyline"
    with scenarios {
  set_time_limit(120s)
  expect_printed(
    "--sun 20 --colors 1 --width 60 --span 1 --top 20.5 --bottom 19.5 --chart-at 0 "
      + "--cloth 3 --match 40",
    "plan-sun-filled.txt",
  )
}

test "at night, black sky and black land still have paints of their own" with scenarios {
  set_time_limit(120s)
  expect_printed(
    "--sun -40 --colors 2 --width 100 --top 3 --bottom -9 --chart-at 0 --exposure 0 "
      + "--cloth 4 --grid 0.8",
    "plan-at-night.txt",
  )
}

test "a mistake in a plan's options is named, and nothing is written" with scenarios {
  with_tool(() => {
    for (arguments, message) in [
      ("--width 160 --grid 1", "--grid needs --cloth"),
      ("--grid 0.5", "--grid needs --cloth"),
      ("--match 12", "--match needs --cloth"),
      ("--width 100 --cloth 12 --grid 0.23", "--grid has to be at least two pixels"),
      ("--width 100 --cloth 25.01", "--grid has to be at least two pixels"),
      ("--cloth 20.01 --grid 0.1", "--grid has to give at most 200 squares"),
      ("--span 10 --cloth 10 --grid 0.1", "--grid has to give at most 200 squares"),
      ("--width 160 --cloth 8.005", "--cloth"),
      ("--cloth 8 --grid 0.505", "--grid"),
      ("--cloth nan", "--cloth"),
      ("--cloth 0.99", "--cloth: has to be from 1 to 100"),
      ("--cloth 100.01", "--cloth: has to be from 1 to 100"),
      ("--cloth 8 --grid 0.09", "--grid: has to be from 0.1 to 100"),
      ("--cloth 8 --grid 100.01", "--grid: has to be from 0.1 to 100"),
      ("--cloth 8 --match -1", "--match: has to be from 0 to 255"),
      ("--cloth 8 --match 256", "--match: has to be from 0 to 255"),
      ("--cloth 8 --match 1.5", "--match"),
      ("--cloth 8 --cloth 9", "--cloth was given twice"),
    ] {
      expect_refusal("--sun 2 {arguments}", message)
    }
  })
}

test "asking for plans changes no picture, card, chart or exposure" with scenarios {
  set_time_limit(120s)
  with_tool(() => {
    plain = skies("--sun 6,-2").stdout
    planned = run_command("ridge -o planned --width 40 --sun 6,-2 --cloth 8.000").stdout
    sections = planned.split_text("\n\n").list()
    expect sections.size == 5
    expect sections.filter(section => not section.starts_with("Cloth")).join("\n\n") == plain
    expect read_file("out/01-sun+6-plan.svg") is none
    for file in ["01-sun+6.ppm", "01-sun+6.svg", "02-sun-2.ppm", "02-sun-2.svg"] {
      expect read_file_bytes("out/{file}") is some(bytes)
        and read_file_bytes("planned/{file}") == bytes
    }
  })
}

test "each plan is saved as a sheet, with its own chart's title and the paints that were printed"
    with scenarios {
  set_time_limit(120s)
  with_tool(() => {
    sections = skies("--sun 6,-2 --cloth 8").stdout.split_text("\n\n").map(section => "{section}")
    for index, name in ["01-sun+6", "02-sun-2"] {
      svg = read_file("out/{name}-plan.svg") else panic("the sheet wasn't written")
      expect svg.contains(">{sections[2 * index].lines()[0].trim_prefix("{name}: ")}</text>")
      rows = sections[2 * index + 1].lines().filter(line => line.contains("#"))
      expect svg.count(" m²<") == rows.size
      for row in rows {
        [number, hex, kind, _, _, area] = row.words().list() else panic("a paint has six columns")
        entry = svg.cut_text("bold\">{number}</text>\n").1 else panic("it's not in the key")
        expect entry.lines()[0].contains("fill=\"{hex}\"")
        expect entry.lines()[1].ends_with(">{hex} {kind} {area} m²</text>")
      }
    }
  })
}

test "with --heights, every chart of a series is read in the same rows" with scenarios {
  set_time_limit(120s)
  expect_printed("--sun 9,2,-4 --width 160 --heights 24.3,15.2,8.1,3.4", "heights-series.txt")
}

test "heights come in any order, one on a line takes the upper row, and the top edge is inside"
    with scenarios {
  set_time_limit(120s)
  expect_printed(
    "--sun 2 --width 400 --heights 5,26,2.4,20,25.4,10.2,3.2,18.4",
    "heights-any-order.txt",
  )
}

test "a height may be on the bottom edge, in a picture with too few rows for the default chart"
    with scenarios {
  set_time_limit(120s)
  expect_printed(
    "--sun -2 --width 160 --top 12 --bottom 10 --heights 10",
    "heights-bottom-edge.txt",
  )
}

test "a height equal to --bottom is read in the last row, where that ends above it" with scenarios {
  set_time_limit(120s)
  expect_printed("--sun 2 --width 500 --bottom 5 --heights 24,5", "heights-at-bottom.txt")
}

test "a height between --bottom and the last row is read there in each picture, and starts its plan"
    with scenarios {
  set_time_limit(120s)
  expect_printed(
    "--sun 9,-1 --width 100 --bottom 5 --heights 5.1,15 --cloth 10 --grid 2 --match 30",
    "heights-under-last-row.txt",
  )
}

test "a height below --bottom is accepted, where the last row reaches it" with scenarios {
  set_time_limit(120s)
  expect_printed("--sun 2 --width 100 --bottom 4.7 --heights 4.5", "heights-below-bottom.txt")
}

test "a height under the last row still needs that row to itself, and sky there" with scenarios {
  set_time_limit(120s)
  with_ridge(plan_ridge, () => {
    expect_refusal(
      "--sun 2 --width 500 --bottom 5 --heights 5,5.15",
      "--heights has 5 and 5.15 in one row",
    )
    expect_refusal(
      "--width 40 --sun 2 --bottom -10.5 --heights -10.5",
      "-10.5, where the chart's column shows land",
    )
  })
}

test "a height may be below the horizon, and is read in the column of --chart-at" with scenarios {
  set_time_limit(120s)
  expect_printed(
    "--sun 4,-1 --width 400 --chart-at 0 --fog 0 --exposure each --heights -0.1,6.5",
    "heights-below-horizon.txt",
  )
}

test "a plan starts from the colors at the chosen heights" with scenarios {
  set_time_limit(120s)
  expect_printed(
    "--sun 2 --width 160 --heights 4.2,22.2,12.2 --cloth 8 --grid 2 --match 30",
    "heights-with-plan.txt",
  )
}

test "a mistake in --heights is named, and nothing is written" with scenarios {
  set_time_limit(120s)
  with_tool(() => {
    for (heights, message) in [
      ("20,26.1", "--heights has 26.1, which is outside the picture"),
      ("-91,20", "--heights has -91, which is outside the picture"),
      ("20.1,12,20.4", "--heights has 20.1 and 20.4 in one row"),
      (
        "24,21,18,15,12,9,6 --colors 7",
        "--heights sets the number of colors, so leave out --colors",
      ),
      ("20,,12", "--heights has to be degrees"),
      ("20,nan", "--heights has to be degrees"),
      ("20 --heights 12", "--heights was given twice"),
    ] {
      expect_refusal("--sun 2 --width 160 --heights {heights}", message)
    }
  })
}

test "a height that isn't wholly sky in any one picture stops the whole series" with scenarios {
  set_time_limit(120s)
  with_tool(() => {
    // These are on the second sun's disc, the skyline, the ridge and the ground.
    for (height, sun) in [(12.5, 13), (1.9, 6), (-1.0, 6), (-9.0, 6)] {
      expect_refusal(
        "--width 40 --sun 6,13 --chart-at 50 --sun-bearing 1 --heights 20,{height}",
        "--heights has {height}, where the chart's column shows land or the sun's disc with the sun at {sun}.",
      )
    }
  })
}

test "choosing heights changes no picture or exposure" with scenarios {
  set_time_limit(120s)
  exposure = each("shared", "each")
  with_tool(() => {
    exposures = exposures_of("--sun 6,-2 --exposure {exposure}")
    pictures = [pixels_of("01-sun+6"), pixels_of("02-sun-2")]
    expect exposures_of("--sun 6,-2 --exposure {exposure} --heights 3,25") == exposures
    expect [pixels_of("01-sun+6"), pixels_of("02-sun-2")] == pictures
  })
}

test "the heights that a chart printed give the same chart, card, plan and sheet again"
    with scenarios {
  set_time_limit(120s)
  with_tool(() => {
    picked = skies("--sun 4 --cloth 8")
    heights = paints_in(picked.stdout).reversed().map(paint => "{paint.elevation}").join(",")
    expect run_command("ridge -o again --width 40 --sun 4 --cloth 8 --heights {heights}") == picked
    for file in ["01-sun+4.svg", "01-sun+4-plan.svg"] {
      expect read_file("out/{file}") is some(svg) and read_file("again/{file}") == svg
    }
  })
}

const low_ridge = "-6000 0\n-2000 700\n0 400\n2000 650\n6000 0\n"

test "a picture that's saved without a plan loses its old sheet, but not in a refused run"
    with scenarios {
  set_time_limit(120s)
  with_ridge(low_ridge, () => {
    evening = "--sun 6 --fog 200"
    planned = run_command(
      "ridge -o out {evening} --width 160 --heights 20.2,4.2 --cloth 8 --grid 2 --match 30"
    )
    expect planned.exit_code == 0 and planned.stderr == ""
    expect planned.stdout == printed("low-ridge-planned.txt")

    old_sheet = read_file("out/01-sun+6-plan.svg") else panic("the sheet wasn't written")
    expect_refusal("{evening} --width 500 --bottom 5 --heights 24,4.99", "4.99")
    expect read_file("out/01-sun+6-plan.svg") == old_sheet

    hazy = run_command("ridge -o out {evening} --haze 20 --width 160 --heights 20.2,4.2")
    expect scenarios.count_files_containing("Cloth 8.00") == 0
    expect hazy.exit_code == 0
    expect hazy.stderr == "skies: removed an earlier run's sheet, out/01-sun+6-plan.svg\n"
    expect hazy.stdout == printed("low-ridge-hazy.txt")
  })
}

test "only the sheets of the pictures that were saved are removed, and each is named"
    with scenarios {
  set_time_limit(120s)
  with_tool(() => {
    removed = ["01-sun+5-plan.svg", "03-sun-1.5-plan.svg"]
    kept = ["02-sun+5-plan.svg", "01-sun+5-plan.svg.bak", "04-sun-4-plan.svg", "05-sun-6-plan.svg"]
    for file in removed[..] + kept[..] { write_file("out/{file}", "old") }
    write_file("out/04-sun-4.ppm/in-the-way", "")
    outcome = skies("--sun 5,3,-1.5,-4,-6")
    [first, second, failure] = outcome.stderr.lines() else panic("there are three lines")
    expect first.ends_with(removed[0]) and second.ends_with(removed[1])
    expect outcome.exit_code == 1 and failure.contains("04-sun-4.ppm")
    expect removed.all(file => read_file("out/{file}") is none)
    expect kept.all(file => read_file("out/{file}") == "old")
  })
}

test "an old sheet goes even if the card after its picture can't be saved" with scenarios {
  with_tool(() => {
    write_file("out/01-sun+5-plan.svg", "old")
    write_file("out/01-sun+5.svg/in-the-way", "")
    expect skies("--sun 5").exit_code == 1
    expect read_file("out/01-sun+5-plan.svg") is none
  })
}

test "a sheet that can't be removed stops the run" with scenarios {
  set_time_limit(120s)
  file = each("out/01-sun+5-plan.svg", "out/01-sun+5-plan.svg/in-a-folder")
  with_tool(() => {
    write_file(file, "old")
    scenarios.main_host().edit_disk(disk => disk.denied.push(file))
    outcome = skies("--sun 5,3")
    expect outcome.exit_code == 1 and outcome.stderr.contains("01-sun+5-plan.svg")
    expect not outcome.stderr.contains("removed") and read_file(file) == "old"
  })
}

expect file_stem(3, 5, -0.0) == "03-sun+0"
expect file_stem(3, 120, -2.5) == "003-sun-2.5"
