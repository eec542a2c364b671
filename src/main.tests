// These tests run the real main on a simulated machine.
import server/scenarios { CommandResult, read_file_bytes, run_command, write_file }

fn with_tool(scene: fn()) {
  ridge = "-9000 0\n-1500 1800\n0 1100\n1600 1600\n9000 0\n"
  scenarios.run(main, autostart: false, files: [("ridge", ridge)], scene)
}

// Renders pictures of 40 by 18 pixels into out/.
fn skies(arguments: Str) -> CommandResult { run_command("ridge -o out --width 40 {arguments}") }

// Returns the red, green and blue of each pixel.
fn pixels_of(name: Str) -> List<u8> {
  ppm = read_file_bytes("out/{name}.ppm") else panic("{name} wasn't written")
  pixels = ppm.strip_prefix("P6\n40 18\n255\n") else panic("{name} has the wrong header")
  expect pixels.size == 40 * 18 * 3
  copy pixels
}

fn expect_refusal(arguments: Str, message: Str) {
  outcome = skies(arguments)
  expect outcome.exit_code == 2 and outcome.stdout == ""
  expect outcome.stderr.contains(message)
  expect scenarios.read_file_bytes("out/01-sun+5.ppm") is none
}

test "writes a panorama for each angle, with sky above and land below" with scenarios {
  with_tool(() => {
    expect skies("--sun 50,-1.5 --fog 0").exit_code == 0
    day = pixels_of("01-sun+50")
    expect day[2] > day[1] > day[0]
    expect day[day.size - 1] < day[2]
    expect pixels_of("02-sun-1.5")[2] < day[2]
  })
}

// Returns the exposure that was printed for each picture.
fn exposures_of(arguments: Str) -> List<Text> {
  outcome = skies(arguments)
  expect outcome.exit_code == 0
  outcome.stdout.lines().filter_map(line => line.cut_text("exposure ").1.map(stops => "{stops}"))
}

fn average(pixels: [u8]) -> Int { pixels.sum(level => Int(level)) / pixels.size }

test "a series shares the exposure of its brightest picture, wherever that comes" with scenarios {
  with_tool(() => {
    [first, second, third] = exposures_of("--sun -4,12,2") else panic("there are three pictures")
    expect first == second == third
    dusk = pixels_of("01-sun-4")
    day = pixels_of("02-sun+12")
    expect 3 * average(dusk) < average(day)

    // The pictures were really made with the exposure that was printed.
    expect exposures_of("--sun -4 --exposure {first}") == [first]
    expect pixels_of("01-sun-4") == dusk
    expect exposures_of("--sun 12") == [first]
    expect pixels_of("01-sun+12") == day
  })
}

test "when asked, each picture is exposed by itself, but night stays black" with scenarios {
  with_tool(() => {
    expect Set.of(exposures_of("--sun 12,-4,-90 --exposure each")).size == 3
    expect 130 < average(pixels_of("01-sun+12")) < 190
    expect 130 < average(pixels_of("02-sun-4")) < 190
    expect average(pixels_of("03-sun-90")) == 0
  })
}

test "a wrong option is named, and nothing is written" with scenarios {
  with_tool(() => {
    expect_refusal("", "--sun is needed")
    expect_refusal("--sun 5,91", "--sun has to be angles from -90 to 90")
    expect_refusal("--sun 5,,3", "--sun has to be angles")
    expect_refusal("--sun 5,nan", "--sun has to be angles")
    expect_refusal("--sun 5 --haze -1", "--haze: has to be from 0 to 100")
    expect_refusal("--sun 5 --exposure auto", "--exposure has to be shared, each, or a number")
    expect_refusal("--sun 5 --top 3 --bottom 4", "--bottom has to be below --top")
    expect_refusal("--sun 5 --top 0.1 --bottom 0", "a picture of 1 to 20000 rows")
  })
}

test "a wrong or missing profile is named, and nothing is written" with scenarios {
  with_tool(() => {
    write_file("ridge", "0 0\n500 900\n400 0\n")
    expect_refusal("--sun 5", "skies: ridge: line 3: each position has to be to the right")
    expect run_command("nowhere -o out --sun 5")
      == CommandResult { exit_code: 2, stderr: "skies: nowhere: no such file or folder\n" }
  })
}

test "a folder that can't be written is reported" with scenarios {
  with_tool(() => {
    outcome = run_command("ridge -o ridge --sun 5 --width 40")
    expect outcome.exit_code == 1 and outcome.stderr.starts_with("skies: \"ridge\"")
  })
}

expect file_stem(3, 5, -0.0) == "03-sun+0"
expect file_stem(3, 120, -2.5) == "003-sun-2.5"
