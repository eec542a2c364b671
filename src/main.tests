// Helpers that run the real main on a simulated machine. The tests of the whole command are in
// main_*.tests, with a file for each subject.
import server/scenarios { CommandResult, read_file_bytes, run_command }

pub const usual_ridge = "-9000 0\n-1500 1800\n0 1100\n1600 1600\n9000 0\n"
pub const plan_ridge = "-9000 0\n-5000 1150\n-1500 1800\n200 1150\n1700 1650\n9000 0\n"

// Runs the steps on a machine that has the command, and this profile in the file `ridge`.
pub fn with_ridge(points: Str, steps: fn()) {
  scenarios.run(main, autostart: false, files: [("ridge", points)], steps)
}

pub fn with_tool(steps: fn()) { with_ridge(usual_ridge, steps) }

// Renders pictures of 40 by 18 pixels into out/.
pub fn skies(arguments: Str) -> CommandResult { run_command("ridge -o out --width 40 {arguments}") }

// Returns the red, green and blue of each pixel.
pub fn pixels_of(name: Str) -> List<u8> {
  ppm = read_file_bytes("out/{name}.ppm") else panic("{name} wasn't written")
  pixels = ppm.strip_prefix("P6\n40 18\n255\n") else panic("{name} has the wrong header")
  expect pixels.size == 40 * 18 * 3
  copy pixels
}

// Returns the exposure that was printed for each picture.
pub fn exposures_of(arguments: Str) -> List<Text> {
  outcome = skies(arguments)
  expect outcome.exit_code == 0
  outcome.stdout.lines().filter_map(line => line.cut_text("exposure ").1.map(stops => "{stops}"))
}

// A line of a printed chart.
pub data PrintedSwatch { hex: Text, elevation: F64, percent_up: F64, label: Text }

pub fn swatches_in(chart: Str) -> List<PrintedSwatch> {
  chart.lines().filter(line => line.starts_with("  #")).map(line => {
    [hex, degrees, percent] = line.words().list() else panic("a line has three columns")
    PrintedSwatch {
      hex,
      elevation: degrees.trim_suffix("°").to_float() else panic("not an angle"),
      percent_up: percent.trim_suffix("%").to_float() else panic("not a percentage"),
      label: "{degrees}, {percent} up",
    }
  })
}

const printouts = embed "printed/"

// Each file in printed/ has the whole standard output of one run.
pub fn printed(file: Str) -> Text {
  (_, bytes) = printouts.first_where(((name, _)) => name == file) else panic("there's no {file}")
  bytes.utf8_lossy()
}

pub fn expect_printed(arguments: Str, file: Str, points: Str = plan_ridge) {
  with_ridge(points, () => {
    expect run_command("ridge -o out {arguments}") == CommandResult { stdout: printed(file) }
  })
}

fn disk_changes() -> Int { scenarios.main_host().edit_disk(disk => disk.changes_tried) }

// A refused run exits with 2, says why, prints no chart and doesn't touch the disk. Returns all
// that it said.
pub fn refusal_of(command: Str) -> Text {
  changes_before = disk_changes()
  outcome = run_command(command)
  expect outcome.exit_code == 2 and outcome.stdout == ""
  expect disk_changes() == changes_before
  outcome.stderr
}

pub fn expect_refusal(arguments: Str, message: Str) {
  expect refusal_of("ridge -o out {arguments}").contains(message)
}

test "the count of changes to the disk, which refusals are judged by, sees a run that writes"
    with scenarios {
  with_tool(() => {
    changes_before = disk_changes()
    expect skies("--sun 5").exit_code == 0 and disk_changes() > changes_before
  })
}

expect file_stem(3, 5, -0.0) == "03-sun+0"
expect file_stem(3, 120, -2.5) == "003-sun-2.5"
