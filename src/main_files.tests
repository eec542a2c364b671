// Tests of which files the command replaces and removes, and of what a failure leaves.
import server/scenarios { read_file, run_command, write_file }
import ./main {
  expect_refusal, pixels_of, plan_ridge, printed, skies, swatches_in, with_ridge, with_tool,
}

test "a folder that can't be written is reported" with scenarios {
  with_tool(() => {
    outcome = run_command("ridge -o ridge --sun 5 --width 40")
    expect outcome.exit_code == 1 and outcome.stderr.starts_with("skies: \"ridge\"")
  })
}

test "a run replaces its own files alone, and keeps those it wrote before a failure"
    with scenarios {
  with_tool(() => {
    write_file("out/01-sun+5.ppm", "an older picture")
    write_file("out/notes.txt", "more ochre")
    write_file("out/02-sun+3.ppm/in-the-way", "")
    outcome = skies("--sun 5,3,1")
    expect outcome.exit_code == 1 and outcome.stderr.contains("02-sun+3.ppm")
    expect swatches_in(outcome.stdout).size == 7
    _ = pixels_of("01-sun+5")
    expect scenarios.count_files_containing("P6") == 1
    expect read_file("out/notes.txt") == "more ochre"
  })
}

const low_ridge = "-6000 0\n-2000 700\n0 400\n2000 650\n6000 0\n"

test "a picture that's saved without a plan loses its old sheet, but not in a refused run"
    with scenarios {
  set_time_limit(120s)
  with_ridge(low_ridge, () => {
    evening = "--sun 6 --fog 200"
    planned = run_command(
      "ridge -o out {evening} --width 160 --heights 20.2,4.2 --cloth 8 --grid 2 --match 30"
    )
    expect planned.exit_code == 0 and planned.stderr == ""
    expect planned.stdout == printed("low-ridge-planned.txt")

    old_sheet = read_file("out/01-sun+6-plan.svg") else panic("the sheet wasn't written")
    expect_refusal("{evening} --width 500 --bottom 5 --heights 24,4.99", "4.99")
    expect read_file("out/01-sun+6-plan.svg") == old_sheet

    hazy = run_command("ridge -o out {evening} --haze 20 --width 160 --heights 20.2,4.2")
    expect scenarios.count_files_containing("Cloth 8.00") == 0
    expect hazy.exit_code == 0
    expect hazy.stderr == "skies: removed an earlier run's sheet, out/01-sun+6-plan.svg\n"
    expect hazy.stdout == printed("low-ridge-hazy.txt")
  })
}

test "only the sheets of the pictures that were saved are removed, and each is named"
    with scenarios {
  set_time_limit(120s)
  with_tool(() => {
    removed = ["01-sun+5-plan.svg", "03-sun-1.5-plan.svg"]
    kept = ["02-sun+5-plan.svg", "01-sun+5-plan.svg.bak", "04-sun-4-plan.svg", "05-sun-6-plan.svg"]
    for file in removed[..] + kept[..] { write_file("out/{file}", "old") }
    write_file("out/04-sun-4.ppm/in-the-way", "")
    outcome = skies("--sun 5,3,-1.5,-4,-6")
    [first, second, failure] = outcome.stderr.lines() else panic("there are three lines")
    expect first.ends_with(removed[0]) and second.ends_with(removed[1])
    expect outcome.exit_code == 1 and failure.contains("04-sun-4.ppm")
    expect removed.all(file => read_file("out/{file}") is none)
    expect kept.all(file => read_file("out/{file}") == "old")
  })
}

test "an old sheet goes even if the card after its picture can't be saved" with scenarios {
  with_tool(() => {
    write_file("out/01-sun+5-plan.svg", "old")
    write_file("out/01-sun+5.svg/in-the-way", "")
    expect skies("--sun 5").exit_code == 1
    expect read_file("out/01-sun+5-plan.svg") is none
  })
}

test "a sheet that can't be removed stops the run" with scenarios {
  set_time_limit(120s)
  file = each("out/01-sun+5-plan.svg", "out/01-sun+5-plan.svg/in-a-folder")
  with_tool(() => {
    write_file(file, "old")
    scenarios.main_host().edit_disk(disk => disk.denied.push(file))
    outcome = skies("--sun 5,3")
    expect outcome.exit_code == 1 and outcome.stderr.contains("01-sun+5-plan.svg")
    expect not outcome.stderr.contains("removed") and read_file(file) == "old"
  })
}

test "a folder with a sheet's name stops the run, and is left as it was" with scenarios {
  set_time_limit(120s)
  with_ridge(plan_ridge, () => {
    write_file("out/01-sun+2-plan.svg/notes.txt", "more ochre\n")
    outcome = run_command("ridge -o out --sun 2 --width 160")
    expect outcome.exit_code == 1 and outcome.stdout == ""
    expect outcome.stderr.contains("01-sun+2-plan.svg")
    expect read_file("out/01-sun+2-plan.svg/notes.txt") == "more ochre\n"
  })
}
