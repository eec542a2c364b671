// Tests of the charts that are read at --heights.
import server/scenarios { read_file, run_command }
import ./main { expect_printed, exposures_of, pixels_of, skies, swatches_in, with_tool }

test "with --heights, every chart of a series is read in the same rows" with scenarios {
  set_time_limit(120s)
  expect_printed("--sun 9,2,-4 --width 160 --heights 24.3,15.2,8.1,3.4", "heights-series.txt")
}

test "heights come in any order, one on a line takes the upper row, and the top edge is inside"
    with scenarios {
  set_time_limit(120s)
  expect_printed(
    "--sun 2 --width 400 --heights 5,26,2.4,20,25.4,10.2,3.2,18.4",
    "heights-any-order.txt",
  )
}

test "a height may be below the horizon, and is read in the column of --chart-at" with scenarios {
  set_time_limit(120s)
  expect_printed(
    "--sun 4,-1 --width 400 --chart-at 0 --fog 0 --exposure each --heights -0.1,6.5",
    "heights-below-horizon.txt",
  )
}

test "a height may be on the bottom edge, in a picture with too few rows for the default chart"
    with scenarios {
  set_time_limit(120s)
  expect_printed(
    "--sun -2 --width 160 --top 12 --bottom 10 --heights 10",
    "heights-bottom-edge.txt",
  )
}

test "a height equal to --bottom is read in the last row, where that ends above it" with scenarios {
  set_time_limit(120s)
  expect_printed("--sun 2 --width 500 --bottom 5 --heights 24,5", "heights-at-bottom.txt")
}

test "a height between --bottom and the last row is read there in each picture, and starts its plan"
    with scenarios {
  set_time_limit(120s)
  expect_printed(
    "--sun 9,-1 --width 100 --bottom 5 --heights 5.1,15 --cloth 10 --grid 2 --match 30",
    "heights-under-last-row.txt",
  )
}

test "a height below --bottom is accepted, where the last row reaches it" with scenarios {
  set_time_limit(120s)
  expect_printed("--sun 2 --width 100 --bottom 4.7 --heights 4.5", "heights-below-bottom.txt")
}

test "a plan starts from the colors at the chosen heights" with scenarios {
  set_time_limit(120s)
  expect_printed(
    "--sun 2 --width 160 --heights 4.2,22.2,12.2 --cloth 8 --grid 2 --match 30",
    "heights-with-plan.txt",
  )
}

test "choosing heights changes no picture or exposure" with scenarios {
  set_time_limit(120s)
  exposure = each("shared", "each")
  with_tool(() => {
    exposures = exposures_of("--sun 6,-2 --exposure {exposure}")
    pictures = [pixels_of("01-sun+6"), pixels_of("02-sun-2")]
    expect exposures_of("--sun 6,-2 --exposure {exposure} --heights 3,25") == exposures
    expect [pixels_of("01-sun+6"), pixels_of("02-sun-2")] == pictures
  })
}

test "the heights that a chart printed give the same chart, card, plan and sheet again"
    with scenarios {
  set_time_limit(120s)
  with_tool(() => {
    picked = skies("--sun 4 --cloth 8")
    heights = swatches_in(picked.stdout).reversed().map(swatch => "{swatch.elevation}").join(",")
    expect run_command("ridge -o again --width 40 --sun 4 --cloth 8 --heights {heights}") == picked
    for file in ["01-sun+4.svg", "01-sun+4-plan.svg"] {
      expect read_file("out/{file}") is some(svg) and read_file("again/{file}") == svg
    }
  })
}
