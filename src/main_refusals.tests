// Tests of the mistakes for which the command refuses to run.
import server/scenarios { write_file }
import ./main { expect_refusal, plan_ridge, refusal_of, usual_ridge, with_ridge, with_tool }

test "a wrong or missing profile is named, and nothing is written" with scenarios {
  with_tool(() => {
    write_file("ridge", "0 0\n500 900\n400 0\n")
    expect_refusal("--sun 5", "skies: ridge: line 3: each position has to be to the right")
    write_file("ridge", "# West ridge\n-9000 0\n200 1150\n-1500 1800\n9000 0\n")
    expect_refusal("--sun 2 --width 160", "line 4")
    expect refusal_of("nowhere -o out --sun 5") == "skies: nowhere: no such file or folder\n"
  })
}

test "a wrong option is named, and nothing is written" with scenarios {
  with_tool(() => {
    expect_refusal("", "--sun is needed")
    expect_refusal("--sun 5,91", "--sun has to be angles from -90 to 90")
    expect_refusal("--sun 5,,3", "--sun has to be angles")
    expect_refusal("--sun 5,nan", "--sun has to be angles")
    expect_refusal("--sun 5 --haze -1", "--haze: has to be from 0 to 100")
    expect_refusal("--sun 5 --exposure auto", "--exposure has to be shared, each, or a number")
    expect_refusal("--sun 5 --colors 0", "--colors: has to be at least 1")
    expect_refusal("--sun 5 --top 3 --bottom 4", "--bottom has to be below --top")
    expect_refusal("--width 40 --sun 5 --top 0.1 --bottom 0", "a picture of 1 to 20000 rows")
  })
}

test "an option that's given twice is refused, so that neither value is silently lost"
    with scenarios {
  with_tool(() => {
    expect_refusal("--sun 5,4 --sun 3", "--sun was given twice")
    expect_refusal("--sun 5 --haze 1 --haze 9", "--haze was given twice")
  })
}

test "a number just outside its range is refused" with scenarios {
  with_tool(() => {
    for (option, below, above) in [
      ("--sun-bearing", "-180.1", "180.1"),
      ("--haze", "-0.1", "100.1"),
      ("--fog", "-0.1", "20000.1"),
      ("--distance", "0.9", "500000.1"),
      ("--eye", "0.9", "20000.1"),
      ("--chart-at", "-0.1", "100.1"),
      ("--width", "0", "20001"),
      ("--span", "0.9", "360.1"),
      ("--top", "-90.1", "90.1"),
      ("--bottom", "-90.1", "90.1"),
    ] {
      for number in [below, above] {
        expect_refusal("--sun 5 {option} {number}", "{option}: has to be from")
      }
    }
  })
}

test "too little sky for any one chart stops the whole series" with scenarios {
  set_time_limit(120s)
  with_ridge(each(usual_ridge, plan_ridge), () => {
    // The column has 12 rows above the ridge, and the second sun takes one of them.
    expect_refusal(
      "--width 40 --sun 6,13 --chart-at 50 --sun-bearing 1 --colors 12",
      "with the sun at 13, the chart's column has 11 rows of sky, and --colors needs 12",
    )
    expect_refusal("--width 40 --sun 5 --top -2", "has 0 rows of sky")

    // The sun's disc fills this view, and leaves the meter nothing to read.
    expect_refusal("--width 40 --sun 90 --span 1 --bottom 89.9 --top 90", "has 0 rows of sky")
  })
}

test "a mistake in --heights is named, and nothing is written" with scenarios {
  set_time_limit(120s)
  with_tool(() => {
    for (heights, message) in [
      ("20,26.1", "--heights has 26.1, which is outside the picture"),
      ("-91,20", "--heights has -91, which is outside the picture"),
      ("20.1,12,20.4", "--heights has 20.1 and 20.4 in one row"),
      (
        "24,21,18,15,12,9,6 --colors 7",
        "--heights sets the number of colors, so leave out --colors",
      ),
      ("20,,12", "--heights has to be degrees"),
      ("20,nan", "--heights has to be degrees"),
      ("20 --heights 12", "--heights was given twice"),
    ] {
      expect_refusal("--sun 2 --width 160 --heights {heights}", message)
    }
  })
}

test "a height that isn't wholly sky in any one picture stops the whole series" with scenarios {
  set_time_limit(120s)
  with_ridge(each(usual_ridge, plan_ridge), () => {
    // These are on the second sun's disc, the skyline, the ridge and the ground.
    for (height, sun) in [(12.5, 13), (1.9, 6), (-1.0, 6), (-9.0, 6)] {
      expect_refusal(
        "--width 40 --sun 6,13 --chart-at 50 --sun-bearing 1 --heights 20,{height}",
        "--heights has {height}, where the chart's column shows land or the sun's disc with the sun at {sun}.",
      )
    }
  })
}

test "a height under the last row still needs that row to itself, and sky there" with scenarios {
  set_time_limit(120s)
  with_ridge(plan_ridge, () => {
    expect_refusal(
      "--sun 2 --width 500 --bottom 5 --heights 5,5.15",
      "--heights has 5 and 5.15 in one row",
    )
    expect_refusal(
      "--width 40 --sun 2 --bottom -10.5 --heights -10.5",
      "-10.5, where the chart's column shows land",
    )
  })
}

test "a mistake in a plan's options is named, and nothing is written" with scenarios {
  with_tool(() => {
    for (arguments, message) in [
      ("--width 160 --grid 1", "--grid needs --cloth"),
      ("--grid 0.5", "--grid needs --cloth"),
      ("--match 12", "--match needs --cloth"),
      ("--width 100 --cloth 12 --grid 0.23", "--grid has to be at least two pixels"),
      ("--width 100 --cloth 25.01", "--grid has to be at least two pixels"),
      ("--cloth 20.01 --grid 0.1", "--grid has to give at most 200 squares"),
      ("--span 10 --cloth 10 --grid 0.1", "--grid has to give at most 200 squares"),
      ("--width 160 --cloth 8.005", "--cloth"),
      ("--cloth 8 --grid 0.505", "--grid"),
      ("--cloth nan", "--cloth"),
      ("--cloth 0.99", "--cloth: has to be from 1 to 100"),
      ("--cloth 100.01", "--cloth: has to be from 1 to 100"),
      ("--cloth 8 --grid 0.09", "--grid: has to be from 0.1 to 100"),
      ("--cloth 8 --grid 100.01", "--grid: has to be from 0.1 to 100"),
      ("--cloth 8 --match -1", "--match: has to be from 0 to 255"),
      ("--cloth 8 --match 256", "--match: has to be from 0 to 255"),
      ("--cloth 8 --match 1.5", "--match"),
      ("--cloth 8 --cloth 9", "--cloth was given twice"),
    ] {
      expect_refusal("--sun 2 {arguments}", message)
    }
  })
}
