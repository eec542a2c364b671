// Tests of the plans that the command prints and saves, with --cloth.
import server/scenarios { read_file, read_file_bytes, run_command }
import ./main { expect_printed, skies, with_tool }

test "a plan follows its chart, and lists every paint, each square and the skyline" with scenarios {
  set_time_limit(120s)
  expect_printed("--sun 2 --colors 3 --width 160 --cloth 8 --grid 1", "plan.txt")
}

test "each picture has its own paints, and the last column and the top row are cut short"
    with scenarios {
  set_time_limit(120s)
  expect_printed(
    "--sun 6,-1 --colors 2 --width 150 --cloth 10.5 --grid 2 --match 30",
    "plan-cut-short.txt",
  )
}

test "the loosest match adds no sky paint, and one for the land" with scenarios {
  set_time_limit(120s)
  expect_printed(
    "--sun 4 --colors 6 --width 120 --cloth 12 --grid 4 --match 255",
    "plan-loosest-match.txt",
  )
}

test "a square that the sun's disc fills has no paint, and a picture without land has no skyline"
    with scenarios {
  set_time_limit(120s)
  expect_printed(
    "--sun 20 --colors 1 --width 60 --span 1 --top 20.5 --bottom 19.5 --chart-at 0 "
      + "--cloth 3 --match 40",
    "plan-sun-filled.txt",
  )
}

test "at night, black sky and black land still have paints of their own" with scenarios {
  set_time_limit(120s)
  expect_printed(
    "--sun -40 --colors 2 --width 100 --top 3 --bottom -9 --chart-at 0 --exposure 0 "
      + "--cloth 4 --grid 0.8",
    "plan-at-night.txt",
  )
}

test "a plan can go around the whole horizon, with the glow at both its ends" with scenarios {
  set_time_limit(120s)
  expect_printed(
    "--sun -2 --sun-bearing 180 --span 360 --top 60 --width 180 --exposure 9 --heights 51,21,5 "
      + "--cloth 18 --grid 2 --match 40",
    "plan-whole-horizon.txt",
  )
}

test "where a ridge with cliffs is seen from above, the skyline follows the horizon"
    with scenarios {
  set_time_limit(120s)
  expect_printed(
    "--sun 6 --fog 0 --eye 2500 --top 10 --bottom -26 --width 160 --heights 8.2,1.2 "
      + "--cloth 8 --grid 1 --match 30",
    "plan-cliffs-from-above.txt",
    points: "-4000 1500\n0 3400\n3000 1200\n",
  )
}

test "asking for plans changes no picture, card, chart or exposure" with scenarios {
  set_time_limit(120s)
  with_tool(() => {
    plain = skies("--sun 6,-2").stdout
    planned = run_command("ridge -o planned --width 40 --sun 6,-2 --cloth 8.000").stdout
    sections = planned.split_text("\n\n").list()
    expect sections.size == 5
    expect sections.filter(section => not section.starts_with("Cloth")).join("\n\n") == plain
    expect read_file("out/01-sun+6-plan.svg") is none
    for file in ["01-sun+6.ppm", "01-sun+6.svg", "02-sun-2.ppm", "02-sun-2.svg"] {
      expect read_file_bytes("out/{file}") is some(bytes)
        and read_file_bytes("planned/{file}") == bytes
    }
  })
}

test "each plan is saved as a sheet, with its own chart's title and the paints that were printed"
    with scenarios {
  set_time_limit(120s)
  with_tool(() => {
    sections = skies("--sun 6,-2 --cloth 8").stdout.split_text("\n\n").map(section => "{section}")
    for index, name in ["01-sun+6", "02-sun-2"] {
      svg = read_file("out/{name}-plan.svg") else panic("the sheet wasn't written")
      expect svg.contains(">{sections[2 * index].lines()[0].trim_prefix("{name}: ")}</text>")
      rows = sections[2 * index + 1].lines().filter(line => line.contains("#"))
      expect svg.count(" m²<") == rows.size
      for row in rows {
        [number, hex, kind, _, _, area] = row.words().list() else panic("a paint has six columns")
        entry = svg.cut_text("bold\">{number}</text>\n").1 else panic("it's not in the key")
        expect entry.lines()[0].contains("fill=\"{hex}\"")
        expect entry.lines()[1].ends_with(">{hex} {kind} {area} m²</text>")
      }
    }
  })
}
