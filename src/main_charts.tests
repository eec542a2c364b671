// Tests of the charts that pick their own heights, and of their cards.
import codec
import server/scenarios { read_file, read_file_bytes, run_command }
import ./main { expect_printed, pixels_of, skies, swatches_in, with_tool }

test "each chart has the colors asked for, from its own picture's sky" with scenarios {
  set_time_limit(120s)
  count = each(1, 4, 10)
  with_tool(() => {
    charts = skies("--sun 13,-3,-90 --chart-at 50 --sun-bearing 1 --colors {count}").stdout
      .split_text("\n\n")
      .list()
    for index, name in ["01-sun+13", "02-sun-3", "03-sun-90"] {
      swatches = swatches_in(charts[index])
      expect charts[index].starts_with(name)
      expect swatches.size == count
        and Set.of(swatches.map(swatch => swatch.elevation.bits())).size == count

      pixels = pixels_of(name)
      card = read_file("out/{name}.svg") else panic("the card wasn't written")
      expect card.count("<rect x=\"252\"") == count
      for swatch in swatches {
        // Each row is 2 degrees, down from 26. In this column, the ridge is in the row from 0 to 2.
        row = ((26.0 - swatch.elevation) / 2.0).to_int() else panic("it's finite")
        expect swatch.hex == "#{codec.hex(pixels[3 * (40 * row + 20)..][..3])}"
        expect swatch.percent_up.is_near((swatch.elevation + 10.0) / 36.0 * 100.0, 0.051)
        expect card.contains("fill=\"{swatch.hex}\"/>") and card.contains(">{swatch.hex}</text>")
        expect card.contains(
          ">{swatch.elevation.to_fixed(2)}°, {swatch.percent_up.to_fixed(1)}% up<"
        )
        expect swatch.elevation > 2.0
        expect index != 0 or swatch.elevation != 13.0  // That's the sun's disc.
      }
    }
  })
}

test "in a tall or a narrow picture too, each color is at the heights that are printed for it"
    with scenarios {
  set_time_limit(120s)
  (width, top, bottom, rows, count) = each((400, 0.01, -0.01, 8, 8), (7, 90.0, -90.0, 1_260, 100))
  with_tool(() => {
    view = "--span 1 --width {width} --top {top} --bottom {bottom} --chart-at 0"
    swatches = swatches_in(
      run_command("ridge -o out --sun 3 --distance 400000 {view} --colors {count}").stdout
    )
    ppm = read_file_bytes("out/01-sun+3.ppm") else panic("the picture wasn't written")
    pixels = ppm.last_items(3 * width * rows)
    card = read_file("out/01-sun+3.svg") else panic("the card wasn't written")
    expect swatches.size == count
    for swatch in swatches {
      row = ((top - swatch.elevation) * F64(width)).to_int() else panic("it's finite")
      expect ((1.0 - swatch.percent_up / 100.0) * F64(rows)).to_int() == row
      expect swatch.hex == "#{codec.hex(pixels[3 * width * row..][..3])}"
      expect card.contains(">{swatch.label}<")
    }
  })
}

test "a card shows the chart's column, and leads from each paint to its height there"
    with scenarios {
  with_tool(() => {
    swatches = swatches_in(skies("--sun 4 --chart-at 75 --colors 3").stdout)
    pixels = pixels_of("01-sun+4")
    card = read_file("out/01-sun+4.svg") else panic("the card wasn't written")
    stops = List.filled_by(18, row => {
      color = codec.hex(pixels[3 * (40 * row + 30)..][..3])
      "<stop offset='{((F64(row) + 0.5) / 18.0).to_fixed(5)}' stop-color='#{color}'/>"
    })

    expect card.contains(">{stops.join("")}</linearGradient>")

    // The strip is 448 high, and runs from 26 degrees down to -10.
    expect card.contains(`y="100" width="140" height="448" fill="url(#sky)"`)
    entries = card.split_text(`<path d="M158 `).list()[1..]
    expect entries.size == 3
    for index, swatch in swatches {
      on_strip = 100.0 + 448.0 * (26.0 - swatch.elevation) / 36.0
      expect entries[index].starts_with("{on_strip.to_fixed(1)}h")
      expect entries[index].contains("fill=\"{swatch.hex}\"")
    }
  })
}

test "a spreadsheet's profile is read, and an angle that's repeated is charted twice"
    with scenarios {
  set_time_limit(120s)
  spreadsheet = "\u{feff}# From a spreadsheet\r\n-9000,0\r\n-5e3, 1150\r\n\r\n"
    + "-1500\t1800  # the summit\r\n200,1150\r\n1700,1650\r\n9000,0"
  expect_printed("--sun 2,2 --width 160", "repeated-angle.txt", points: spreadsheet)
}

test "a thin strip of sky is charted in its own color, and not as white" with scenarios {
  set_time_limit(120s)
  expect_printed(
    "--sun -3 --fog 0 --eye 2 --distance 1000 --width 400 --span 20 --top 16.85 "
      + "--chart-at 50 --colors 3",
    "strip-of-sky.txt",
    points: "-2000 0\n-1000 300\n1000 300\n2000 0\n",
  )
}
