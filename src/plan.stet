// The plan of one picture: which paint goes on each part of each square of the cloth.
import parallel
import ./chart { Chart }
import ./cloth { Cloth, Pixel, SquareMeters }
import ./crest
import ./disc
import ./junction
import ./panorama { Panorama }
import ./parts { Part, Reading, Run }
import ./pen { Stroke }
import ./plan_paints { Tolerance }
import ./scene { Scene, Surface }
import ./skyline

// A part, and the position of its paint among the plan's. On the sheet, a land part's paint also
// goes where ridge meets ground in its square, which counts in no area.
pub data Coat { part: Part, paint: Int, junction: List<Run> }

pub fn Coat.number(self) -> Text { "{@paint + 1}" }

pub type Plan {
  pub readonly title: Text,
  pub readonly cloth: Cloth,
  pub readonly paints: List<Reading>,
  pub readonly coats: List<Coat>,
  pub readonly skyline: List<Int>,           // In pixels from the bottom edge, for each column.
  pub readonly crest_outline: List<Stroke>,  // What the skyline leaves out.
  pub readonly sun_outline: List<Stroke>,
}

// What the pixel's middle shows, in the chart's picture.
spec fn seen_at(scene: Scene, chart: Chart, column: Int, row: Int) -> Surface {
  scene.surface_toward(chart.view.direction(F64(column) + 0.5, F64(row) + 0.5), chart.shot.sun)
}

spec fn may_go_on(paint: Reading, part: Part, scene: Scene, chart: Chart) -> Bool {
  every run in part.runs {
    every column in run.left..run.right {
      seen = seen_at(scene, chart, column, run.row)
      if paint.kind == :sky { seen == :sky } else { seen is :ridge | :ground }
    }
  }
}

pub fn Plan.of(
  scene: Scene,
  picture: Panorama,
  chart: Chart,
  cloth: Cloth,
  tolerance: Tolerance,
) -> Plan {
  proved require chart.is_of(scene, picture)

  // Every paint is really in the picture, at a pixel that's wholly of the paint's kind.
  claim every paint in result.paints { paint.is_in(scene, chart.shot.sun, picture) }

  // Every part's paint is of its kind, and near enough to the picture where the part was read.
  claim every coat in result.coats {
    coat.part.is_in(scene, chart.shot.sun, picture)
      and result.paints.get(coat.paint) is some(paint)
      and plan_paints.matches(paint, coat.part.reading, tolerance)
  }

  // No paint comes from the sun's disc, and no pixel gets a paint of the wrong kind.
  claim every paint in result.paints {
    seen_at(scene, chart, paint.pixel.column, paint.pixel.row) != :sun
  }

  claim every coat in result.coats {
    may_go_on(result.paints[coat.paint], coat.part, scene, chart)
  }

  // Only land paint goes where ridge meets ground, which has no sky or sun and covers no part.
  claim every coat in result.coats {
    every run in coat.junction {
      result.paints[coat.paint].kind == :land
        and junction.has_run(run, scene, picture.view, chart.shot.sun)
    }
  }

  // No sky or land is left without a paint.
  claim result.coats.map(coat => coat.part) == parts.find(scene, chart.shot.sun, picture, cloth)

  // The chart's colors keep their order, as the first paints.
  claim every at, swatch in chart.swatches {
    result.paints.get(at) is some(paint) and paint.kind == :sky and paint.color == swatch.color
  }

  claim identical(result.cloth, cloth)

  charted = chart.swatches.map(swatch => {
    Reading {
      kind: :sky,
      pixel: Pixel { column: chart.column, row: swatch.row },
      color: swatch.color,
    }
  })

  found = parts.find(scene, chart.shot.sun, picture, cloth)
  chosen = plan_paints.choose(charted, found.map(part => part.reading), tolerance)
  coats = parallel.map(found, part => {
    paint = plan_paints.nearest(chosen, part.reading) else panic("every part has a paint")
    prove part.is_in(scene, chart.shot.sun, picture)
    prove chosen[paint].kind == part.reading.kind
    prove may_go_on(chosen[paint], part, scene, chart)
    runs = if part.reading.kind == :land {
      junction.runs_in(scene, picture.view, chart.shot.sun, cloth.pixels_of(part.square))
    } else {
      List<Run>()
    }

    Coat { part, paint, junction: runs }
  })

  heights = skyline.heights(scene, picture.view, chart.shot.sun)
  crest_outline = crest.outline(scene, picture.view, heights)
  sun_outline = disc.outline(scene, picture.view, chart.shot.sun)
  Plan {
    title: chart.title(),
    cloth,
    paints: chosen,
    coats,
    skyline: heights,
    crest_outline,
    sun_outline,
  }
}

// How much of the cloth each paint covers.
pub fn Plan.areas(self) -> List<SquareMeters> {
  var pixels = List.filled(@paints.size, 0)
  for coat in @coats { pixels[coat.paint] += coat.part.pixel_count() }
  pixels.map(count => @cloth.area_of(count))
}

pub fn Plan.heading(self) -> Text {
  height = @cloth.length_of(@cloth.view.height)
  "Cloth {@cloth.width} by {height} m, in squares of {@cloth.side} m"
}

pub fn Plan.to_text(self) -> Text {
  "{@heading()}\n{@paint_table()}{@square_table()}{@skyline_table()}"
}

fn Plan.paint_table(self) -> Text {
  var text = "  paint  color    kind  across      up      area\n"
  areas = @areas()
  for at, paint in @paints {
    (across, up) = @cloth.place_of(paint.pixel)
    text.add("{"{at + 1}".pad_start(7)}  {chart.hex(paint.color)}  {paint.kind.name.pad_end(4)}")
    text.add("{cell(across.text(), 7)}{cell(up.text(), 7)}{cell(areas[at].text(), 9)}\n")
  }

  text
}

fn Plan.square_table(self) -> Text {
  by_square = @coats.group_by(coat => coat.part.square)
  labels = @cloth.squares().map(square => {
    if by_square.get(square) is some(coats) {
      coats.map(coat => coat.number()).join("/")
    } else {
      "-"
    }
  })

  widest = labels.map(label => label.size).max() else panic("a cloth has a square")
  var text = "  squares\n"
  for row in labels.chunks(@cloth.squares_across()) {
    text.add(" {row.map(label => cell(label, widest)).join("")}\n")
  }

  text
}

fn Plan.skyline_table(self) -> Text {
  var text = "  across  skyline\n"
  for line in @cloth.uprights() {
    height = @cloth.length_of(@skyline[line.column])
    text.add("{cell(line.across.text(), 7)}{cell(height.text(), 8)}\n")
  }

  text
}

// The space keeps even a number that's too wide apart from the one before it.
fn cell(text: Str, width: Int) -> Text { " {text.pad_start(width)}" }
