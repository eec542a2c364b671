// The slow model of a printed plan, which follows NOTES.md's rules for plans a pixel at a time. It
// shares the picture, the chart and what each line of sight ends on with the program, and nothing
// else.
import codec
import random
import ./plan_paints { Tolerance }
import ./samples { Sample }
import ./scene { Surface }

fn surface_at(sample: Sample, x: F64, y: F64) -> Surface {
  sample.scene.surface_toward(sample.picture.view.direction(x, y), sample.chart.shot.sun)
}

// A pixel, whose middle is `x` half pixels from the left edge and `y` from the bottom.
pub data Dot { x: Int, y: Int, kind: Text, is_junction: Bool, levels: List<u8> }

pub fn dot_at(sample: Sample, column: Int, row: Int) -> Dot {
  spots = [(0.0, 0.0), (1.0, 0.0), (0.5, 0.5), (0.0, 1.0), (1.0, 1.0)]
  surfaces = spots.map(((x, y)) => surface_at(sample, F64(column) + x, F64(row) + y))
  is_land = surfaces.all(it => it == :ridge) or surfaces.all(it => it == :ground)
  color = sample.picture.color_at(column, row)
  Dot {
    x: 2 * column + 1,
    y: 2 * (sample.picture.view.height - row) - 1,
    kind: if surfaces.all(it => it == :sky) { "sky" } else if is_land { "land" } else { "neither" },
    is_junction: surfaces.all(it => it is :ridge | :ground) and not is_land,
    levels: [color.red(), color.green(), color.blue()],
  }
}

// In pixels from the bottom edge.
pub fn skyline_at(sample: Sample, column: Int) -> Int {
  var top = 0
  for up in 1..=sample.picture.view.height {
    middle = F64(sample.picture.view.height - up) + 0.5
    if surface_at(sample, F64(column) + 0.5, middle) is :ridge | :ground { top = up }
  }

  top
}

fn apart(a: Dot, b: Dot) -> Int {
  [0, 1, 2].map(channel => (Int(a.levels[channel]) - b.levels[channel]).abs()).max() else 0
}

// Returns the nearest paint of the reading's kind, as its difference and its number.
fn best_paint(paints: [Dot], reading: Dot) -> (Int, Int)? {
  numbers =
    List.filled_by(paints.size, at => at + 1).filter(n => paints[n - 1].kind == reading.kind)
  numbers.map(n => (apart(paints[n - 1], reading), n)).min()
}

// Writes a fraction of hundredths.
fn two_decimals(over: Int, under: Int) -> Text {
  hundredths = (2 * over + under) / (2 * under)
  "{hundredths / 100}.{(hundredths % 100).zero_pad(2)}"
}

type Patch { square: Int, size: Int, reading: Dot }

// Takes the cloth's width and a square's side in centimeters.
fn modeled(sample: Sample, cloth: Int, grid: Int, tolerance: Int) -> Text {
  (wide, high) = (sample.picture.view.width, sample.picture.view.height)
  dots = List.filled_by(wide * high, at => dot_at(sample, at % wide, at / wide))
  across = cloth.ceil_div(grid)
  up = (high * cloth).ceil_div(wide * grid)

  // Lengths are multiplied by twice the picture's width, to keep them whole.
  side = 2 * wide * grid
  var patches = List<Patch>()
  for square in 0..across * up {
    left = square % across * side
    bottom = (up - 1 - square / across) * side
    right = min(left + side, 2 * wide * cloth)
    top = min(bottom + side, 2 * high * cloth)
    inside = dots.filter(dot => left <= dot.x * cloth < right and bottom <= dot.y * cloth < top)
    for kind in ["sky", "land"] {
      part = inside.filter(dot => dot.kind == kind)
      reading = part.min_by(dot => {
        x = dot.x * cloth - (left + right) / 2
        y = dot.y * cloth - (bottom + top) / 2
        (x * x + y * y, -dot.y, dot.x)
      }) else continue

      patches.push(Patch { square, size: part.size, reading })
    }
  }

  var paints = sample.chart.swatches.map(swatch => dot_at(sample, sample.chart.column, swatch.row))
  for kind in ["sky", "land"] {
    readings = patches.map(patch => patch.reading).filter(reading => reading.kind == kind)
    if kind == "land" and readings.first() is some(first) { paints.push(first) }
    loop {
      var farthest: Dot? = none, gap = tolerance
      for reading in readings {
        (difference, _) = best_paint(paints, reading) else panic("each kind has a first paint")
        if difference > gap {
          farthest = reading
          gap = difference
        }
      }

      paints.push(farthest else break)
    }
  }

  var labels = List.filled(across * up, Text()), sizes = List.filled(paints.size, 0)
  for patch in patches {
    (_, number) = best_paint(paints, patch.reading) else panic("each kind has a paint")
    labels[patch.square] = "{labels[patch.square]}/{number}".trim_prefix("/")
    sizes[number - 1] += patch.size
  }

  var text = "Cloth {two_decimals(cloth, 1)} by {two_decimals(high * cloth, wide)} m, "
    + "in squares of {two_decimals(grid, 1)} m\n  paint  color    kind  across      up      area\n"
  for at, paint in paints {
    text.add("{"{at + 1}".pad_start(7)}  #{codec.hex(paint.levels)}  {paint.kind.pad_end(4)}")
    for halves in [paint.x, paint.y] {
      text.add(two_decimals(halves * cloth, 2 * wide).pad_start(8))
    }

    text.add("{two_decimals(sizes[at] * cloth * cloth, 100 * wide * wide).pad_start(10)}\n")
  }

  text.add("  squares")
  widest = labels.map(label => label.size).max() else 0
  for square, label in labels {
    if square % across == 0 { text.add("\n ") }
    text.add(" {if label.is_empty() { "-".pad_start(widest) } else { label.pad_start(widest) }}")
  }

  text.add("\n  across  skyline\n")
  for line in 0..=across {
    x = min(line * grid, cloth)
    top = skyline_at(sample, min(x * wide / cloth, wide - 1))
    text.add("{two_decimals(x, 1).pad_start(8)}{two_decimals(top * cloth, wide).pad_start(9)}\n")
  }

  text
}

test "a plan is printed just as the slow model has it, for drawn pictures, cloths and matches" {
  set_time_limit(120s)
  var rng = random.new(u64(each(0..10)))
  sample = Sample.drawn(edit rng)
  for _ in 0..20 {
    cloth = sample.drawn_cloth(edit rng)
    tolerance = Tolerance([0, 1, 4, 12, 40, 255][rng.below(6)])
    expect sample.plan(cloth, tolerance).to_text()
      == modeled(sample, cloth.width.units, cloth.side.units, tolerance)
  }
}
