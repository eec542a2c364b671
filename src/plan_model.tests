// The slow model of a printed plan, which follows the ticket's words a pixel at a time. It shares
// the picture, the chart and what each line of sight ends on with the program, and nothing else.
import codec
import random { Rng }
import ./chart { Chart }
import ./cloth { Cloth, ClothWidth, Meters, SquareSide }
import ./film { Exposure }
import ./fixtures { scene_of }
import ./paints { Tolerance }
import ./panorama { Panorama }
import ./plan { Plan }
import ./planet
import ./scene { Scene, Surface }
import ./series { Shot }
import ./view { Elevation, Side, Sweep, View }

// A picture with its chart, to make plans of.
pub data Sample { scene: Scene, picture: Panorama, chart: Chart }

pub fn Sample.of(scene: Scene, view: View, sun_angle: Elevation, bearing: F64) -> Sample {
  shot = Shot {
    sun_angle,
    sun: planet.direction(sun_angle, bearing),
    exposure: Exposure { tenths: 45 },
  }

  picture = panorama.render(scene, view, shot.sun, shot.exposure)
  count = min(3, chart.sky_rows(scene, view, shot.sun, 1).size)
  Sample { scene, picture, chart: Chart.of(scene, shot, picture, 1, :picked(count)) }
}

// A jagged ridge, seen either whole or so close up that the sun's disc covers many pixels.
pub fn Sample.drawn(edit rng: Rng) -> Sample {
  crest = List.filled_by(9, i => "{1_000 * i - 4_000} {300 + rng.below(1_200)}").join("\n")
  scene = scene_of(crest, distance: 8_000.0, eye_height: 600.0, fog_height: 400.0 * rng.float())
  width = Side(20 + 4 * rng.below(6))
  view = if rng.below(3) == 0 {
    View.of(width, 3.0, -0.5, 8.0)
  } else {
    View.of(width, 60.0, -12.0, 20.0)
  }

  Sample.of(scene, view else panic("it has rows"), Elevation(2.0 + 6.0 * rng.float()), rng.float())
}

// Round sizes are common, since they put pixels on lines and make ties.
pub fn Sample.drawn_cloth(self, edit rng: Rng) -> Cloth {
  step = [1, 10, 25][rng.below(3)]
  width = ClothWidth(Meters.units(100 + step * rng.below(40)))
  least = max(10, (2 * width.units).ceil_div(@picture.view.width))
  side = SquareSide(Meters.units(least.round_up(step) + step * rng.below(20)))
  Cloth.of(@picture.view, width, side) catch _ { panic("the grid is coarse enough") }
}

pub fn Sample.plan(self, cloth: Cloth, tolerance: Tolerance) -> Plan {
  Plan.of(@scene, @picture, @chart, cloth, tolerance)
}

fn Sample.surface_at(self, x: F64, y: F64) -> Surface {
  @scene.surface_toward(@picture.view.direction(x, y), @chart.shot.sun)
}

// A pixel, whose middle is `x` half pixels from the left edge and `y` from the bottom.
pub data Dot { x: Int, y: Int, kind: Text, is_junction: Bool, levels: List<u8> }

pub fn Sample.dot(self, column: Int, row: Int) -> Dot {
  spots = [(0.0, 0.0), (1.0, 0.0), (0.5, 0.5), (0.0, 1.0), (1.0, 1.0)]
  surfaces = spots.map(((x, y)) => @surface_at(F64(column) + x, F64(row) + y))
  is_land = surfaces.all(it => it == :ridge) or surfaces.all(it => it == :ground)
  color = @picture.color_at(column, row)
  Dot {
    x: 2 * column + 1,
    y: 2 * (@picture.view.height - row) - 1,
    kind: if surfaces.all(it => it == :sky) { "sky" } else if is_land { "land" } else { "neither" },
    is_junction: surfaces.all(it => it is :ridge | :ground) and not is_land,
    levels: [color.red(), color.green(), color.blue()],
  }
}

// In pixels from the bottom edge.
pub fn Sample.skyline_at(self, column: Int) -> Int {
  var top = 0
  for up in 1..=@picture.view.height {
    middle = F64(@picture.view.height - up) + 0.5
    if @surface_at(F64(column) + 0.5, middle) is :ridge | :ground { top = up }
  }

  top
}

fn apart(a: Dot, b: Dot) -> Int {
  [0, 1, 2].map(channel => (Int(a.levels[channel]) - b.levels[channel]).abs()).max() else 0
}

// Returns the nearest paint of the reading's kind, as its difference and its number.
fn best_paint(paints: [Dot], reading: Dot) -> (Int, Int)? {
  numbers =
    List.filled_by(paints.size, at => at + 1).filter(n => paints[n - 1].kind == reading.kind)
  numbers.map(n => (apart(paints[n - 1], reading), n)).min()
}

// Writes a fraction of hundredths.
fn two_decimals(over: Int, under: Int) -> Text {
  hundredths = (2 * over + under) / (2 * under)
  "{hundredths / 100}.{(hundredths % 100).zero_pad(2)}"
}

type Patch { square: Int, size: Int, reading: Dot }

// Takes the cloth's width and a square's side in centimeters.
fn modeled(sample: Sample, cloth: Int, grid: Int, tolerance: Int) -> Text {
  (wide, high) = (sample.picture.view.width, sample.picture.view.height)
  dots = List.filled_by(wide * high, at => sample.dot(at % wide, at / wide))
  across = cloth.ceil_div(grid)
  up = (high * cloth).ceil_div(wide * grid)

  // Lengths are multiplied by twice the picture's width, to keep them whole.
  side = 2 * wide * grid
  var patches = List<Patch>()
  for square in 0..across * up {
    left = square % across * side
    bottom = (up - 1 - square / across) * side
    right = min(left + side, 2 * wide * cloth)
    top = min(bottom + side, 2 * high * cloth)
    inside = dots.filter(dot => left <= dot.x * cloth < right and bottom <= dot.y * cloth < top)
    for kind in ["sky", "land"] {
      part = inside.filter(dot => dot.kind == kind)
      reading = part.min_by(dot => {
        x = dot.x * cloth - (left + right) / 2
        y = dot.y * cloth - (bottom + top) / 2
        (x * x + y * y, -dot.y, dot.x)
      }) else continue

      patches.push(Patch { square, size: part.size, reading })
    }
  }

  var paints = sample.chart.swatches.map(swatch => sample.dot(sample.chart.column, swatch.row))
  for kind in ["sky", "land"] {
    readings = patches.map(patch => patch.reading).filter(reading => reading.kind == kind)
    if kind == "land" and readings.first() is some(first) { paints.push(first) }
    loop {
      var farthest: Dot? = none, gap = tolerance
      for reading in readings {
        (difference, _) = best_paint(paints, reading) else panic("each kind has a first paint")
        if difference > gap {
          farthest = reading
          gap = difference
        }
      }

      paints.push(farthest else break)
    }
  }

  var labels = List.filled(across * up, Text()), sizes = List.filled(paints.size, 0)
  for patch in patches {
    (_, number) = best_paint(paints, patch.reading) else panic("each kind has a paint")
    labels[patch.square] = "{labels[patch.square]}/{number}".trim_prefix("/")
    sizes[number - 1] += patch.size
  }

  var text = "Cloth {two_decimals(cloth, 1)} by {two_decimals(high * cloth, wide)} m, "
    + "in squares of {two_decimals(grid, 1)} m\n  paint  color    kind  across      up      area\n"
  for at, paint in paints {
    text.add("{"{at + 1}".pad_start(7)}  #{codec.hex(paint.levels)}  {paint.kind.pad_end(4)}")
    for halves in [paint.x, paint.y] {
      text.add(two_decimals(halves * cloth, 2 * wide).pad_start(8))
    }

    text.add("{two_decimals(sizes[at] * cloth * cloth, 100 * wide * wide).pad_start(10)}\n")
  }

  text.add("  squares")
  widest = labels.map(label => label.size).max() else 0
  for square, label in labels {
    if square % across == 0 { text.add("\n ") }
    text.add(" {if label.is_empty() { "-".pad_start(widest) } else { label.pad_start(widest) }}")
  }

  text.add("\n  across  skyline\n")
  for line in 0..=across {
    x = min(line * grid, cloth)
    top = sample.skyline_at(min(x * wide / cloth, wide - 1))
    text.add("{two_decimals(x, 1).pad_start(8)}{two_decimals(top * cloth, wide).pad_start(9)}\n")
  }

  text
}

test "a plan is printed just as the slow model has it, for drawn pictures, cloths and matches" {
  set_time_limit(120s)
  var rng = random.new(u64(each(0..10)))
  sample = Sample.drawn(edit rng)
  for _ in 0..20 {
    cloth = sample.drawn_cloth(edit rng)
    tolerance = Tolerance([0, 1, 4, 12, 40, 255][rng.below(6)])
    expect sample.plan(cloth, tolerance).to_text()
      == modeled(sample, cloth.width.units, cloth.side.units, tolerance)
  }
}
