// These tests read back what a sheet shows.
import random { Rng }
import vectors { vec3 }
import ./disc
import ./fixtures { cliff, cliff_view, profile_of, scene_of }
import ./plan_model { dot_at, skyline_at }
import ./planet
import ./profile { Profile }
import ./samples { Sample }
import ./view { View }

// Calls `check` with drawn plans, and their sheets.
fn for_drawn_sheets(check: fn(Sample, Plan, Str)) {
  var rng = random.new(u64(each(0..6)))
  sample = Sample.drawn(edit rng)
  for _ in 0..10 {
    plan = sample.plan(sample.drawn_cloth(edit rng), 2)
    check(sample, plan, draw(plan))
  }
}

// The elements of a group, which are each on a line.
fn elements_of(svg: Str, id: Str) -> List<Text> {
  rest = svg.cut_text("<g id=\"{id}\"").1 else panic("the sheet has no {id}")
  rest.cut_text("</g>").0.lines()[1..].map(line => line.replace("'", "\""))
}

fn attribute(element: Str, name: Str) -> Text {
  rest = element.cut_text(" {name}=\"").1 else panic("{element} has no {name}")
  "{rest.cut('"').0}"
}

fn number(element: Str, name: Str) -> F64 {
  attribute(element, name).to_float() else panic("{name} isn't a number")
}

fn content(element: Str) -> Text { "{(element.cut('>').1 else "").cut('<').0}" }

// The points of each stroke of a path.
fn strokes_of(element: Str) -> List<Stroke> {
  var path = attribute(element, "d"), strokes = List<Stroke>(), point = vec2(0.0, 0.0)
  for letter in ["M", "H", "V", "L"] { path = path.replace(letter, ";{letter}") }
  for command in path.split(';').list()[1..] {
    point = match command[1..].trim_suffix("z").words().filter_map(word => word.to_float()) {
      [x] if command[0] == 'H' => vec2(x, point.y)
      [y] if command[0] == 'V' => vec2(point.x, y)
      [x, y] => vec2(x, y)
      else => panic("{command} has the wrong numbers")
    }

    if command[0] == 'M' { strokes.push([point]) } else { strokes[strokes.size - 1].push(point) }
  }

  strokes
}

// The size of the cloth as it's drawn.
fn drawn_size(svg: Str) -> (F64, F64) {
  inner = svg.lines().first_where(line => line.starts_with("<svg width")) else panic("no cloth")
  (number(inner, "width"), number(inner, "height"))
}

fn pixel_corner(point: Vec2<F64>) -> (Int, Int) {
  (point.x.to_int() else panic("it's whole"), point.y.to_int() else panic("it's whole"))
}

// The color of each pixel that's filled, by its column and row. None may be filled twice.
fn fills_of(svg: Str) -> Map<(Int, Int), Text> {
  var filled = Map<(Int, Int), Text>()
  for element in elements_of(svg, "parts") {
    for box in strokes_of(element) {
      [(left, top), (right, _), (_, bottom), back] =
        box.map(point => pixel_corner(point)) else panic("a box has four corners")
      expect back == (left, bottom)
      for row in top..bottom {
        for column in left..right {
          expect not filled.has((column, row))
          filled[(column, row)] = attribute(element, "fill")
        }
      }
    }
  }

  filled
}

test "each pixel of a part is filled once with its paint, each where ridge meets ground with the land's, and no other is" {
  set_time_limit(120s)
  for_drawn_sheets((sample, plan, svg) => {
    view = plan.cloth.view
    expect svg.contains("viewBox=\"0 0 {view.width} {view.height}\"")
    filled = fills_of(svg)
    for row in 0..view.height {
      for column in 0..view.width {
        dot = dot_at(sample, column, row)
        side = 2 * view.width * plan.cloth.side.units
        square = cloth.Square {
          across: dot.x * plan.cloth.width.units / side,
          up: dot.y * plan.cloth.width.units / side,
        }

        kind = if dot.is_junction { "land" } else { dot.kind[..] }
        coat = plan.coats.first_where(
          it => it.part.square == square and plan.paints[it.paint].kind.name == kind
        )
        expect dot.is_junction or (coat is none) == (dot.kind == "neither")
        expect filled.get((column, row)) == coat.map(it => chart.hex(plan.paints[it.paint].color))
      }
    }
  })
}

test "a pixel where ridge meets ground has its square's land paint, and stays white in a square with none" {
  (scene, view) = (cliff(), cliff_view())
  expect kinds_shown(Sample.of(scene, view, 30.0, 0.0).plan(Cloth.of(view, 1, 0.5), 0)) == [
    "ssssssssss",
    "ssssssssss",
    "......ssss",
    "lllll.ssss",
    "lllll.ssss",
    "lllll.....",
    "llllllllll",
    "llllllllll",
    "llllllllll",
    "llllllllll",
  ]

  // Here the last square of rows 6 and 7 holds only the cliff's edge, so it has no land part.
  narrow = View.of(3, 6.0, -10.0, 10.0) else panic("it has 10 rows")
  plan = Sample.of(scene, narrow, 30.0, 0.0).plan(Cloth.of(narrow, 3, 2), 0)
  expect kinds_shown(plan)[6..] == ["ll.", "ll.", "lll", "lll"]
}

// Draws each pixel of the sheet as the first letter of its paint's kind, or a dot if it's white.
fn kinds_shown(plan: Plan) -> List<Text> {
  filled = fills_of(draw(plan))
  List.filled_by(plan.cloth.view.height, row => {
    var letters = ""
    for column in 0..plan.cloth.view.width {
      paint = plan.paints.first_where(it => filled.get((column, row)) == chart.hex(it.color))
      letters.add(if paint is some(shown) { shown.kind.name[..1] } else { "." })
    }

    letters
  })
}

test "the cloth and its grid are to scale, and each line has its meters clear of the next" {
  set_time_limit(120s)
  for_drawn_sheets((_, plan, svg) => {
    (width, height) = drawn_size(svg)
    view = plan.cloth.view
    expect (width / height).is_near(F64(view.width) / F64(view.height), 1e-4)

    per_meter = width / F64(plan.cloth.width)
    lines = strokes_of(elements_of(svg, "grid")[1])
    labels = elements_of(svg, "meters")
    uprights = plan.cloth.squares_across() + 1
    expect lines.size == uprights + plan.cloth.squares_up() + 1 and labels.size == lines.size + 1
    for at, line in lines {
      (step, drawn, length, axis, room) = if at < uprights {
        (at, line[0].x, width, "x", 43.0)
      } else {
        (at - uprights, height - line[0].y, height, "y", 13.0)
      }

      meters = min(F64(step) * F64(plan.cloth.side), length / per_meter)
      expect drawn.is_near(meters * per_meter, 0.02)
      expect content(labels[at]).to_float() is some(label) and label.is_near(meters, 0.0051)
      expect step == 0 or (number(labels[at], axis) - number(labels[at - 1], axis)).abs() > room
    }
  })
}

test "the skyline is drawn for every column, and the sun's outline where it was found" {
  set_time_limit(120s)
  for_drawn_sheets((sample, plan, svg) => {
    // The path has the two ends of each level stretch in turn.
    [steps] = strokes_of(elements_of(svg, "skyline")[1]) else panic("it's one stroke")
    var heights = List<F64>()
    for ends in steps.chunks(2) {
      while F64(heights.size) < ends[1].x { heights.push(F64(plan.cloth.view.height) - ends[0].y) }
    }

    expect steps[0].x == 0.0
    expect heights
      == List.filled_by(plan.cloth.view.width, column => F64(skyline_at(sample, column)))

    found = disc.outline(sample.scene, plan.cloth.view, sample.chart.shot.sun)
    expect strokes_of(elements_of(svg, "sun")[1])
      == found.map(stroke => stroke.map(point => vec2(point.x.round_to(3), point.y.round_to(3))))
  })
}

// A straight piece of a line, in pixels from the picture's top left.
type Segment { from: Vec2<F64>, to: Vec2<F64> }

fn Segment.is_near(self, point: Vec2<F64>) -> Bool {
  along = @to - @from
  share = if @to == @from { 0.0 } else { (point - @from).dot(along) / along.length_squared() }
  (@from.mix(@to, share.clamp(0.0, 1.0)) - point).length() <= 2.0
}

// All of the sheet's black lines, which are those that outline the land.
fn land_lines(svg: Str) -> List<Segment> {
  svg.lines()
    .filter(line => line.starts_with("<path") and line.contains("stroke=\"#000\""))
    .flat_map(element => segments_in(strokes_of(element)))
}

fn segments_in(strokes: [Stroke]) -> List<Segment> {
  strokes.flat_map(stroke => {
    List.filled_by(stroke.size - 1, at => Segment { from: stroke[at], to: stroke[at + 1] })
  })
}

test "a ridge below the horizon has its crest drawn, even in fog, but not its foot" {
  set_time_limit(120s)
  scene = scene_of(
    "-6000 0\n-2000 700\n0 400\n2000 650\n6000 0",
    distance: 10_000.0,
    eye_height: 900.0,
    fog_height: 200.0,
    haze: 1.5,
  )
  view = View.of(800, 80.0, -6.0, 0.0) else panic("it has 60 rows")
  lines = land_lines(draw(Sample.of(scene, view, 6.0, 0.0).plan(Cloth.of(view, 8, 1), 12)))

  // A pixel is a centimeter. On a cloth that went down to -10 degrees, the top would be 1 m up.
  for (across, up, is_drawn) in [(287.0, 88.0, true), (400.0, 71.0, true), (400.0, 48.0, false)] {
    expect lines.any(line => line.is_near(vec2(across, 100.0 - up))) == is_drawn
  }
}

test "a cliff that rises far above the painter is drawn down to the ground" {
  scene = scene_of("0 3000\n5000 3000", distance: 2_000.0)
  view = View.of(20, 20.0, -20.0, 5.0) else panic("it has 25 rows")
  lines = land_lines(draw(Sample.of(scene, view, 6.0, 0.0).plan(Cloth.of(view, 1, 1), 12)))

  // Its foot is 14 degrees down, which is 19 pixels from the top.
  for y in [0.0, 5.0, 10.0, 15.0, 19.0, 22.0] {
    expect lines.any(line => line.is_near(vec2(10.0, y))) == (y <= 19.0)
  }
}

// It may have cliffs at its ends, stretches with no height, and very thin spires and notches.
fn drawn_points(edit rng: Rng) -> Text {
  var text = "", position = -rng.below(5_000)
  for _ in 0..10 {
    text.add("{position} {max(rng.below(2_000) - 600, 0)}\n")
    position += 1 + rng.below([10, 2_000][rng.below(2)])
  }

  text
}

// A slow model of the crest and the cliffs, wherever they're above the ground and not behind the
// planet. It walks along the profile in short steps, and shares nothing of the program's ridge.
fn crest_in_sight(crest: Profile, distance: F64, eye_height: F64, view: View) -> List<Segment> {
  stations = crest.stations.map(it => vec2(F64(it.position), F64(it.height)))
  corners = [vec2(stations[0].x, 0.0)] + stations + [vec2(stations[stations.size - 1].x, 0.0)]
  eye = planet.overhead(eye_height)
  var segments = List<Segment>()
  for i in 1..corners.size {
    steps = List.filled_by(101, step => {
      spot = corners[i - 1].mix(corners[i], F64(step) / 100.0)
      z = ((planet.radius + spot.y).powi(2) - spot.x.powi(2) - distance.powi(2)).sqrt()
      offset = vec3(spot.x, distance, z) - eye
      ray = planet.Ray { origin: eye, direction: offset / offset.length() }
      is_seen = spot.y > 0.0 and offset.length() < (ray.distance_to_ground() else F64.infinity())
      (view.place_of(ray.direction), is_seen)
    })

    for at in 1..steps.size {
      ((from, is_from_seen), (to, is_to_seen)) = (steps[at - 1], steps[at])
      if is_from_seen or is_to_seen { segments.push(Segment { from, to }) }
    }
  }

  segments
}

// The points of these lines that are in the picture, and over two pixels from all of the others.
fn strays(lines: [Segment], others: [Segment], view: View) -> List<Vec2<F64>> {
  lines.flat_map(line => [line.from, line.from.mix(line.to, 0.5), line.to]).filter(point => {
    0.0 <= point.x <= F64(view.width)
      and 0.0 <= point.y <= F64(view.height)
      and not others.any(other => other.is_near(point))
  })
}

test "all of the crest that's in view is drawn, against sky or ground, and no other line is added" {
  set_time_limit(120s)
  var rng = random.new(u64(each(0..10))), judged = 0
  points = drawn_points(edit rng)
  distance = 1_000.0 * F64(100.0).pow(rng.float().powi(2))
  eye_height = F64(8_000.0).pow(rng.float().sqrt())
  scene = scene_of(points, distance, eye_height, fog_height: 300.0)
  while judged < 4 {
    span = 3.0 * F64(120.0).pow(rng.float())
    height = min(span * (0.3 + rng.float()), 90.0)
    top = height * rng.float()
    view = View.of(60, span, top - height, top) else panic("it has rows")
    if chart.sky_rows(scene, view, planet.direction(-9.0, 0.0), 1).is_empty() { continue }

    svg = draw(Sample.of(scene, view, -9.0, 0.0).plan(Cloth.of(view, 8, 2), 255))
    (lines, skyline) = (land_lines(svg), segments_in(strokes_of(elements_of(svg, "skyline")[1])))
    modeled = crest_in_sight(profile_of(points), distance, eye_height, view)
    expect strays(modeled, lines, view).first() is none
    expect strays(lines.filter(line => not skyline.has(line)), modeled, view).first() is none
    judged += 1
  }
}

test "each part has its number in its square, clear of all the others, and on the part if that's large" {
  set_time_limit(120s)
  for_drawn_sheets((_, plan, svg) => {
    (width, height) = drawn_size(svg)
    scale = width / F64(plan.cloth.view.width)
    side = width * F64(plan.cloth.side) / F64(plan.cloth.width)
    texts = elements_of(svg, "numbers")
    middles = texts.map(text => (number(text, "x"), number(text, "y") - 4.5))
    expect texts.map(text => content(text)) == plan.coats.map(coat => "{coat.paint + 1}")
    for at, coat in plan.coats {
      (x, y) = middles[at]
      part = coat.part
      expect attribute(texts[at], "fill") == if part.reading.kind == :sky { "#000" } else { "#fff" }
      expect (x / side).to_int() == part.square.across
        and ((height - y) / side).to_int() == part.square.up
      expect x < width + 30.0 and y > -45.0

      // A bold digit of 13 pixels is about 9 wide and 10 high.
      room = 9.0 * F64("{plan.paints.size}".size)
      expect middles[..at].all(other => (other.0 - x).abs() > room or (other.1 - y).abs() > 15.0)
      if F64(part.pixel_count()) * scale * scale > 0.7 * side * side {
        expect part.runs.any(run => {
          F64(run.left) <= x / scale <= F64(run.right)
            and F64(run.row) <= y / scale <= F64(run.row + 1)
        })
      }
    }
  })
}

test "a number doesn't hide a sun that the picture's pixels have missed" {
  scene = scene_of("-5000 100\n5000 100")
  view = View.of(10, 80.0, 5.0, 85.0) else panic("it has 10 rows")
  plan = Sample.of(scene, view, 45.5, 0.8).plan(Cloth.of(view, 1, 1), 12)
  expect plan.coats[0].part.pixel_count() == 100 and not plan.sun_outline.is_empty()

  // The sun is 10 to the right of the middle, and 6 above.
  [text] = elements_of(draw(plan), "numbers") else panic("there's one part")
  expect (number(text, "x") - 510.0).abs() > 20.0 or (number(text, "y") - 494.0).abs() > 20.0
}

test "the printed page is turned to suit the sheet, so that its numbers are as large as they can be" {
  scene = scene_of("-5000 100\n5000 100")
  for (top, page) in [(20.0, "landscape"), (80.0, "portrait")] {
    view = View.of(10, 40.0, 0.0, top) else panic("it has rows")
    plan = Sample.of(scene, view, 10.0, 0.0).plan(Cloth.of(view, 1, 1), 12)
    expect draw(plan).contains("@page \{ size: {page} }")
  }
}
