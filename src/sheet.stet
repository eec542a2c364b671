// Draws a plan as an SVG sheet to carry to the cloth, with a key of its paints below.
import markup
import vectors { Vec2, vec2 }
import ./chart
import ./cloth { Block, Cloth, Meters }
import ./numbering
import ./parts { Kind, Run }
import ./pen { Stroke }
import ./plan { Plan }

const margin = 80
const header_height = 140
const least_width = 760

// The cloth is drawn at least this long, and longer if its squares need the room for their numbers.
const least_cloth_length = 1000.0
const digit_width = 9
const number_padding = 5
const number_height = 16.0

const key_entry_width = 280
const key_entry_height = 28

// The cloth on the sheet, where `scale` is the length of one of the picture's pixels.
type Frame { cloth: Cloth, scale: F64, number_size: Vec2<F64> }

fn Frame.of(plan: Plan) -> Frame {
  cloth = plan.cloth
  number_size = vec2(F64(digit_width * "{plan.paints.size}".size + number_padding), number_height)
  least_square_side = max(number_size.x, numbering.lines_per_square * number_size.y)
  longer_side = F64(max(cloth.view.width, cloth.view.height))
  scale = max(least_cloth_length / longer_side, least_square_side / cloth.pixels_in(cloth.side))
  Frame { cloth, scale, number_size }
}

fn Frame.width(self) -> F64 { F64(@cloth.view.width) * @scale }

fn Frame.height(self) -> F64 { F64(@cloth.view.height) * @scale }

fn Frame.length_of(self, length: Meters) -> F64 { @cloth.pixels_in(length) * @scale }

fn whole(length: F64) -> Int { length.ceil().to_int() else panic("a length is a number") }

pub fn draw(plan: Plan) -> Text {
  frame = Frame.of(plan)
  width = max(least_width, whole(frame.width()) + 2 * margin)
  key_top = header_height + whole(frame.height()) + 60
  key_rows = plan.paints.size.ceil_div((width - 2 * margin) / key_entry_width)
  height = key_top + key_rows * key_entry_height + 40

  // The inner picture is measured in the panorama's pixels.
  view = plan.cloth.view
  drawing: Html = """
    <title>{plan.title}</title>
    <rect width="{width}" height="{height}" fill="#fff"/>
    <text x="{margin}" y="40" font-size="22">{plan.title}</text>
    <text x="{margin}" y="62">{plan.heading()}</text>
    <text x="{margin}" y="80" fill="#666">Black numbers are sky, white ones are land, and any red outline is the sun.</text>
    <g transform="translate({margin} {header_height})">
    <svg width="{frame.width().to_fixed(3)}" height="{frame.height().to_fixed(3)}" viewBox="0 0 {view.width} {view.height}" preserveAspectRatio="none">
    <g id="parts" shape-rendering="crispEdges">
    {fills(plan)}</g>
    {edged_line("crest", path_of(plan.crest_outline), "#000", 1.5 / frame.scale)}
    {edged_line("skyline", skyline_path(plan), "#000", 1.5 / frame.scale)}
    {edged_line("sun", path_of(plan.sun_outline), "#c40", 1.5 / frame.scale)}
    </svg>
    {grid(frame)}<g id="numbers" font-weight="bold" text-anchor="middle" stroke-width="3" stroke-linejoin="round" paint-order="stroke">
    {numbers(plan, frame)}</g>
    </g>
    <g id="key" transform="translate({margin} {key_top})">
    {key(plan, key_rows)}</g>
    """

  // Without the style, a browser would crop the sheet when it's printed. An Html can't hold one
  // inside an svg, so this outer part is plain text.
  page = if width > height { "landscape" } else { "portrait" }
  """
    <svg xmlns="http://www.w3.org/2000/svg" width="{width}" height="{height}" viewBox="0 0 {width} {height}" font-family="sans-serif" font-size="13" fill="#222">
    <style>@page \{ size: {page} } @media print \{ :root \{ width: 100%; height: 100% } }</style>
    {drawing.xml()}
    </svg>

    """
}

fn fills(plan: Plan) -> List<Html> {
  plan.coats.map(coat => {
    boxes = blocks_of(coat.part.runs + coat.junction).map(block => {
      "M{block.left} {block.top}H{block.right}V{block.bottom}H{block.left}z"
    })

    fill: Html = "<path d='{boxes.join("")}' fill='{chart.hex(plan.paints[coat.paint].color)}'/>\n"
    fill
  })
}

// Stacks each run on the one before if they line up, so that a whole square is one block.
fn blocks_of(runs: [Run]) -> List<Block> {
  var blocks = List<Block>()
  for run in runs {
    if edit blocks.last() is some(block)
        and (block.left, block.right, block.bottom) == (run.left, run.right, run.row) {
      block.bottom += 1
    } else {
      blocks.push(Block { left: run.left, right: run.right, top: run.row, bottom: run.row + 1 })
    }
  }

  blocks
}

// Steps along the top of every column's land.
fn skyline_path(plan: Plan) -> Text {
  var path = "", right = 0
  for level in plan.skyline.chunks_by(height => height) {
    y = plan.cloth.view.height - level[0]
    path.add(if right == 0 { "M0 {y}" } else { "V{y}" })
    right += level.size
    path.add("H{right}")
  }

  path
}

fn path_of(strokes: [Stroke]) -> Text {
  var path = ""
  for stroke in strokes {
    path.add("M{stroke.map(point => "{point.x.to_fixed(3)} {point.y.to_fixed(3)}").join("L")}")
  }

  path
}

// A line with a white edge, which shows on any paint.
fn edged_line(name: Str, path: Str, color: Str, width: F64) -> Html {
  """
    <g id="{name}" fill="none" stroke-linejoin="round">
    <path d="{path}" stroke="#fff" stroke-width="{2.0 * width}" stroke-opacity="0.6"/>
    <path d="{path}" stroke="{color}" stroke-width="{width}"/>
    </g>

    """
}

fn grid(frame: Frame) -> Html {
  cloth = frame.cloth
  (width, height) = (frame.width(), frame.height())
  var path = "", labels = List<Html>()
  for mark in marks(frame, cloth.squares_across(), cloth.view.width, 44.0) {
    path.add("M{mark.line_at.to_fixed(2)} 0V{(height + 5.0).to_fixed(2)}")
    labels.push(
      "<text x='{mark.label_at.to_fixed(1)}' y='{(height + 20.0).to_fixed(1)}' text-anchor='middle'>{mark.label}</text>\n"
    )
  }

  for mark in marks(frame, cloth.squares_up(), cloth.view.height, 14.0) {
    path.add("M-5 {(height - mark.line_at).to_fixed(2)}H{width.to_fixed(2)}")
    labels.push(
      "<text x='-9' y='{(height - mark.label_at + 4.0).to_fixed(1)}' text-anchor='end'>{mark.label}</text>\n"
    )
  }

  """
    {edged_line("grid", path, "#444", 0.75)}<g id="meters" font-size="11">
    {labels}<text x="-9" y="{(height + 36.0).to_fixed(1)}" text-anchor="end">meters</text>
    </g>

    """
}

// A line of the grid and its label, as distances on the sheet from the cloth's bottom left corner.
type Mark { line_at: F64, label: Text, label_at: F64 }

// Where the last square is cut short, the edge's label moves out to leave `room` for the one
// before.
fn marks(frame: Frame, squares: Int, pixels: Int, room: F64) -> List<Mark> {
  lines = List.filled_by(squares, square => {
    meters = frame.cloth.side * square
    Mark {
      line_at: frame.length_of(meters),
      label: meters.text(),
      label_at: frame.length_of(meters),
    }
  })

  edge = F64(pixels) * frame.scale
  label_at = max(edge, lines[squares - 1].label_at + room)
  lines + [Mark { line_at: edge, label: frame.cloth.length_of(pixels).text(), label_at }]
}

// Each number has an edge that contrasts with it, so it can be read on any paint. The two kinds are
// opposite, because a sliver of a part can't hold all of its number.
table inks(kind: Kind) -> (Str, Str) {
  :sky  => ("#000", "#fff")
  :land => ("#fff", "#000")
}

fn numbers(plan: Plan, frame: Frame) -> List<Html> {
  sun_outline = plan.sun_outline.flat_map(stroke => stroke)
  var texts = List<Html>()
  for coats in plan.coats.chunks_by(coat => coat.part.square) {
    places = numbering.place(
      plan.cloth,
      coats.map(coat => coat.part),
      frame.number_size / frame.scale,
      sun_outline,
    )
    for at, coat in coats {
      (ink, edge) = inks(coat.part.reading.kind)
      baseline = places[at] * frame.scale + vec2(0.0, 4.5)
      texts.push(
        "<text x='{baseline.x.to_fixed(1)}' y='{baseline.y.to_fixed(1)}' fill='{ink}' stroke='{edge}'>{coat.number()}</text>\n"
      )
    }
  }

  texts
}

// The paints go down each column in turn.
fn key(plan: Plan, rows: Int) -> List<Html> {
  areas = plan.areas()
  var entries = List<Html>()
  for at, paint in plan.paints {
    (x, y) = (at / rows * key_entry_width, at % rows * key_entry_height)
    entries.push("""
      <text x="{x + 40}" y="{y + 16}" text-anchor="end" font-weight="bold">{at + 1}</text>
      <rect x="{x + 48}" y="{y}" width="36" height="22" fill="{chart.hex(paint.color)}" stroke="#888"/>
      <text x="{x + 92}" y="{y + 16}" font-family="monospace" font-size="12">{chart.hex(paint.color)} {paint.kind.name} {areas[at].text()} m²</text>

      """)
  }

  entries
}
