// Draws a paint chart as an SVG card to pin up. On the left is the chart's column of the picture,
// and a line leads from each paint to its height there.
import markup
import ./chart { Chart, hex }

const width = 560
const margin = 32
const header_height = 100
const least_strip_height = 448
const least_swatch_pitch = 56

const strip_right = 172
const swatch_left = 252
const label_left = 388

pub fn draw(chart: Chart) -> Text {
  strip_height = max(least_strip_height, least_swatch_pitch * chart.swatches.size)
  height = header_height + strip_height + margin
  across = 100.0 * (F64(chart.column) + 0.5) / F64(chart.view.width)
  entries = List.filled_by(chart.swatches.size, index => entry(chart, index, strip_height))
  card: Html = """
    <svg xmlns="http://www.w3.org/2000/svg" width="{width}" height="{height}" font-family="sans-serif" fill="#222">
    <title>{chart.title()}</title>
    <rect width="{width}" height="{height}" fill="#f6f4ef"/>
    <text x="{margin}" y="48" font-size="22">{chart.title()}</text>
    <text x="{margin}" y="74" font-size="13" fill="#666">The sky {across.to_fixed(0)}% of the way across, with heights from the bottom edge</text>
    {strip(chart, strip_height)}
    {entries}</svg>

    """
  card.xml()
}

fn strip(chart: Chart, strip_height: Int) -> Html {
  var stops = List<Html>()
  for row, color in chart.strip {
    offset = chart.view.share_down(row)
    stops.push("<stop offset='{offset.to_fixed(5)}' stop-color='{hex(color)}'/>")
  }

  """
    <linearGradient id="sky" x2="0" y2="1">{stops}</linearGradient>
    <rect x="{margin}" y="{header_height}" width="{strip_right - margin}" height="{strip_height}" fill="url(#sky)"/>
    """
}

// The swatches are spaced evenly, however close their heights are.
fn entry(chart: Chart, index: Int, strip_height: Int) -> Html {
  swatch = chart.swatches[index]
  pitch = strip_height / chart.swatches.size
  top = header_height + index * pitch
  middle = top + pitch / 2 - 4
  on_strip =
    (F64(header_height) + F64(strip_height) * chart.view.share_down(swatch.row)).to_fixed(1)
  heights = chart.view.heights_of(swatch.row)
  """
    <path d="M{strip_right - 14} {on_strip}h28L{swatch_left - 14} {middle}h14" fill="none" stroke="#888"/>
    <rect x="{swatch_left}" y="{top}" width="120" height="{pitch - 8}" fill="{hex(swatch.color)}"/>
    <text x="{label_left}" y="{middle - 3}" font-family="monospace" font-size="17">{hex(swatch.color)}</text>
    <text x="{label_left}" y="{middle + 15}" font-size="13" fill="#666">{heights.degrees}°, {heights.percent_up}% up</text>

    """
}
