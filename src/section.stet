// Lays out the SVG page of a section: a cutaway to scale, with a chart of the landings beside it.
import markup
import ./bar_chart
import ./design { Lux }
import ./dots
import ./film { WellLit, hex, paper, to_color }
import ./marks { mark_landings }
import ./scene { Landing }
import ./sheet { Sheet }
import ./solve { Solution }
import ./space { Direction, Region }

// These are in the page's pixels.
const margin = 24.0
const drawing_size = 840.0
const caption_width = 160.0
const caption_height = 24.0

// `side` has been cut away to leave `shown`, and is where the viewer stands.
pub fn draw(
  solution: Solution,
  landings: [Landing],
  shown: Region,
  side: Direction,
  well_lit: WellLit? = none,
  fill: Lux = 0,
) -> Text {
  sheet = Sheet(shown, side)
  Layout { zoom, content_height, chart_left, caption_y, width, height } =
    Layout(sheet, landings.size, has_caption: fill > 0)
  marks = mark_landings(solution, landings, sheet, zoom, min(content_height, drawing_size))
  caption: Html = if caption_y is some(y) {
    "<text y=\"{y}\">fill light {fill.with_commas()} lux</text>"
  } else {
    ""
  }

  page: Html = """
    <svg xmlns="http://www.w3.org/2000/svg" width="{width}" height="{height}" viewBox="0 0 {width} {height}" font-family="sans-serif" font-size="13">
    <rect width="{width}" height="{height}" fill="{hex(to_color(paper))}"/>
    <g transform="translate({margin} {margin})">
    {dots.paint(solution, sheet, zoom, well_lit, fill)}
    {marks}{caption}
    <g transform="translate({chart_left} 0)">{bar_chart.draw(solution, landings)}</g>
    </g>
    </svg>

    """
  page.text()
}

data Layout {
  zoom: F64,            // pixels for each cell
  content_height: F64,  // of the drawing or the chart, whichever is taller
  chart_left: F64,
  caption_y: F64?,
  width: F64,
  height: F64,
}

// A caption has a line of its own at the foot of the page, so it covers and moves nothing.
fn Layout.new(sheet: Sheet, landing_count: Size, has_caption: Bool) -> Layout {
  zoom = drawing_size / max(sheet.width, sheet.height)
  chart_left = sheet.width * zoom + margin
  chart_room = if landing_count == 0 { 0.0 } else { bar_chart.width + margin }
  least_width = if has_caption { caption_width + 2.0 * margin } else { 0.0 }

  content_height = max(sheet.height * zoom, bar_chart.height(landing_count))
  foot = (2.0 * margin + content_height).ceil()
  Layout {
    zoom,
    content_height,
    chart_left,
    caption_y: if has_caption { foot - margin + 12.0 } else { none },
    width: max((margin + chart_left + chart_room).ceil(), least_width),
    height: if has_caption { foot + caption_height } else { foot },
  }
}
