// Draws a cutaway to scale as an SVG file, with a chart of the landings beside it.
import markup
import ./bar_chart
import ./design { Lux }
import ./dots
import ./film { WellLit, hex, paper, to_color }
import ./landings
import ./marks { mark_landings }
import ./scene { Landing }
import ./sheet { Sheet }
import ./solve { Solution }
import ./space { Direction, Region }

// These are in the page's pixels.
const margin = 24.0
const drawing_size = 840.0
const caption_width = 160.0
const caption_height = 24.0

// `side` has been cut away to leave `shown`, and is where the viewer stands.
pub fn draw(
  solution: Solution,
  landings: [Landing],
  shown: Region,
  side: Direction,
  well_lit: WellLit? = none,
  fill: Lux = 0,
) -> Text {
  sheet = Sheet(shown, side)
  zoom = drawing_size / max(sheet.width, sheet.height)
  content_height = max(sheet.height * zoom, bar_chart.height(landings.size))
  marks = mark_landings(solution, landings, sheet, zoom, min(content_height, drawing_size))

  chart_left = sheet.width * zoom + margin
  var width =
    (margin + chart_left + if landings.is_empty() { 0.0 } else { bar_chart.width + margin }).ceil()
  var height = (2.0 * margin + content_height).ceil()

  // The page grows to hold the caption, so nothing is covered or moved.
  var caption: Html = ""
  if fill > 0 {
    caption = "<text y=\"{height - margin + 12.0}\">fill light {fill.with_commas()} lux</text>"
    width = max(width, caption_width + 2.0 * margin)
    height += caption_height
  }

  page: Html = """
    <svg xmlns="http://www.w3.org/2000/svg" width="{width}" height="{height}" viewBox="0 0 {width} {height}" font-family="sans-serif" font-size="13">
    <rect width="{width}" height="{height}" fill="{hex(to_color(paper))}"/>
    <g transform="translate({margin} {margin})">
    {dots.paint(solution, sheet, zoom, well_lit, fill)}
    {marks}{caption}
    <g transform="translate({chart_left} 0)">{bar_chart.draw(solution, landings)}</g>
    </g>
    </svg>

    """
  page.text()
}
