// Draws a cutaway to scale as an SVG file, with a chart of the landings beside it.
import markup
import ./design { Lux }
import ./dots
import ./film { WellLit, hex, paper, to_color }
import ./landings { Measurement, is_under_water, measure }
import ./marks { Spot, arrange, radius }
import ./report { describe }
import ./scene { Landing }
import ./sheet { Sheet }
import ./solve { Solution }
import ./space { Direction, Region }

// These are in the page's pixels.
const margin = 24.0
const drawing_size = 840.0
const chart_width = 380.0
const row_height = 40.0
const indent = 28.0
const caption_width = 160.0
const caption_height = 24.0

// `side` has been cut away to leave `shown`, and is where the viewer stands.
pub fn draw(
  solution: Solution,
  landings: [Landing],
  shown: Region,
  side: Direction,
  well_lit: WellLit? = none,
  fill: Lux = 0,
) -> Text {
  sheet = Sheet(shown, side)
  zoom = drawing_size / max(sheet.width, sheet.height)
  content_height = max(sheet.height * zoom, F64(landings.size + 1) * row_height)
  marks = mark_landings(solution, landings, sheet, zoom, min(content_height, drawing_size))

  chart_left = sheet.width * zoom + margin
  var width =
    (margin + chart_left + if landings.is_empty() { 0.0 } else { chart_width + margin }).ceil()
  var height = (2.0 * margin + content_height).ceil()

  // The page grows to hold the caption, so nothing is covered or moved.
  var caption: Html = ""
  if fill > 0 {
    caption = "<text y=\"{height - margin + 12.0}\">fill light {fill.with_commas()} lux</text>"
    width = max(width, caption_width + 2.0 * margin)
    height += caption_height
  }

  page: Html = """
    <svg xmlns="http://www.w3.org/2000/svg" width="{width}" height="{height}" viewBox="0 0 {width} {height}" font-family="sans-serif" font-size="13">
    <rect width="{width}" height="{height}" fill="{hex(to_color(paper))}"/>
    <g transform="translate({margin} {margin})">
    {dots.paint(solution, sheet, zoom, well_lit, fill)}
    {marks}{caption}
    <g transform="translate({chart_left} 0)">{chart(solution, landings)}</g>
    </g>
    </svg>

    """
  page.text()
}

// A mark may move anywhere across the drawing, and as far down the page as `height`.
fn mark_landings(
  solution: Solution,
  landings: [Landing],
  sheet: Sheet,
  zoom: F64,
  height: F64,
) -> List<Html> {
  var positions = List<Size>(), floors = List<Spot>()
  for position, landing in landings {
    if is_under_water(solution, landing.region) { continue }
    (x, y) = sheet.locate(solution.grid, landing.region) else continue
    positions.push(position)
    floors.push(Spot { x: to_pixels(x * zoom), y: to_pixels(y * zoom) })
  }

  var lines = List<Html>(), marks = List<Html>()
  for at, place in arrange(floors, to_pixels(sheet.width * zoom), to_pixels(height)) {
    spot = place else continue
    if spot != floors[at] { lines.push(leader(floors[at], spot)) }
    marks.push(marker(positions[at], spot))
  }

  // No line is drawn over a mark.
  lines + marks
}

fn to_pixels(length: F64) -> Int {
  length.round().to_int() else panic("it's within the drawing")
}

table Source | color: Str {
  sun        | "#f2b01e"
  sky        | "#5b9bd5"
  bounced    | "#b5583a"
}

fn chart(solution: Solution, landings: [Landing]) -> List<Html> {
  if landings.is_empty() { return [] }

  var parts = List<Html>()
  for source in Source.all {
    x = indent + 70.0 * F64(Int(source))
    parts.push("""
      <rect x="{x}" y="4" width="12" height="12" fill="{source.color}"/><text x="{x + 18.0}" y="14">{source.name}</text>
      """)
  }

  measurements = landings.map(landing => measure(solution, landing))
  var brightest = 0.0
  for measurement in measurements {
    if measurement is :dry(reading) { brightest = max(brightest, reading.lux()) }
  }

  for position, measurement in measurements {
    parts.push("""
      <g transform="translate(0 {F64(position + 1) * row_height})">
      {marker(position, Spot { x: 10, y: 14 })}<text x="{indent}" y="12">{landings[position].name}</text>
      <text x="{chart_width}" y="12" text-anchor="end">{describe(measurement)}</text>
      {bar(measurement, brightest)}</g>
      """)
  }

  parts
}

fn bar(measurement: Measurement, brightest: F64) -> List<Html> {
  :dry(reading) = measurement else return []
  var pieces = List<Html>(), x = indent
  for (source, lux) in [
    (Source.sun, reading.sun),
    (Source.sky, reading.sky),
    (Source.bounced, reading.bounced),
  ] {
    if lux == 0.0 { continue }
    width = (chart_width - indent) * lux / brightest
    pieces.push("""
      <rect x="{x.to_fixed(2)}" y="18" width="{width.to_fixed(2)}" height="10" fill="{source.color}"/>
      """)
    x += width
  }

  pieces
}

// It's red, so that it shows on paper, on cut stone and in a black vault.
fn leader(floor: Spot, mark: Spot) -> Html {
  """
    <line x1="{floor.x}" y1="{floor.y}" x2="{mark.x}" y2="{mark.y}" stroke="#f0302a" stroke-width="2"/>
    """
}

fn marker(position: Size, spot: Spot) -> Html {
  """
    <g transform="translate({spot.x} {spot.y})"><circle r="{radius}" fill="white" stroke="#333"/>
    <text y="4" font-size="11" text-anchor="middle">{letters(position)}</text></g>
    """
}

// Counts as a spreadsheet's columns do. Numbers would clash with those in the landings' names.
fn letters(position: Size) -> Text {
  last = Char(u8('A' + position % 26))
  if position < 26 { "{last}" } else { "{letters(position / 26 - 1)}{last}" }
}
