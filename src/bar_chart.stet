// Draws the chart beside a section: a bar for each landing, divided by how its light came.
import markup
import ./landings { Measurement, measure }
import ./mark_places { Spot }
import ./marks { marker }
import ./report { describe }
import ./scene { Landing }
import ./solve { Solution }

// These are in the page's pixels.
pub const width = 380.0
const row_height = 40.0
const indent = 28.0

table Source | color: Str {
  sun        | "#f2b01e"
  sky        | "#5b9bd5"
  bounced    | "#b5583a"
}

// There's a row for the key, and one for each landing.
pub fn height(landing_count: Size) -> F64 { F64(landing_count + 1) * row_height }

pub fn draw(solution: Solution, landings: [Landing]) -> List<Html> {
  if landings.is_empty() { return [] }

  var parts = List<Html>()
  for source in Source.all {
    x = indent + 70.0 * F64(Int(source))
    parts.push("""
      <rect x="{x}" y="4" width="12" height="12" fill="{source.color}"/><text x="{x + 18.0}" y="14">{source.name}</text>
      """)
  }

  measurements = landings.map(landing => measure(solution, landing))
  var brightest = 0.0
  for measurement in measurements {
    if measurement is :dry(reading) { brightest = max(brightest, reading.lux()) }
  }

  for position, measurement in measurements {
    parts.push("""
      <g transform="translate(0 {F64(position + 1) * row_height})">
      {marker(position, Spot { x: 10, y: 14 })}<text x="{indent}" y="12">{landings[position].name}</text>
      <text x="{width}" y="12" text-anchor="end">{describe(measurement)}</text>
      {bar(measurement, brightest)}</g>
      """)
  }

  parts
}

fn bar(measurement: Measurement, brightest: F64) -> List<Html> {
  :dry(reading) = measurement else return []
  var pieces = List<Html>(), x = indent
  for (source, lux) in [
    (Source.sun, reading.sun),
    (Source.sky, reading.sky),
    (Source.bounced, reading.bounced),
  ] {
    if lux == 0.0 { continue }
    length = (width - indent) * lux / brightest
    pieces.push("""
      <rect x="{x.to_fixed(2)}" y="18" width="{length.to_fixed(2)}" height="10" fill="{source.color}"/>
      """)
    x += length
  }

  pieces
}
