// Paints what a section's sheet shows, as a grid of colored dots.
import markup
import ./camera { Seen, look }
import ./design { Color, Lux }
import ./film { Exposure, Meter, WellLit, cut_color, develop, hex, paper, to_color }
import ./glow { Glow }
import ./sheet { Sheet }
import ./solve { Solution }

// The drawing has about this many dots along its longer side, and at least one for each cell.
const dots_across = 900.0

// Makes one path for each color, with a rectangle for each run of dots in that color. Strokes would
// be shorter, but a browser draws thin ones as translucent, and black would turn gray.
pub fn paint(solution: Solution, sheet: Sheet, zoom: F64, well_lit: WellLit?, fill: Lux) -> Html {
  glow = Glow(solution, fill)
  per_cell = (dots_across / max(sheet.width, sheet.height)).floor().clamp(1.0, 16.0)
  rows = dot_centers(sheet.height, per_cell).map(y => {
    dot_centers(sheet.width, per_cell).map(x => look(solution.grid, sheet.shown, sheet.ray(x, y)))
  })

  exposure = Exposure(well_lit else meter_dots(glow, rows), fill)
  var outlines = Map<Color, Text>()
  for y, row in rows {
    var x = 0
    colors = row.map(seen => color_of(seen, glow, exposure))
    for run in colors.chunks_by(color => color) {
      outlines.get_or_insert(run[0], "").add("M{x} {y}h{run.size}v1H{x}")
      x += run.size
    }
  }

  var paths = List<Html>()
  for color, path in outlines { paths.push("<path fill=\"{hex(color)}\" d=\"{path}\"/>\n") }
  "<g transform=\"scale({zoom / per_cell})\" shape-rendering=\"crispEdges\">{paths}</g>"
}

fn meter_dots(glow: Glow, rows: [List<Seen>]) -> WellLit? {
  glows = rows.flat_map(row => row.filter_map(seen => if seen is :surface(hit) {
    some(glow.daylight_at(hit))
  } else {
    none
  }))

  Meter(glows).well_lit()
}

fn dot_centers(cells: F64, per_cell: F64) -> List<F64> {
  count = (cells * per_cell).to_int() else panic("both are whole numbers")
  List.filled_by(count, dot => (F64(dot) + 0.5) / per_cell)
}

fn color_of(seen: Seen, glow: Glow, exposure: Exposure) -> Color {
  // A dot that shows a sealed chamber is pure black.
  claim if glow.solution.is_black_where_sealed() and seen.is_sealed_in(glow.solution.grid) {
    result == Color { red: 0, green: 0, blue: 0 }
  }

  to_color(match seen {
    :surface(hit) => develop(glow.shine_at(hit), exposure)
    :cut(material) => cut_color(material)
    :nothing => paper
  })
}
