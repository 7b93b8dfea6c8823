// Draws the lettered marks that show where the landings are in a section.
import markup
import ./landings { is_under_water }
import ./mark_places { Spot, arrange, radius }
import ./scene { Landing }
import ./sheet { Sheet }
import ./solve { Solution }

// A mark may move anywhere across the drawing, and as far down the page as `height`.
pub fn mark_landings(
  solution: Solution,
  landings: [Landing],
  sheet: Sheet,
  zoom: F64,
  height: F64,
) -> List<Html> {
  var positions = List<Size>(), floors = List<Spot>()
  for position, landing in landings {
    if is_under_water(solution, landing.region) { continue }
    (x, y) = sheet.locate(solution.grid, landing.region) else continue
    positions.push(position)
    floors.push(Spot { x: to_pixels(x * zoom), y: to_pixels(y * zoom) })
  }

  var lines = List<Html>(), marks = List<Html>()
  for at, place in arrange(floors, to_pixels(sheet.width * zoom), to_pixels(height)) {
    spot = place else continue
    if spot != floors[at] { lines.push(leader(floors[at], spot)) }
    marks.push(marker(positions[at], spot))
  }

  // No line is drawn over a mark.
  lines + marks
}

fn to_pixels(length: F64) -> Int {
  length.round().to_int() else panic("it's within the drawing")
}

// It's red, so that it shows on paper, on cut stone and in a black vault.
fn leader(floor: Spot, mark: Spot) -> Html {
  """
    <line x1="{floor.x}" y1="{floor.y}" x2="{mark.x}" y2="{mark.y}" stroke="#f0302a" stroke-width="2"/>
    """
}

pub fn marker(position: Size, spot: Spot) -> Html {
  """
    <g transform="translate({spot.x} {spot.y})"><circle r="{radius}" fill="white" stroke="#333"/>
    <text y="4" font-size="11" text-anchor="middle">{letters(position)}</text></g>
    """
}

// Counts as a spreadsheet's columns do. Numbers would clash with those in the landings' names.
pub fn letters(position: Size) -> Text {
  last = Char(u8('A' + position % 26))
  if position < 26 { "{last}" } else { "{letters(position / 26 - 1)}{last}" }
}

test letters {
  0   => "A"
  25  => "Z"
  26  => "AA"
  702 => "AAA"
}
