import ./camera { cut_away, distance_to }
import ./landings { Reading }
import ./samples { Cave, Hole, Place, cube_with, design_of, is_walled_in, scene_of, solved }

fn section_of(text: Str, side: Direction, at: Int) -> Text {
  solution = solved(text, splits: 0)
  shown = cut_away(solution.grid.bounds, side, at) else panic("some is left")
  draw(solution, scene_of(text).landings, shown, side)
}

// This cube's sheet is six cells each way, so a cell is 140 pixels and 16 dots.
const hollow_cube = cube_with([Hole { x: 2, y: 2, z: 2 }])
const vault = hollow_cube + "landing <vault> 2..3 2..3 2"

test "a sealed vault is black, and is marked where it is seen from each side" {
  from_west = section_of(vault, :west, 2)
  expect from_west.contains(`<path fill="#000000" d="M32 32h16v1H32M32 33h16`)
  expect from_west.contains("translate(350 350)")
  expect section_of(vault, :east, 3).contains("translate(490 350)")
  expect section_of(vault, :up, 3).contains("translate(490 350)")
}

test "a landing that is hidden or cut away is in the chart, but isn't marked" {
  svg = section_of(vault, :west, each(0, 3))
  expect svg.count("<circle") == 1
  expect svg.contains(">&lt;vault&gt;</text>") and svg.contains(">0 lux</text>")
}

test "a landing with only sky behind it is marked" {
  expect section_of(hollow_cube + "landing roof 0..4 0..4 4", :west, 2)
    .contains("translate(490 70)")
}

test "a landing under water isn't marked, even where it runs through a dry vault" {
  cube = cube_with([Hole { x: 2, y: 2, z: 2 }, Hole { x: 2, y: 0, z: 2 }])
  (span, circles) = each(("1..4", 2), ("0..4", 1))
  svg = section_of("{cube}water 4\nlanding floor 2..3 {span} 2", :west, 2)
  expect svg.count("<circle") == circles
}

test "a landing on a pool is marked just above the water" {
  cube = cube_with([Hole { x: 2, y: 2, z: 3 }, Hole { x: 2, y: 2, z: 2 }])
  svg = section_of("{cube}water 3\nlanding pool 2..3 2..3 3", :west, 2)
  expect svg.contains("translate(350 210)")
}

test "with no landings there is no chart, and no room is left for one" {
  solution = solved(cube_with([]), splits: 0)
  svg = draw(solution, [], solution.grid.bounds, :west)
  expect svg.contains(`viewBox="0 0 888 888"`) and not svg.contains("<text")
}

test "a bar stacks the sun, the sky and the bounced light to one scale" {
  pieces = bar(:dry(Reading { sun: 500.0, sky: 0.0, bounced: 250.0 }), 1000.0)
  expect pieces.map(piece => piece.text()) == [
    `<rect x="28.00" y="18" width="176.00" height="10" fill="#f2b01e"/>`,
    `<rect x="204.00" y="18" width="88.00" height="10" fill="#b5583a"/>`,
  ]
}

test letters {
  0   => "A"
  25  => "Z"
  26  => "AA"
  702 => "AAA"
}

test "in a plan, terraces that ring a pit are each marked on their own floor" {
  described = scene_of("""
    block white -4..5 -4..5 -4..0
    carve -2..3 -2..3 -1..0
    carve -1..2 -1..2 -3..0
    block white 0..1 0..1 -3..-2
    landing terrace -2..3 -2..3 -1
    landing around_the_pillar -1..2 -1..2 -3
    """)
  grid = Grid(described.design)
  sheet = Sheet(grid.bounds, :up)
  for landing in described.landings {
    (x, y) = sheet.locate(grid, landing.region) else panic("{landing.name} isn't marked")
    expect look(grid, grid.bounds, sheet.ray(x, y)) is :surface(hit)
      and landing.region.has(hit.face.cell)
  }
}

// Steps from a cell toward the viewer, with no rays.
fn is_floor_in_view(grid: Grid, shown: Region, side: Direction, cell: Cell) -> Bool {
  line = List.filled_by(6, steps => cell.plus(side.normal.times(steps)))
  shown.has(cell)
    and not grid.is_open(cell.minus(Cell(0, 0, 1)))
    and line.all(next => grid.is_open(next) or not shown.has(next))
}

test "a landing is marked if some of its floor is in view, and only on such a part" (
  holes: List<Hole>,
  side: Direction,
  at: Place,
  below: Place,
) {
  grid = Grid(design_of(cube_with(holes)))
  shown = cut_away(grid.bounds, side, at) else panic("some is left")
  in_view = List
    .filled_by(16, number => Cell(number % 4, number / 4, below + 1))
    .filter(cell => is_floor_in_view(grid, shown, side, cell))
  sheet = Sheet(shown, side)
  mark = sheet.locate(grid, Region { low: Cell(0, 0, below + 1), high: Cell(4, 4, below + 2) })
  expect (mark is none) == in_view.is_empty()
  if mark is some((x, y)) {
    expect in_view.any(cell => {
      distance_to(Region { low: cell, high: cell.plus(Cell(1, 1, 1)) }, sheet.ray(x, y)) is not none
    })
  }
}

test "the fill is named below the page as it was, which is widened if it's too narrow" {
  (design, plain_size, filled_size) = each(
    (cube_with([]), "888 888", "888 912"),
    ("block white 0..1 0..1 0..82", "78 888", "208 912"),
  )
  solution = solved(design, splits: 0)
  plain = draw(solution, [], solution.grid.bounds, :west)
  filled = draw(solution, [], solution.grid.bounds, :west, fill: 200_000)
  expect plain.contains("viewBox=\"0 0 {plain_size}\"") and not plain.contains("fill light")
  expect filled.contains("viewBox=\"0 0 {filled_size}\"")
  expect filled.contains(`<text y="876">fill light 200,000 lux</text>`)
}

test "at night the fill lights each surface that isn't walled in, and no other dot" (
  cave: Cave,
  level: Place,
  side: Direction,
  fill: Lux,
) {
  solution = solved("{cube_with(cave.holes())}water {level} #ffffff\nsky 0", splits: 0)
  grid = solution.grid
  sheet = Sheet(cut_away(grid.bounds, side, 2) else panic("half is left"), side)
  (unlit, filled) = (Glow(solution), Glow(solution, fill))
  for at in 0..36 {
    seen = look(grid, sheet.shown, sheet.ray(F64(at % 6) + 0.5, F64(at / 6) + 0.5))
    is_lit = fill > 0
      and seen is :surface(hit)
      and not is_walled_in(hit.face.cell, cell => not grid.is_open(cell))
    expected = if is_lit { "#cacaca" } else { hex(color_of(seen, unlit, Exposure(none, 0))) }
    expect hex(color_of(seen, filled, Exposure(none, fill))) == expected
  }
}

data Printed { letters: Text, x: Int, y: Int }

fn number_in(text: Str) -> Int { text.to_int() else panic("{text} isn't a whole number") }

// The marks in the drawing, which all come before the chart.
fn marks_in(svg: Str) -> List<Printed> {
  svg.cut_text(">sun<").0.split_text("<g transform=\"translate(").filter_map(part => {
    (place, rest) = part.cut_text(")\"><circle")
    (_, label) = (try rest).cut_text("\"middle\">")
    (x, y) = place.cut(' ')
    some(Printed { letters: (try label).cut('<').0, x: number_in(x), y: number_in(try y) })
  })
}

// Each is 9 pixels in radius.
fn Printed.overlaps(self, other: Printed) -> Bool {
  @letters != other.letters and F64(@x - other.x).hypot(F64(@y - other.y)) < 18.0
}

test "a far landing's mark doesn't hide a near one's" {
  text = """
    stone s #d9b382
    block s 0..12 0..4 -2..0
    landing near 6..8 0..4 0
    landing far 10..12 0..4 0
    """
  [near, far] = marks_in(section_of(text, :west, 6)) else panic("there are two marks")
  expect not near.overlaps(far)
}

// The two ends of each line in the drawing.
fn lines_in(svg: Str) -> List<List<Int>> {
  svg.split_text("<line ").list()[1..].map(line => {
    ["x1", "y1", "x2", "y2"].map(name => {
      number_in((line.cut_text("{name}=\"").1 else panic("a line has no {name}")).cut('"').0)
    })
  })
}

test "each mark is clear of the rest, and on its floor or joined to it, and moves only if it must" (
  cells: [Hole; 12],
  side: Direction,
) {
  // A pole sets the scale, so that the cells are from 42 pixels apart down to 6.
  height = each(17, 43, 44, 137)
  var text = "block white 0..4 0..4 -1..0\nblock white -1..0 -1..0 0..{height}\n"
  for cell in cells {
    text.add("landing l {cell.x}..{cell.x + 1} {cell.y}..{cell.y + 1} 0\n")
  }

  (described, solution) = (scene_of(text), solved(text, splits: 0))
  sheet = Sheet(solution.grid.bounds, side)
  zoom = 840.0 / max(sheet.width, sheet.height)
  var floors = List<Printed>()
  for position, landing in described.landings {
    (x, y) = sheet.locate(solution.grid, landing.region) else continue
    (across, down) = ((x * zoom).round().to_int_clamped(), (y * zoom).round().to_int_clamped())
    floors.push(Printed { letters: letters(position), x: across, y: down })
  }

  svg = draw(solution, described.landings, solution.grid.bounds, side, well_lit: WellLit(1.0))
  (marks, lines) = (marks_in(svg), lines_in(svg))
  expect marks.map(mark => mark.letters) == floors.map(floor => floor.letters)
  for at, mark in marks {
    floor = floors[at]
    expect not marks.any(other => mark.overlaps(other))
    expect mark == floor or lines.has([floor.x, floor.y, mark.x, mark.y])
    expect mark == floor or floors.any(other => floor.overlaps(other))

    // It's on the page, whose margin is 24, and to the left of the chart.
    expect -15 <= mark.x and F64(mark.x) <= sheet.width * zoom + 15.0 and -15 <= mark.y <= 855
  }

  expect lines.size == marks.count(mark => not floors.has(mark))
}
