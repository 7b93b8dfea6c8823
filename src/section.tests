import ./camera { cut_away }
import ./marks { letters }
import ./samples { Hole, cube_with, scene_of, solved }

fn section_of(text: Str, side: Direction, at: Int) -> Text {
  solution = solved(text, splits: 0)
  shown = cut_away(solution.grid.bounds, side, at) else panic("some is left")
  draw(solution, scene_of(text).landings, shown, side)
}

// This cube's sheet is six cells each way, so a cell is 140 pixels and 16 dots.
const hollow_cube = cube_with([Hole { x: 2, y: 2, z: 2 }])
const vault = hollow_cube + "landing <vault> 2..3 2..3 2"

test "a sealed vault is black, and is marked where it is seen from each side" {
  from_west = section_of(vault, :west, 2)
  expect from_west.contains(`<path fill="#000000" d="M32 32h16v1H32M32 33h16`)
  expect from_west.contains("translate(350 350)")
  expect section_of(vault, :east, 3).contains("translate(490 350)")
  expect section_of(vault, :up, 3).contains("translate(490 350)")
}

test "a landing that is hidden or cut away is in the chart, but isn't marked" {
  svg = section_of(vault, :west, each(0, 3))
  expect svg.count("<circle") == 1
  expect svg.contains(">&lt;vault&gt;</text>") and svg.contains(">0 lux</text>")
}

test "a landing with only sky behind it is marked" {
  expect section_of(hollow_cube + "landing roof 0..4 0..4 4", :west, 2)
    .contains("translate(490 70)")
}

test "a landing under water isn't marked, even where it runs through a dry vault" {
  cube = cube_with([Hole { x: 2, y: 2, z: 2 }, Hole { x: 2, y: 0, z: 2 }])
  (span, circles) = each(("1..4", 2), ("0..4", 1))
  svg = section_of("{cube}water 4\nlanding floor 2..3 {span} 2", :west, 2)
  expect svg.count("<circle") == circles
}

test "a landing on a pool is marked just above the water" {
  cube = cube_with([Hole { x: 2, y: 2, z: 3 }, Hole { x: 2, y: 2, z: 2 }])
  svg = section_of("{cube}water 3\nlanding pool 2..3 2..3 3", :west, 2)
  expect svg.contains("translate(350 210)")
}

test "with no landings there is no chart, and no room is left for one" {
  solution = solved(cube_with([]), splits: 0)
  svg = draw(solution, [], solution.grid.bounds, :west)
  expect svg.contains(`viewBox="0 0 888 888"`) and not svg.contains("<text")
}

test "the fill is named on a line at the foot of the page, which is widened if it's too narrow" {
  (design, plain_size, filled_size) = each(
    (cube_with([]), "888 888", "888 912"),
    ("block white 0..1 0..1 0..82", "78 888", "208 912"),
  )
  solution = solved(design, splits: 0)
  plain = draw(solution, [], solution.grid.bounds, :west)
  filled = draw(solution, [], solution.grid.bounds, :west, fill: 200_000)
  expect plain.contains("viewBox=\"0 0 {plain_size}\"") and not plain.contains("fill light")
  expect filled.contains("viewBox=\"0 0 {filled_size}\"")
  expect filled.contains(`<text y="876">fill light 200,000 lux</text>`)
}

data Printed { letters: Text, x: Int, y: Int }

fn number_in(text: Str) -> Int { text.to_int() else panic("{text} isn't a whole number") }

// The marks in the drawing, which all come before the chart.
fn marks_in(svg: Str) -> List<Printed> {
  svg.cut_text(">sun<").0.split_text("<g transform=\"translate(").filter_map(part => {
    (place, rest) = part.cut_text(")\"><circle")
    (_, label) = (try rest).cut_text("\"middle\">")
    (x, y) = place.cut(' ')
    some(Printed { letters: (try label).cut('<').0, x: number_in(x), y: number_in(try y) })
  })
}

// Each is 9 pixels in radius.
fn Printed.overlaps(self, other: Printed) -> Bool {
  @letters != other.letters and F64(@x - other.x).hypot(F64(@y - other.y)) < 18.0
}

test "a far landing's mark doesn't hide a near one's" {
  text = """
    stone s #d9b382
    block s 0..12 0..4 -2..0
    landing near 6..8 0..4 0
    landing far 10..12 0..4 0
    """
  [near, far] = marks_in(section_of(text, :west, 6)) else panic("there are two marks")
  expect not near.overlaps(far)
}

// The two ends of each line in the drawing.
fn lines_in(svg: Str) -> List<List<Int>> {
  svg.split_text("<line ").list()[1..].map(line => {
    ["x1", "y1", "x2", "y2"].map(name => {
      number_in((line.cut_text("{name}=\"").1 else panic("a line has no {name}")).cut('"').0)
    })
  })
}

test "each mark is clear of the rest, and on its floor or joined to it, and moves only if it must" (
  cells: [Hole; 12],
  side: Direction,
) {
  // A pole sets the scale, so that the cells are from 42 pixels apart down to 6.
  height = each(17, 43, 44, 137)
  var text = "block white 0..4 0..4 -1..0\nblock white -1..0 -1..0 0..{height}\n"
  for cell in cells {
    text.add("landing l {cell.x}..{cell.x + 1} {cell.y}..{cell.y + 1} 0\n")
  }

  (described, solution) = (scene_of(text), solved(text, splits: 0))
  sheet = Sheet(solution.grid.bounds, side)
  zoom = 840.0 / max(sheet.width, sheet.height)
  var floors = List<Printed>()
  for position, landing in described.landings {
    (x, y) = sheet.locate(solution.grid, landing.region) else continue
    (across, down) = ((x * zoom).round().to_int_clamped(), (y * zoom).round().to_int_clamped())
    floors.push(Printed { letters: letters(position), x: across, y: down })
  }

  svg = draw(solution, described.landings, solution.grid.bounds, side, well_lit: WellLit(1.0))
  (marks, lines) = (marks_in(svg), lines_in(svg))
  expect marks.map(mark => mark.letters) == floors.map(floor => floor.letters)
  for at, mark in marks {
    floor = floors[at]
    expect not marks.any(other => mark.overlaps(other))
    expect mark == floor or lines.has([floor.x, floor.y, mark.x, mark.y])
    expect mark == floor or floors.any(other => floor.overlaps(other))

    // It's on the page, whose margin is 24, and to the left of the chart.
    expect -15 <= mark.x and F64(mark.x) <= sheet.width * zoom + 15.0 and -15 <= mark.y <= 855
  }

  expect lines.size == marks.count(mark => not floors.has(mark))
}
