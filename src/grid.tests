import random
import ./design { Block, Water }
import ./samples { Cave, Hole, cube_with, design_of, is_walled_in, pit }

const white = Color { red: 255, green: 255, blue: 255 }
const blue = Color { red: 0, green: 0, blue: 255 }

test "later blocks replace earlier ones, and carving outside the stone adds nothing" {
  grid = Grid(design_of("""
    stone blue #0000ff
    block white 0..3 0..1 0..1
    block blue 1..3 0..1 0..1
    carve 2..99 -99..99 0..1
    """))
  expect [0, 1, 2].map(x => grid.material_at(Cell(x, 0, 0))) == [:stone(white), :stone(blue), :air]
  expect grid.bounds == Region { low: Cell(-1, -1, -1), high: Cell(4, 2, 2) }
  expect grid.exposed_faces().size == 10
}

test "water fills the open cells below its level, and its surface is a face" {
  grid = Grid(design_of(pit + "water 1 #0000ff"))
  expect grid.material_at(Cell(0, 0, 0)) == :water(blue)
  expect grid.material_at(Cell(1, 0, 0)) == :stone(white)
  expect grid.color_of(Face { cell: Cell(0, 0, 1), facing: :up }) == blue
  expect Grid(design_of(pit + "water -9")).is_open(Cell(0, 0, 0))
  expect Grid(design_of(pit + "water 9 #0000ff")).material_at(Cell(1, 1, 8)) == :water(blue)
}

test "each stone cell shows six faces, less one for each stone beside it" (holes: List<Hole>) {
  var stones = List<(Int, Int, Int)>()
  for at in 0..64 {
    (x, y, z) = (at % 4, at / 4 % 4, at / 16)
    if not holes.has(Hole { x, y, z }) { stones.push((x, y, z)) }
  }

  expected = stones.sum(
    a => 6 - stones.count(b => (a.0 - b.0).abs() + (a.1 - b.1).abs() + (a.2 - b.2).abs() == 1)
  )
  expect Grid(design_of(cube_with(holes))).exposed_faces().size == expected
}

type Start = Int where -2 <= it <= 1
type Length = Int where 1 <= it <= 4
data Piece { starts: [Start; 3], lengths: [Length; 3], stone: Color? }

fn plain_stone(pieces: [Piece], place: [Int; 3]) -> Color? {
  last = try pieces.last_where(
    piece => [0, 1, 2].all(axis => 0 <= place[axis] - piece.starts[axis] < piece.lengths[axis])
  )
  last.stone
}

// Works out one cell from the rules in README.md and NOTES.md, with no regions and no indexes.
fn plain_material(pieces: [Piece], water_level: Int?, place: [Int; 3]) -> Material {
  if plain_stone(pieces, place) is some(color) { return :stone(color) }

  stones = pieces.filter(piece => piece.stone is not none)
  is_in_box = [0, 1, 2].all(axis => stones.any(piece => piece.starts[axis] <= place[axis]))
    and [0, 1].all(
      axis => stones.any(piece => place[axis] < piece.starts[axis] + piece.lengths[axis])
    )
  is_wet = is_in_box
    and water_level is some(level)
    and place[2] < level
    and not is_walled_in(
      Cell(place[0], place[1], place[2]),
      cell => plain_stone(pieces, [cell.x, cell.y, cell.z]) is not none,
    )
  if is_wet { :water(blue) } else { :air }
}

// The proofs take the grid as given, so this is what ties them to the blocks.
test "each cell holds what the last block put there, or else water or air" (
  first: Piece,
  later: List<Piece>,
  water_level: Start?,
) {
  pieces = [Piece { ..first, stone: white }] + later
  blocks = pieces.map(piece => {
    low = Cell(piece.starts[0], piece.starts[1], piece.starts[2])
    high = low.plus(Cell(piece.lengths[0], piece.lengths[1], piece.lengths[2]))
    Block { region: Region { low, high }, stone: piece.stone }
  })

  grid = Grid(Design { blocks, water: water_level.map(level => Water { level, color: blue }) })
  for at in 0..1000 {
    (x, y, z) = (at % 10 - 4, at / 10 % 10 - 4, at / 100 - 4)
    material = plain_material(pieces, water_level, [x, y, z])
    expect grid.material_at(Cell(x, y, z)) == material
    expect material is :air or grid.bounds.grown(-1).has(Cell(x, y, z))
  }
}

type Side = Int where 3 <= it <= 7
type Level = Int where -1 <= it <= 8

// With a third of the cells carved, winding passages and sealed chambers are both common.
test "below its level, water fills all of a maze but its sealed chambers" (
  sides: [Side; 3],
  level: Level,
  seed: u32,
) {
  box = Region { low: Cell(0, 0, 0), high: Cell(sides[0], sides[1], sides[2]) }
  var rng = random.new(seed), stones = Set<Cell>()
  var blocks: List<Block> = [Block { region: box, stone: white }]
  box.each_cell(cell => {
    if rng.chance(0.33) {
      blocks.push(Block {
        region: Region { low: cell, high: cell.plus(Cell(1, 1, 1)) },
        stone: none,
      })
    } else {
      stones.add(cell)
    }
  })

  grid = Grid(Design { blocks, water: Water { level, color: blue } })
  pool = Region { ..box, high: Cell { ..box.high, z: level } }
  box.grown(2).each_cell(cell => {
    expected: Material = if stones.has(cell) {
      :stone(white)
    } else if pool.has(cell) and not is_walled_in(cell, at => stones.has(at)) {
      :water(blue)
    } else {
      :air
    }

    expect grid.material_at(cell) == expected
  })
}

test "one opening lets the water in, whichever side it's in" {
  door = Cell(1, 1, 1).plus(each(Direction.all).normal)
  grid = Grid(design_of("""
    block white 0..3 0..3 0..3
    carve 1..2 1..2 1..2
    carve {door.x}..{door.x + 1} {door.y}..{door.y + 1} {door.z}..{door.z + 1}
    water 2 #0000ff
    """))
  expect grid.material_at(Cell(1, 1, 1)) == :water(blue)
}

test "the sealed air is just what stone and water wall in" (cave: Cave, level: Level) {
  grid = Grid(design_of("{cube_with(cave.holes())}water {level}"))
  sealed_air = grid.sealed_air()
  grid.bounds.grown(1).each_cell(cell => {
    expect sealed_air.has(cell)
      == (grid.is_open(cell) and is_walled_in(cell, at => not grid.is_open(at)))
  })
}

test "a room's air is sealed once its only door is under water" {
  (level, is_trapped) = each((1, false), (2, true))
  grid = Grid(design_of("""
    block white 0..3 0..3 0..4
    carve 1..2 1..2 1..3
    carve 0..1 1..2 1..2
    water {level}
    """))
  expect grid.sealed_air().has(Cell(1, 1, 2)) == is_trapped
}

test "refuses a structure that is empty or vast" {
  expect Grid(design_of("carve 0..1 0..1 0..1")) fails GridError.no_blocks
  expect Grid(design_of("block white 0..999 0..999 0..999")) fails GridError.too_many_cells
  far_apart = "repeat 9 999999 999999 999999\nblock white 0..1 0..1 0..1\nend"
  expect Grid(design_of(far_apart)) fails GridError.too_many_cells
}
