import ./camera { cut_away, distance_to }
import ./samples { Hole, Place, cube_with, design_of, scene_of }

test "in a plan, terraces that ring a pit are each marked on their own floor" {
  described = scene_of("""
    block white -4..5 -4..5 -4..0
    carve -2..3 -2..3 -1..0
    carve -1..2 -1..2 -3..0
    block white 0..1 0..1 -3..-2
    landing terrace -2..3 -2..3 -1
    landing around_the_pillar -1..2 -1..2 -3
    """)
  grid = Grid(described.design)
  sheet = Sheet(grid.bounds, :up)
  for landing in described.landings {
    (x, y) = sheet.locate(grid, landing.region) else panic("{landing.name} isn't marked")
    expect look(grid, grid.bounds, sheet.ray(x, y)) is :surface(hit)
      and landing.region.has(hit.face.cell)
  }
}

// Steps from a cell toward the viewer, with no rays.
fn is_floor_in_view(grid: Grid, shown: Region, side: Direction, cell: Cell) -> Bool {
  line = List.filled_by(6, steps => cell.plus(side.normal.times(steps)))
  shown.has(cell)
    and not grid.is_open(cell.minus(Cell(0, 0, 1)))
    and line.all(next => grid.is_open(next) or not shown.has(next))
}

test "a landing is marked if some of its floor is in view, and only on such a part" (
  holes: List<Hole>,
  side: Direction,
  at: Place,
  below: Place,
) {
  grid = Grid(design_of(cube_with(holes)))
  shown = cut_away(grid.bounds, side, at) else panic("some is left")
  in_view = List
    .filled_by(16, number => Cell(number % 4, number / 4, below + 1))
    .filter(cell => is_floor_in_view(grid, shown, side, cell))
  sheet = Sheet(shown, side)
  mark = sheet.locate(grid, Region { low: Cell(0, 0, below + 1), high: Cell(4, 4, below + 2) })
  expect (mark is none) == in_view.is_empty()
  if mark is some((x, y)) {
    expect in_view.any(cell => {
      distance_to(Region { low: cell, high: cell.plus(Cell(1, 1, 1)) }, sheet.ray(x, y)) is not none
    })
  }
}
