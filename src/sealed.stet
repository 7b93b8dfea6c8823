// What it means for a chamber to be sealed. Only claims use this.
import ./grid { Grid }
import ./space { Cell, Region }

pub spec fn share_a_wall(a: Cell, b: Cell) -> Bool {
  (a.x - b.x).abs() + (a.y - b.y).abs() + (a.z - b.z).abs() == 1
}

// No step through open air leads out of the room.
pub spec fn has_no_way_out(grid: Grid, room: Set<Cell>) -> Bool {
  every cell in room {
    grid.bounds.has(cell) and every next: Cell {
      if share_a_wall(cell, next) and grid.has_air_at(next) { room.has(next) }
    }
  }
}

pub spec fn is_sealed(grid: Grid, cell: Cell) -> Bool {
  opaque
  any room: Set<Cell> { room.has(cell) and has_no_way_out(grid, room) }
}

// All the air in the region is sealed. It may have stone in it too.
pub spec fn is_sealed_off(grid: Grid, region: Region) -> Bool {
  every cell: Cell {
    if region.has(cell) and grid.has_air_at(cell) { is_sealed(grid, cell) }
  }
}

pub proof fn stays_sealed(grid: Grid, cell: Cell, next: Cell) {
  claim if is_sealed(grid, cell) and share_a_wall(cell, next) and grid.has_air_at(next) {
    is_sealed(grid, next) and grid.bounds.has(next)
  }
}

// The definition can be met, so the claims that assume it aren't empty.
pub proof fn a_walled_cell_is_sealed(grid: Grid, cell: Cell, room: Set<Cell>) {
  require grid.bounds.has(cell), every other: Cell { room.has(other) == (other == cell) }
  require every next: Cell {
    if share_a_wall(cell, next) { not grid.has_air_at(next) }
  }

  claim is_sealed(grid, cell)
}
