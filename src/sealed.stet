// What it means for a chamber to be sealed. Only claims use this.
import ./grid { Grid }
import ./space { Cell, Region }

pub spec fn share_a_wall(a: Cell, b: Cell) -> Bool {
  (a.x - b.x).abs() + (a.y - b.y).abs() + (a.z - b.z).abs() == 1
}

// No step through open air leads out of the room.
pub spec fn has_no_way_out(grid: Grid, room: Set<Cell>) -> Bool {
  every cell in room {
    grid.bounds.has(cell) and every next: Cell {
      if share_a_wall(cell, next) and grid.has_air_at(next) { room.has(next) }
    }
  }
}

pub spec fn is_sealed(grid: Grid, cell: Cell) -> Bool {
  opaque
  any room: Set<Cell> { room.has(cell) and has_no_way_out(grid, room) }
}

// All the air in the region is sealed. It may have stone in it too.
pub spec fn is_sealed_off(grid: Grid, region: Region) -> Bool {
  every cell: Cell {
    if region.has(cell) and grid.has_air_at(cell) { is_sealed(grid, cell) }
  }
}

// A room that stone alone seals.
pub spec fn is_vault(grid: Grid, room: Set<Cell>) -> Bool {
  every cell in room {
    grid.surrounds(cell) and not is_stone(grid, cell) and every next: Cell {
      if share_a_wall(cell, next) { room.has(next) or is_stone(grid, next) }
    }
  }
}

// A walk that starts in a corner of the air around the structure, and passes through no stone.
pub spec fn is_way_in(grid: Grid, way: [Cell]) -> Bool {
  every at in 0..way.size {
    grid.bounds.has(way[at])
      and not is_stone(grid, way[at])
      and if at == 0 { way[at] == grid.bounds.low } else { share_a_wall(way[at - 1], way[at]) }
  }
}

pub spec fn is_stone(grid: Grid, cell: Cell) -> Bool { grid.held_at(cell) is some(:stone(_)) }

pub proof fn stays_sealed(grid: Grid, cell: Cell, next: Cell) {
  claim if is_sealed(grid, cell) and share_a_wall(cell, next) and grid.has_air_at(next) {
    is_sealed(grid, next) and grid.bounds.has(next)
  }
}

// The definition can be met, so the claims that assume it aren't empty.
pub proof fn a_walled_cell_is_sealed(grid: Grid, cell: Cell, room: Set<Cell>) {
  require grid.bounds.has(cell), every other: Cell { room.has(other) == (other == cell) }
  require every next: Cell {
    if share_a_wall(cell, next) { not grid.has_air_at(next) }
  }

  claim is_sealed(grid, cell)
}
