// Ties the pockets that maze.stet finds among indexes to the vaults and the ways among cells.
part of grid

// Each cell of the bounds holds stone or air.
spec fn Grid.is_unflooded(self) -> Bool {
  @materials.size == volume_of(@bounds)
    and every material in @materials { material is not :water(_) }
}

spec fn volume_of(bounds: Region) -> Int {
  opaque
  Region { low, high } = bounds
  (high.x - low.x) * (high.y - low.y) * (high.z - low.z)
}

spec fn are_strides_of(bounds: Region, strides: Strides) -> Bool {
  opaque
  strides.row == bounds.high.x - bounds.low.x
    and strides.layer == strides.row * (bounds.high.y - bounds.low.y)
}

spec fn Grid.openings(self) -> [Bool] { @materials.map(material => material is :air) }

spec fn has_index(bounds: Region, room: Set<Cell>, at: Int) -> Bool {
  any cell in room { index_of(bounds, cell) == at }
}

proof fn index_is_in_range(bounds: Region, cell: Cell) {
  require bounds.has(cell)

  claim 0 <= index_of(bounds, cell) < volume_of(bounds)
  claim (index_of(bounds, cell) == 0) == (cell == bounds.low)
}

// The cell whose index is `step` more, if that is one of the strides.
spec fn neighbor(cell: Cell, strides: Strides, step: Int) -> Cell {
  require Int.min_value() < min(cell.x, min(cell.y, cell.z)),
    max(cell.x, max(cell.y, cell.z)) < Int.max_value()

  if step.abs() == 1 { return Cell { ..cell, x: cell.x + step } }
  sign = if step < 0 { -1 } else { 1 }
  if step.abs() == strides.row {
    Cell { ..cell, y: cell.y + sign }
  } else {
    Cell { ..cell, z: cell.z + sign }
  }
}

proof fn only_neighbors_are_joined(grid: Grid, strides: Strides, cell: Cell, at: Int) {
  require are_strides_of(grid.bounds, strides), grid.surrounds(cell)
  require strides.join(index_of(grid.bounds, cell), at)

  claim any next: Cell {
    share_a_wall(cell, next) and grid.bounds.has(next) and index_of(grid.bounds, next) == at
  }

  found = neighbor(cell, strides, at - index_of(grid.bounds, cell))
  prove share_a_wall(cell, found) and index_of(grid.bounds, found) == at
}

// Until the water is poured, all that isn't stone is air.
proof fn vaults_start_dry(grid: Grid) {
  require grid.is_unflooded()

  claim grid.has_dry_vaults()
}

proof fn a_vault_is_sealed(grid: Grid, room: Set<Cell>, cell: Cell) {
  require is_vault(grid, room), room.has(cell)

  claim is_sealed(grid, cell)
}

// A room may take in some stone or water, which a pocket can't.
spec fn Grid.indexes_of_air_in(self, room: Set<Cell>) -> [Bool] {
  range_list(0, @materials.size).map(at => @materials[at] is :air and has_index(@bounds, room, at))
}

// The grid has only air beyond its bounds, so a cell at their edge has a way out.
proof fn a_sealed_room_is_inside(grid: Grid, room: Set<Cell>, cell: Cell) {
  require has_cells_below(grid.bounds), has_no_way_out(grid, room), room.has(cell)

  claim grid.surrounds(cell)

  prove share_a_wall(cell, Cell { ..cell, x: cell.x - 1 })
    and share_a_wall(cell, Cell { ..cell, x: cell.x + 1 })
  prove share_a_wall(cell, Cell { ..cell, y: cell.y - 1 })
    and share_a_wall(cell, Cell { ..cell, y: cell.y + 1 })
  prove share_a_wall(cell, Cell { ..cell, z: cell.z - 1 })
    and share_a_wall(cell, Cell { ..cell, z: cell.z + 1 })
}

proof fn sealed_air_is_a_pocket(grid: Grid, strides: Strides, room: Set<Cell>) {
  require are_strides_of(grid.bounds, strides),
    has_cells_below(grid.bounds),
    has_no_way_out(grid, room)

  claim is_pocket(grid.indexes_of_air_in(room), grid.openings(), strides)

  prove every cell in room { grid.surrounds(cell) and 0 < index_of(grid.bounds, cell) } by {
    a_sealed_room_is_inside(grid, room, cell)
    index_is_in_range(grid.bounds, cell)
  }

  prove every cell: Cell, at: Int {
    if room.has(cell)
        and 0 <= at < grid.materials.size
        and strides.join(index_of(grid.bounds, cell), at)
        and grid.openings()[at] {
      has_index(grid.bounds, room, at)
    }
  } by {
    only_neighbors_are_joined(grid, strides, cell, at)
  }
}

proof fn no_way_into_a_pocket(
  grid: Grid,
  strides: Strides,
  pocket: [Bool],
  way: [Cell],
  steps: Int,
) {
  require grid.is_unflooded(), are_strides_of(grid.bounds, strides)
  require is_pocket(pocket, grid.openings(), strides), is_way_in(grid, way), 0 <= steps < way.size

  claim grid.held_at(way[steps]) is some(:air) and not pocket[index_of(grid.bounds, way[steps])]

  index_is_in_range(grid.bounds, way[steps])
  if steps > 0 { no_way_into_a_pocket(grid, strides, pocket, way, steps - 1) }
}
