// Finds the air that's sealed. Before the water is poured, that's the vaults, which stone alone
// seals. Afterward it also takes in the air that water traps.
part of grid

pub type SealedAir { bounds: Region, by_index: List<Bool> }

// This searches the whole grid, and takes a byte for each cell.
pub fn Grid.sealed_air(self) -> SealedAir {
  require has_cells_below(@bounds)

  claim result.misses_none_in(self)
  claim result.bounds == @bounds and is_pocket(result.by_index, @openings(), strides_of(@bounds))

  strides = strides_of(@bounds)
  by_index = find_sealed(@materials.map(material => material is :air), strides)
  prove every room: Set<Cell>, cell: Cell {
    if has_no_way_out(self, room) and room.has(cell) and @has_air_at(cell) {
      by_index.get(index_of(@bounds, cell)) is some(true)
    }
  } by {
    sealed_air_is_a_pocket(self, strides, room)
  }

  SealedAir { bounds: @bounds, by_index }
}

// There's air on every side of the bounds, unless they start at the very lowest Int. No scene's do.
fn has_cells_below(bounds: Region) -> Bool {
  Int.min_value() < min(bounds.low.x, min(bounds.low.y, bounds.low.z))
}

pub fn SealedAir.has(self, cell: Cell) -> Bool {
  claim result == @marks(cell)

  @bounds.has(cell) and @by_index[index_in(@bounds, cell)]
}

// What `has` means, in a form that claims can ask of any cell.
pub spec fn SealedAir.marks(self, cell: Cell) -> Bool {
  @bounds.has(cell) and @by_index.get(index_of(@bounds, cell)) is some(true)
}

pub spec fn SealedAir.misses_none_in(self, grid: Grid) -> Bool {
  every cell: Cell {
    if grid.has_air_at(cell) and is_sealed(grid, cell) { @marks(cell) }
  }
}
