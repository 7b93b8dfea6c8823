// Finds the air that stone or water seals, once the water has been poured.
part of grid

pub type SealedAir { bounds: Region, by_index: List<Bool> }

// This searches the whole grid, and takes a byte for each cell.
pub fn Grid.sealed_air(self) -> SealedAir {
  by_index = find_sealed(@fills.map(fill => fill is :air), strides_of(@bounds))
  SealedAir { bounds: @bounds, by_index }
}

pub fn SealedAir.has(self, cell: Cell) -> Bool {
  @bounds.has(cell) and @by_index[index_in(@bounds, cell)]
}
