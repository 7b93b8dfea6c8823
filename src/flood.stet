// Pours the water in, once the blocks have been laid.
part of grid

// Fills a region with water, apart from its stone and the chambers that stone seals.
fn Grid.flood(edit self, pool: Region, color: Color) {
  proved require @is_unflooded()

  claim @bounds == old @bounds
  claim @has_dry_vaults()
  claim every way: [Cell] {
    if is_way_in(self, way) and way.last() is some(cell) and pool.has(cell) {
      @held_at(cell) == :water(color)
    }
  }

  proof vaults_start_dry(self)
  if pool.is_empty() { return }

  spec before = self
  vaults = @sealed_air()
  @pour(pool, color, vaults.by_index)

  // Pouring moves no stone, so the vaults and the ways in are those that the search saw.
  prove every cell: Cell { is_stone(self, cell) == is_stone(before, cell) }
  prove every room: Set<Cell>, cell: Cell {
    if is_vault(self, room) and room.has(cell) { @has_air_at(cell) }
  } by {
    a_vault_is_sealed(before, room, cell)
  }

  prove every way: [Cell] {
    if is_way_in(self, way) and way.last() is some(cell) and pool.has(cell) {
      @held_at(cell) == :water(color)
    }
  } by {
    no_way_into_a_pocket(before, strides_of(@bounds), vaults.by_index, way, way.size - 1)
  }
}

fn Grid.pour(edit self, pool: Region, color: Color, is_in_vault: [Bool]) {
  proved require is_in_vault.size == @materials.size

  claim @bounds == old @bounds and is_poured_from(@materials, old @materials, color, is_in_vault)
  claim every cell: Cell {
    if pool.has(cell) { is_settled(@materials, is_in_vault, index_of(@bounds, cell)) }
  }

  Region { low, high } = pool
  for z in low.z..high.z {
    for y in low.y..high.y {
      invariant @is_settled_up_to(pool, is_in_vault, low.x, y, z)

      for x in low.x..high.x {
        at = index_in(@bounds, Cell(x, y, z))
        if @materials[at] is :air and not is_in_vault[at] { @materials[at] = :water(color) }
      }
    }
  }
}

spec fn Grid.is_settled_up_to(
  self,
  pool: Region,
  is_in_vault: [Bool],
  x: Int,
  y: Int,
  z: Int,
) -> Bool {
  every cell: Cell {
    if pool.has(cell)
        and (cell.z < z or (cell.z == z and (cell.y < y or (cell.y == y and cell.x < x)))) {
      is_settled(@materials, is_in_vault, index_of(@bounds, cell))
    }
  }
}

// All that has changed is that some air outside the vaults has become water.
spec fn is_poured_from(
  materials: [Material],
  before: [Material],
  color: Color,
  is_in_vault: [Bool],
) -> Bool {
  materials.size == before.size
    and materials.size == is_in_vault.size
    and every at in 0..materials.size {
      materials[at] == before[at]
        or (before[at] is :air and not is_in_vault[at] and materials[at] == :water(color))
    }
}

// The cell has no air left, unless it's in a vault.
spec fn is_settled(materials: [Material], is_in_vault: [Bool], at: Int) -> Bool {
  materials.get(at) is not some(:air) or is_in_vault.get(at) is some(true)
}

pub spec fn Grid.has_dry_vaults(self) -> Bool {
  every room: Set<Cell>, cell: Cell {
    if is_vault(self, room) and room.has(cell) { @has_air_at(cell) }
  }
}
