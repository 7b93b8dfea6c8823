// Whole-number geometry. Space is a lattice of cubic cells: x runs east, y north and z up.

pub type Axis = x | y | z

// A cell is named by its lowest corner.
pub data Cell { x: Int, y: Int, z: Int }

pub fn Cell.new(x: Int, y: Int, z: Int) -> Cell { Cell { x, y, z } }

pub fn Cell.plus(self, other: Cell) -> Cell { Cell(@x + other.x, @y + other.y, @z + other.z) }

pub fn Cell.times(self, factor: Int) -> Cell { Cell(@x * factor, @y * factor, @z * factor) }

// The cells from `low` up to, but not including, `high`.
pub data Region { low: Cell, high: Cell }

pub fn Region.has(self, cell: Cell) -> Bool {
  @low.x <= cell.x < @high.x and @low.y <= cell.y < @high.y and @low.z <= cell.z < @high.z
}

pub fn Region.shifted(self, offset: Cell) -> Region {
  Region { low: @low.plus(offset), high: @high.plus(offset) }
}

// Reflects the region in the plane where `axis` is 0.
pub fn Region.mirrored(self, axis: Axis) -> Region {
  match axis {
    :x => Region { low: Cell { ..@low, x: -@high.x }, high: Cell { ..@high, x: -@low.x } }
    :y => Region { low: Cell { ..@low, y: -@high.y }, high: Cell { ..@high, y: -@low.y } }
    :z => Region { low: Cell { ..@low, z: -@high.z }, high: Cell { ..@high, z: -@low.z } }
  }
}

// Makes a quarter turn about the vertical through the origin, which takes north to east.
pub fn Region.turned(self) -> Region {
  Region { low: Cell(@low.y, -@high.x, @low.z), high: Cell(@high.y, -@low.x, @high.z) }
}
