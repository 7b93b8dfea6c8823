// Whole-number geometry. Space is a lattice of cubic cells: x runs east, y north and z up.

pub type Axis = x | y | z

// A cell is named by its lowest corner.
pub data Cell { x: Int, y: Int, z: Int }

pub fn Cell.new(x: Int, y: Int, z: Int) -> Cell { Cell { x, y, z } }

pub fn Cell.plus(self, other: Cell) -> Cell { Cell(@x + other.x, @y + other.y, @z + other.z) }

pub fn Cell.minus(self, other: Cell) -> Cell { Cell(@x - other.x, @y - other.y, @z - other.z) }

pub fn Cell.times(self, factor: Int) -> Cell { Cell(@x * factor, @y * factor, @z * factor) }

pub fn Cell.on(self, axis: Axis) -> Int {
  match axis {
    :x => @x
    :y => @y
    :z => @z
  }
}

// The ways that a face can look. `u` and `v` are the steps along its two edges.
pub table Direction | axis: Axis | normal: Cell   | u: Cell       | v: Cell {
  east              | :x         | Cell(1, 0, 0)  | Cell(0, 1, 0) | Cell(0, 0, 1)
  west              | :x         | Cell(-1, 0, 0) | Cell(0, 1, 0) | Cell(0, 0, 1)
  north             | :y         | Cell(0, 1, 0)  | Cell(1, 0, 0) | Cell(0, 0, 1)
  south             | :y         | Cell(0, -1, 0) | Cell(1, 0, 0) | Cell(0, 0, 1)
  up                | :z         | Cell(0, 0, 1)  | Cell(1, 0, 0) | Cell(0, 1, 0)
  down              | :z         | Cell(0, 0, -1) | Cell(1, 0, 0) | Cell(0, 1, 0)
}

// One of the six walls of `cell`, as seen from inside it. The cell's floor is facing up.
pub data Face { cell: Cell, facing: Direction }

pub fn Face.cell_behind(self) -> Cell { @cell.minus(@facing.normal) }

// Another face in the same plane, this many cells away along each edge.
pub fn Face.moved(self, along_u: Int, along_v: Int) -> Face {
  Face { ..self, cell: @cell.plus(@facing.u.times(along_u)).plus(@facing.v.times(along_v)) }
}

// The cells from `low` up to, but not including, `high`.
pub data Region { low: Cell, high: Cell }

pub fn Region.has(self, cell: Cell) -> Bool {
  @low.x <= cell.x < @high.x and @low.y <= cell.y < @high.y and @low.z <= cell.z < @high.z
}

pub fn Region.is_empty(self) -> Bool { not @has(@low) }

pub fn Region.extent(self) -> Cell { @high.minus(@low) }

pub fn Region.each_cell<E>(self, visit: fn(Cell) fails E) {
  for z in @low.z..@high.z {
    for y in @low.y..@high.y {
      for x in @low.x..@high.x { visit(Cell(x, y, z)) }
    }
  }
}

pub fn Region.find_cell(self, is_wanted: fn(Cell) -> Bool) -> Cell? {
  for z in @low.z..@high.z {
    for y in @low.y..@high.y {
      for x in @low.x..@high.x {
        if is_wanted(Cell(x, y, z)) { return Cell(x, y, z) }
      }
    }
  }

  none
}

// The smallest region that holds both.
pub fn Region.joined(self, other: Region) -> Region {
  Region {
    low: Cell(min(@low.x, other.low.x), min(@low.y, other.low.y), min(@low.z, other.low.z)),
    high: Cell(max(@high.x, other.high.x), max(@high.y, other.high.y), max(@high.z, other.high.z)),
  }
}

pub fn Region.overlap(self, other: Region) -> Region {
  Region {
    low: Cell(max(@low.x, other.low.x), max(@low.y, other.low.y), max(@low.z, other.low.z)),
    high: Cell(min(@high.x, other.high.x), min(@high.y, other.high.y), min(@high.z, other.high.z)),
  }
}

pub fn Region.grown(self, margin: Int) -> Region {
  Region {
    low: @low.plus(Cell(-margin, -margin, -margin)),
    high: @high.plus(Cell(margin, margin, margin)),
  }
}

pub fn Region.shifted(self, offset: Cell) -> Region {
  Region { low: @low.plus(offset), high: @high.plus(offset) }
}

// Reflects the region in the plane where `axis` is 0.
pub fn Region.mirrored(self, axis: Axis) -> Region {
  match axis {
    :x => Region { low: Cell { ..@low, x: -@high.x }, high: Cell { ..@high, x: -@low.x } }
    :y => Region { low: Cell { ..@low, y: -@high.y }, high: Cell { ..@high, y: -@low.y } }
    :z => Region { low: Cell { ..@low, z: -@high.z }, high: Cell { ..@high, z: -@low.z } }
  }
}

// Makes a quarter turn about the vertical through the origin, which takes north to east.
pub fn Region.turned(self) -> Region {
  Region { low: Cell(@low.y, -@high.x, @low.z), high: Cell(@high.y, -@low.x, @high.z) }
}
