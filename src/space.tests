const slab = Region { low: Cell(-1, 1, 0), high: Cell(2, 3, 1) }

test "a region's cells move with it" {
  (x, y, z) = (each(-2..3), each(0..4), each(-1..2))
  is_inside = slab.has(Cell(x, y, z))
  expect slab.shifted(Cell(5, -2, 1)).has(Cell(x + 5, y - 2, z + 1)) == is_inside
  expect slab.mirrored(:x).has(Cell(-1 - x, y, z)) == is_inside
  expect slab.mirrored(:y).has(Cell(x, -1 - y, z)) == is_inside
  expect slab.mirrored(:z).has(Cell(x, y, -1 - z)) == is_inside
  expect slab.turned().has(Cell(y, -1 - x, z)) == is_inside
}
