import ./samples { design_of }

// A wall one cell high stands across a yard, between y = 0 and y = 1.
pub const yard = "block white -2..2 -3..4 -1..0\nblock white -2..2 0..1 0..1\nsky 0\n"

pub fn is_floor(patch: Patch) -> Bool { patch.face.facing is :up and patch.face.cell.z == 0 }

test "only the faces under a shadow's edge are split, and no finer than was asked" {
  splits = each(1..4)
  design = design_of(yard + "sun 180 36 1000")
  split = make_patches(Grid(design), design, splits).filter(patch => patch.width < face_width)
  expect split.all(patch => is_floor(patch) and patch.face.cell.y == 2)
  expect split.map(patch => patch.width).min() == face_width >> splits
}

test "with no sun, faces are split where the sky is cut off" {
  design = design_of("block white -3..3 -3..3 -1..0\nblock white -3..3 0..3 1..2")
  split = make_patches(Grid(design), design, 3).filter(patch => patch.width < face_width)
  expect not split.is_empty()
  expect split.all(patch => is_floor(patch) and patch.face.cell.y >= 0)
}
