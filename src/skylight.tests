import ./patch { divide, face_area }
import ./samples { design_of, shaft, sky_down_a_shaft }
import ./space { Cell, Face }

type Side = Int where 1 <= it <= 2
type Length = Int where 1 <= it <= 6
type Ratio = Int where 2 <= it <= 100

test "a shaft's floor sees the textbook's share of the sky, however it's split" (
  width: Side,
  length: Length,
  ratio: Ratio,
  is_split: Bool,
  seed: u32,
) {
  set_time_limit(120s)
  depth = ratio * min(width, length)
  grid = Grid(design_of(shaft(width, length, depth)))
  var total = 0.0
  for at in 0..width * length {
    face = Face { cell: Cell(at % width, at / width, 0), facing: :up }
    for number, patch in divide(face, patch => is_split and at == 0 and patch.u + patch.v == 0) {
      expect is_shaft_floor(grid, patch)
      share = sky_share(grid, patch, estimate: 0.0, rays: 1024, seed: seed + at + number)
      total += share * F64(patch.area()) / F64(face_area * width * length)
    }
  }

  expect (total / sky_down_a_shaft(width, length, depth)).is_near(1.0, 0.05)
}
