import ./design { Bearing, Design, Elevation }
import ./patch { face_area }
import ./samples { Cave, cube_with, design_of }
import ./splitting { Splits, is_floor, make_patches, yard }

test "a wall's shadow is as long as trigonometry says, on the side away from the sun" {
  design = design_of(yard + "sun 180 30 1000")
  grid = Grid(design)
  sun = Sun { bearing: 180, elevation: 30, lux: 1000 }
  shadow_end = 1.0 + F64(3).sqrt()
  for patch in make_patches(grid, design, 4).filter(is_floor) {
    (south, north) = (patch.point(0.0, 0.0).y, patch.point(1.0, 1.0).y)
    lux = sunlight(grid, sun, patch)
    if north <= 0.0 or south >= shadow_end { expect (lux - 500.0).abs() < 1e-9 }
    if south >= 1.0 and north <= shadow_end { expect lux == 0.0 }
  }
}

test "a morning sun lights the walls that face east" {
  design = design_of("block white 0..1 0..1 0..1")
  grid = Grid(design)
  sun = Sun { bearing: 90, elevation: 20, lux: 1000 }
  lit = make_patches(grid, design, 0).filter(patch => sunlight(grid, sun, patch) > 0.0)
  expect lit.map(patch => patch.face.facing) == [:east, :up]
}

// The share of the sunlight entering a shaft, one cell wide, that reaches the hall's floor below.
fn share_down_a_shaft(depth: Int, sun: Sun, splits: Splits) -> F64 {
  hall = "block white -3..4 -3..4 -1..{4 + depth}\ncarve -2..3 -2..3 0..4\n"
  design = Design { ..design_of(hall + "carve 0..1 0..1 4..{4 + depth}\nsky 0"), sun }
  grid = Grid(design)
  var total = 0.0
  for patch in make_patches(grid, design, splits).filter(is_floor) {
    total += sunlight(grid, sun, patch) * F64(patch.area()) / F64(face_area)
  }

  total / (F64(sun.lux) * F64(sun.elevation).to_radians().sin())
}

test "a thin sunbeam reaches the bottom of a deep shaft" {
  // The shaft's side shades all but 0.054 of its width.
  share = share_down_a_shaft(9, Sun { bearing: 180, elevation: 84, lux: 80_000 }, 3)
  expect 0.05 < share < 0.058
}

type Depth = Int where 1 <= it <= 12
type High = Int where 70 <= it <= 90

test "a sunbeam is as wide as trigonometry says, to a millionth of a cell" (
  depth: Depth,
  bearing: Bearing,
  elevation: High,
  splits: Splits,
) {
  drift = F64(depth) / F64(elevation).to_radians().tan()
  (east, north) = (F64(bearing).to_radians().sin(), F64(bearing).to_radians().cos())
  expected = max(1.0 - drift * east.abs(), 0.0) * max(1.0 - drift * north.abs(), 0.0)
  share = share_down_a_shaft(depth, Sun { bearing, elevation, lux: 80_000 }, splits)
  expect (share - expected).abs() < 1e-6
}

// The cave's holes, in a block that has one more cell of stone on every side but the top.
fn open_at_the_top(cave: Cave) -> Design {
  design_of(cube_with(cave.holes()).replace("white 0..4 0..4 0..4", "white -1..5 -1..5 -1..4"))
}

test "all the sun that enters a cave falls somewhere in it, and no more" (
  cave: Cave,
  bearing: Bearing,
  elevation: Elevation,
  splits: Splits,
) {
  sun = Sun { bearing, elevation, lux: 1 }
  design = Design { ..open_at_the_top(cave), sun, sky: 0 }
  grid = Grid(design)
  var caught = 0.0
  for patch in make_patches(grid, design, splits) {
    caught += sunlight(grid, sun, patch) * F64(patch.area()) / F64(face_area)
  }

  // That is what the top and two sides of the solid block would catch.
  (turn, rise) = (F64(bearing).to_radians(), F64(elevation).to_radians())
  expected = 36.0 * rise.sin() + 30.0 * rise.cos() * (turn.sin().abs() + turn.cos().abs())
  expect (caught - expected).abs() < 1e-6
}
