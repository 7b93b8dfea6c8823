import ./samples { design_of }
import ./scene
import ./solve { Quality, solve }

const yard = "block white 0..4 0..4 -1..0\n"

fn measured(text: Str, floor: Str) -> Measurement {
  (solution, _) = solve(design_of(text), Quality { rays: 64, splits: 3 })
  measure(solution, scene.parse("landing floor {floor}").landings[0])
}

test "a landing is averaged by area, however its patches were split" {
  // The wall covers a row of the landing, and its shadow is 1.376 of the other 3 rows.
  :dry(reading) = measured(yard + "block white 0..4 0..1 0..1\nsun 180 36 1000", "0..4 0..4 0")
    else panic("the yard is dry")
  expected = 1000.0 * F64(36).to_radians().sin() * (3.0 - 1.376) / 3.0
  expect (reading.sun - expected).abs() < 1.0
}

test "a landing may be drowned, buried or in the air" {
  expect measured(yard + "water 1", "0..4 0..4 0") is :under_water
  expect measured(yard + "water 0", "0..4 0..4 0") is :dry(_)
  expect measured(yard + "carve 0..1 0..1 -1..0\nwater 0", "0..1 0..1 0") is :no_floor
  expect measured(yard, "0..4 0..4 -1") is :no_floor
  expect measured(yard, "0..4 0..4 5") is :no_floor
}

test "a chamber is exactly dark while water covers its only door, and lit once it doesn't" {
  cellar = "block white 0..5 0..3 -1..4\ncarve 1..2 1..2 0..4\ncarve 1..4 1..2 0..1\n"
    + "block white 5..6 0..3 -1..4\ncarve 3..5 1..2 1..3\n"
  expect measured(cellar + "water 1", "4..5 1..2 1") is :dry(flooded) and flooded.lux() == 0.0
  expect measured(cellar + "water 0", "4..5 1..2 1") is :dry(drained) and drained.lux() > 0.0
}
