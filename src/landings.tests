import ./samples { Cave, cube_with, is_walled_in, solved }
import ./scene

const yard = "block white 0..4 0..4 -1..0\n"

fn measured(text: Str, floor: Str) -> Measurement {
  solution = solved(text, splits: 3)
  measure(solution, scene.parse("landing floor {floor}").landings[0])
}

test "a landing is averaged by area, however its patches were split" {
  // The wall covers a row of the landing, and its shadow is 1.376 of the other 3 rows.
  :dry(reading) = measured(yard + "block white 0..4 0..1 0..1\nsun 180 36 1000", "0..4 0..4 0")
    else panic("the yard is dry")
  expected = 1000.0 * F64(36).to_radians().sin() * (3.0 - 1.376) / 3.0
  expect (reading.sun - expected).abs() < 1.0
}

test "a landing may be drowned, buried or in the air" {
  expect measured(yard + "water 1", "0..4 0..4 0") is :under_water
  expect measured(yard + "water 0", "0..4 0..4 0") is :dry(_)
  expect measured(yard + "carve 0..1 0..1 -1..0\nwater 0", "0..1 0..1 0") is :dry(_)
  expect measured(yard + "carve 0..1 0..1 -1..0\nwater -1", "0..1 0..1 0") is :no_floor
  expect measured(yard, "0..4 0..4 -1") is :no_floor
  expect measured(yard, "0..4 0..4 5") is :no_floor
}

test "at the water level, a landing averages its water and its bare stone" {
  // The wall's shadow covers the one row of stone, and none of the two rows of water.
  tank = yard + "block white 0..4 0..1 0..1\ncarve 0..4 2..4 -1..0\nwater 0\nsun 180 45 1000"
  (rows, sunlit_share) = each(("0..2", 0.0), ("2..4", 1.0), ("0..4", 2.0 / 3.0), ("3..9", 1.0))
  expect measured(tank, "0..4 {rows} 0") is :dry(reading)
    and (reading.sun - 707.107 * sunlit_share).abs() < 0.01
}

test "water that covers the whole structure is a floor only at its level, and within its sides" {
  flooded = yard + "water 2"
  expect measured(flooded, "0..4 0..4 2") is :dry(top) and (top.lux() - 10_000.0).abs() < 0.01
  expect measured(flooded, "0..4 0..4 1") is :under_water
  expect measured(flooded, "0..4 0..4 3") is :no_floor
  expect measured(flooded, "4..9 0..4 2") is :no_floor
}

test "a chamber is exactly dark while water covers its only door, and lit once it doesn't" {
  cellar = "block white 0..5 0..3 -1..4\ncarve 1..2 1..2 0..4\ncarve 1..4 1..2 0..1\n"
    + "block white 5..6 0..3 -1..4\ncarve 3..5 1..2 1..3\n"
  expect measured(cellar + "water 1", "4..5 1..2 1") is :dry(flooded) and flooded.lux() == 0.0
  expect measured(cellar + "water 1", "3..4 1..2 1") is :dry(surface) and surface.lux() == 0.0
  expect measured(cellar + "water 0", "4..5 1..2 1") is :dry(drained) and drained.lux() > 0.0
}

type Level = Int where 2 <= it <= 5

const spans = [(1, 2), (2, 3), (1, 3), (0, 4), (-1, 3), (1, 9), (4, 5)]

test "below the level, a landing is dry just if it has a floor and is all sealed or stone" (
  cave: Cave,
  level: Level,
) {
  solution = solved(cube_with(cave.holes()) + "water {level}", splits: 0)
  for z in -1..level {
    for (west, east) in spans {
      for (south, north) in spans {
        region = Region { low: Cell(west, south, z), high: Cell(east, north, z + 1) }
        expect measure(solution, Landing { name: "floor", region })
          == plain_measure_below_level(solution.grid, region)
      }
    }
  }
}

fn plain_measure_below_level(grid: Grid, region: Region) -> Measurement {
  var open = List<Cell>()
  region.each_cell(cell => {
    if grid.material_at(cell) is not :stone(_) { open.push(cell) }
  })

  is_dry = open.any(cell => grid.material_at(cell.minus(Cell(0, 0, 1))) is :stone(_))
    and open.all(cell => is_walled_in(cell, at => grid.material_at(at) is :stone(_)))
  if is_dry { :dry(Reading { sun: 0.0, sky: 0.0, bounced: 0.0 }) } else { :under_water }
}
