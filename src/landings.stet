// Measures the brightness of each landing from a solution.
import ./design { Design }
import ./grid { Grid }
import ./light { Flux, Received, brightness, to_lux }
import ./scene { Landing }
import ./sealed { is_sealed_off }
import ./solve { Solution }
import ./space { Cell, Face, Region }

// Average lux, by how the light came.
pub data Reading { sun: F64, sky: F64, bounced: F64 }

pub fn Reading.lux(self) -> F64 { @sun + @sky + @bounced }

pub fn Reading.is_sunlit(self) -> Bool { @sun > 0.0 }

pub type Measurement = dry(Reading) | under_water | no_floor

pub fn measure(solution: Solution, landing: Landing) -> Measurement {
  // A landing in a sealed chamber has exactly no light.
  claim if solution.is_black_where_sealed()
      and is_sealed_off(solution.grid, landing.region)
      and result is :dry(reading) {
    reading == Reading { sun: 0.0, sky: 0.0, bounced: 0.0 }
  }

  if is_under_water(solution, landing.region) { return :under_water }

  var floor = List<Size>(), area = 0
  for cell in floor_cells(solution.grid, landing.region) {
    invariant area >= floor.size
    invariant every at in floor {
      at < solution.mesh.patches.size and landing.region.has(solution.mesh.patches[at].face.cell)
    }

    for position in solution.mesh.on_face(Face { cell, facing: :up }) {
      floor.push(position)
      area += solution.mesh.patches[position].area()
    }
  }

  if floor.is_empty() { return :no_floor }

  :dry(Reading {
    sun: average(solution, floor, area, received => received.sun),
    sky: average(solution, floor, area, received => received.sky),
    bounced: average(solution, floor, area, received => received.bounced),
  })
}

// A landing below the water level is dry only if it has some floor, and lies wholly in stone and
// sealed chambers.
pub fn is_under_water(solution: Solution, region: Region) -> Bool {
  water = solution.design.water else return false
  if region.low.z >= water.level { return false }

  // Below the level, all air is sealed but that around the structure.
  grid = solution.grid
  region.overlap(grid.bounds.grown(-1)) != region
    or region.find_cell(cell => grid.material_at(cell) is :water(_)) is not none
    or floor_cells(grid, region).is_empty()
}

// The open cells that rest on bare stone or on water, and not what stairs cover or what is carved
// away. Air rests on water only at the water level.
pub fn floor_cells(grid: Grid, region: Region) -> List<Cell> {
  claim every cell in result { region.has(cell) }

  var cells = List<Cell>()
  region.overlap(grid.bounds).each_cell(cell => {
    if grid.is_exposed(Face { cell, facing: :up }) { cells.push(cell) }
  })

  cells
}

// The lux on level ground with nothing around it.
pub fn open_ground_lux(design: Design) -> F64 {
  sun = design.sun else return F64(design.sky)
  F64(design.sky) + F64(sun.lux) * F64(sun.elevation).to_radians().sin()
}

fn average(solution: Solution, positions: [Size], area: Int, part: fn(Received) -> Flux) -> F64 {
  spec is_black = area > 0
    and part(Received {}) == 0
    and every at in positions { solution.is_black_at(at) }
  claim if is_black { result == 0.0 }

  var lux = 0.0
  for position in positions {
    lux += brightness(channel => to_lux(part(solution.light[position][Int(channel)]), area))
  }

  lux
}
