import random
import ./light { brightness, to_lux }
import ./patch { face_area }
import ./samples { Hole, cube_with, design_of, pit, shaft, sky_down_a_shaft, solved }
import ./sight { TooManyLinks }
import ./space { Cell, Face }

const pit_floor = Face { cell: Cell(0, 0, 0), facing: :up }

fn lux_on(solution: Solution, face: Face) -> F64 {
  var lux = 0.0
  for at, patch in solution.mesh.patches {
    if patch.face != face { continue }
    lux += brightness(channel => {
      received = solution.light[at][Int(channel)]
      to_lux(received.sun + received.sky + received.bounced, face_area)
    })
  }

  lux
}

fn is_within_percent(found: F64, expected: F64, percent: F64) -> Bool {
  (found / expected - 1.0).abs() <= percent / 100.0
}

test "a lone block gets all of the sky on top, half on a side and none below" {
  (solution, _) =
    solve(design_of("block white 0..1 0..1 0..1\nsky 1000"), Quality { rays: 1024, splits: 2 })
  expect is_within_percent(
    lux_on(solution, Face { cell: Cell(0, 0, 1), facing: :up }),
    1000.0,
    0.001,
  )
  expect is_within_percent(
    lux_on(solution, Face { cell: Cell(1, 0, 0), facing: :east }),
    500.0,
    1.0,
  )
  expect lux_on(solution, Face { cell: Cell(0, 0, -1), facing: :down }) == 0.0
}

// Inside a cube, each side fills a fifth of each other's view, to three places. So every face gets
// a fifth of the sky, and nine tenths of a fifth of what each of four others gets.
test "a cubic pit matches the textbook solution" {
  (solution, _) = solve(design_of(pit + "sky 1000"), Quality { rays: 4096, splits: 0 })
  expected = 200.0 / (1.0 - 0.9 * 0.8)
  expect is_within_percent(
    lux_on(solution, Face { cell: Cell(0, 0, 0), facing: :east }),
    expected,
    1.0,
  )
  expect is_within_percent(lux_on(solution, pit_floor), expected, 1.0)
}

// Drops photons into the pit from a sun in the south, and follows each as it bounces. It has no
// patches, and shares no code with the solver. Returns how often a photon lands on the floor.
fn floor_landings_per_photon(elevation: F64) -> F64 {
  photons = 40_000
  var rng = random.new(1), landings = 0
  for _ in 0..photons {
    var at = [rng.float(), rng.float(), 1.0], heading = [1e-9, elevation.cos(), -elevation.sin()]
    loop {
      distances =
        [0, 1, 2].map(i => ((if heading[i] > 0.0 { 1.0 } else { 0.0 }) - at[i]) / heading[i])
      axis = distances.find_min_by(distance => distance) else panic("there are three")
      is_rising = heading[axis] > 0.0
      if axis == 2 and is_rising { break }
      if axis == 2 { landings += 1 }
      if not rng.chance(0.9) { break }

      // A matte bounce is the wall's normal plus a random unit vector.
      for i in 0..3 {
        (at[i], heading[i]) = (at[i] + heading[i] * distances[axis], rng.normal())
      }

      length = (heading[0].powi(2) + heading[1].powi(2) + heading[2].powi(2)).sqrt()
      heading[axis] += if is_rising { -length } else { length }
    }
  }

  F64(landings) / F64(photons)
}

test "a sunlit pit with split patches agrees with a count of photons" {
  (solution, _) =
    solve(design_of(pit + "sky 0\nsun 180 30 2000"), Quality { rays: 4096, splits: 3 })
  expected = 1000.0 * floor_landings_per_photon(F64(30).to_radians())
  expect is_within_percent(lux_on(solution, pit_floor), expected, 3.0)
}

// The holes that daylight can't reach, found by spreading inward from the cube's surface.
fn sealed_cells(holes: [Hole]) -> List<Cell> {
  var open = holes.filter(hole => [hole.x, hole.y, hole.z].any(place => place is 0 | 3))
  for _ in 0..8 {
    open = holes.filter(
      a => open.any(b => (a.x - b.x).abs() + (a.y - b.y).abs() + (a.z - b.z).abs() <= 1)
    )
  }

  holes.filter(hole => not open.has(hole)).map(hole => Cell(hole.x, hole.y, hole.z))
}

test "a sealed chamber gets no light, however the stone around it is carved" (holes: List<Hole>) {
  all_holes = holes + [Hole { x: 2, y: 2, z: 2 }, Hole { x: 3, y: 2, z: 3 }]
  solution = solved(cube_with(all_holes) + "sun 90 45 200000")
  sealed = sealed_cells(all_holes)
  for at, patch in solution.mesh.patches {
    if sealed.has(patch.face.cell) { expect solution.light[at] == [Received {}; 3] }
  }
}

test "colored stone tints the light that it passes on" {
  solution = solved("stone red #ff0000\nblock red -1..2 -1..2 -1..1\ncarve 0..1 0..1 0..1")
  expect solution.light.any(light => light[0].bounced > 0)
  expect solution.light.all(light => light[1].bounced == 0 and light[2].bounced == 0)
}

test "a patch that every ray missed still passes its light on" {
  skylit = "block white -3..3 -3..3 -1..4\ncarve -2..2 -2..2 0..3\ncarve 0..1 0..1 3..4\n"
  (solution, accounts) =
    solve(design_of(skylit + "sun 200 70 80000\nsky 0"), Quality { rays: 64, splits: 4 })

  // White stone absorbs a tenth of all that falls on it.
  received = solution.light.sum(light => light[0].sun + light[0].bounced)
  expect is_within_percent(F64(accounts[0].ledger.absorbed), F64(received) / 10.0, 0.0001)
}

// One solution with so few rays is out by several percent either way, so this adds up twelve.
fn bounced_in_a_day(rays: Rays) -> F64 {
  var total = 0
  for bearing in 100..280 by 15 {
    (solution, _) =
      solve(design_of(pit + "sky 0\nsun {bearing} 40 2000"), Quality { rays, splits: 4 })
    total += solution.light.sum(light => light[0].bounced)
  }

  F64(total)
}

test "with few rays, a sunlit pit is no darker for having small patches" {
  expect 0.95 < bounced_in_a_day(64) / bounced_in_a_day(1024) < 1.05
}

test "a survey stops before its links fill the memory" {
  design = design_of(pit)
  grid = Grid(design)
  expect survey(grid, Mesh(make_patches(grid, design, 0)), 64, 100) fails TooManyLinks {}
}

test "the floor of a shaft of any shape gets the textbook's share of the sky, to a tenth" {
  set_time_limit(120s)
  (width, length) = each((1, 1), (1, 2), (5, 1), (2, 2))
  depth = each(1, 2, 3, 7, 25, 100) * min(width, length)
  design = design_of(shaft(width, length, depth) + "sky 1000")
  (solution, _) = solve(design, Quality { rays: 1024, splits: 3 })
  var lux = 0.0
  for at in 0..width * length {
    lux += lux_on(solution, pit_floor.moved(at % width, at / width))
  }

  expect is_within_percent(
    lux / F64(width * length),
    1000.0 * sky_down_a_shaft(width, length, depth),
    10.0,
  )
}
