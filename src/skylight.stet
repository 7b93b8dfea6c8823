// How much of the sky a patch sees, and where that changes sharply.
import math { pi }
import vectors { vec3 }
import ./beam { open_share }
import ./fan { Fan }
import ./grid { Grid }
import ./patch { Patch }
import ./ray { Ray, Vector, cast }
import ./sealed { is_sealed }

// The share of the sky that lights a patch, which is 1 for open, level ground. It's the `estimate`
// from the patch's own rays, except on a shaft's floor, which sees too little for those to measure.
pub fn sky_share(grid: Grid, patch: Patch, estimate: F64, rays: Size, seed: Int) -> F64 {
  claim if is_sealed(grid, patch.face.cell) { identical(result, estimate) }

  if is_shaft_floor(grid, patch) { search_overhead(grid, patch, rays, seed) } else { estimate }
}

// True if one quarter sees half as much sky again as another, and a tenth of the whole sky more.
pub fn has_sky_edge(grid: Grid, patch: Patch) -> Bool {
  var least = sky_probe.count, most = 0
  for quarter in patch.split() {
    seen = probe_sky(grid, quarter)
    (least, most) = (min(least, seen), max(most, seen))
  }

  2 * most >= 3 * least and 10 * (most - least) >= sky_probe.count
}

// True of a floor that has the sky straight above it, but sees under three tenths of the whole sky.
fn is_shaft_floor(grid: Grid, patch: Patch) -> Bool {
  claim if is_sealed(grid, patch.face.cell) { not result }

  if patch.face.facing is not :up { return false }
  upward = Ray { origin: patch.point(0.5, 0.5), direction: vec3(0.0, 0.0, 1.0) }
  if cast(grid, patch.face.cell, upward) is not none { return false }

  three_tenths = (3 * sky_probe.count).ceil_div(10)
  probe_sky(grid, patch, stop_at: three_tenths) < three_tenths
}

// Every probe of the sky uses the same rays, so a difference between two points isn't noise.
const sky_probe = Fan(64, 0)

// Counts the probe's rays that reach the sky from the middle of a patch.
fn probe_sky(grid: Grid, patch: Patch, stop_at: Int = sky_probe.count) -> Int {
  origin = patch.point(0.5, 0.5)
  var seen = 0
  for number in 0..sky_probe.count {
    direction = sky_probe.direction(patch.face.facing, number)
    if direction.z > 0.0 and cast(grid, patch.face.cell, Ray { origin, direction }) is none {
      seen += 1
      if seen == stop_at { break }
    }
  }

  seen
}

// Measures the share of the sky that a floor sees through the openings above it.
fn search_overhead(grid: Grid, patch: Patch, rays: Size, seed: Int) -> F64 {
  // Each of these is a whole beam, and tells far more than a ray does.
  fan = Fan(rays / 2, seed)
  height = grid.bounds.high.z - patch.face.cell.z
  var total = 0.0
  for number in 0..fan.count {
    (direction, share) = toward_zenith(fan, height, number) else continue
    total += share * open_share(grid, patch, direction)
  }

  total
}

// Crowds a fan's rays toward the zenith, and toward the lines that run north and east through it,
// to find a hole or a slot one cell wide that is `height` cells overhead. Returns a direction and
// the share of the sky that it stands for, or none if it's not in the sky.
fn toward_zenith(fan: Fan, height: Int, number: Size) -> (Vector, F64)? {
  (across, along) = fan.point(number)
  (x, width) = crowded(across, height)
  (y, length) = crowded(along, height)
  sine_squared = x * x + y * y
  if sine_squared >= 1.0 { return none }

  // A floor's view of the sky is in proportion to area on this disk.
  (vec3(x, y, (1.0 - sine_squared).sqrt()), width * length / (pi * F64(fan.count)))
}

// Stretches 0..1 over -1..1, most thickly within 1 / `height` of the middle. Returns where a point
// goes, and how much it's stretched there.
fn crowded(point: F64, height: Int) -> (F64, F64) {
  reach = F64(height).asinh()
  along = (2.0 * point - 1.0) * reach
  (along.sinh() / F64(height), 2.0 * reach * along.cosh() / F64(height))
}
