// The light that comes straight from the sun and the sky, and where it changes sharply.
import parallel
import vectors { vec3 }
import ./beam { open_share }
import ./design { Design, Sun }
import ./fan { Fan }
import ./grid { Grid }
import ./patch { Offset, Patch, area_on, divide, face_area, face_width, layers_at, tile }
import ./ray { Ray, Vector, cast, to_vector }
import ./sealed { is_sealed }
import ./space { Face }

// How many times a face may be quartered.
pub type Splits = Int where 0 <= it <= 4

// Every probe of the sky uses the same rays, so a difference between two points isn't noise.
const sky_probe = Fan(64, 0)

// Divides the exposed faces into patches, which are smallest along sharp changes in the daylight.
pub fn make_patches(grid: Grid, design: Design, splits: Splits) -> List<Patch> {
  claim if succeeds { tile(result, grid) }

  finest = face_width >> splits
  faces = grid.exposed_faces()
  pieces = parallel.map(faces, face => {
    divide(face, patch => patch.width > finest and changes_sharply(grid, design, patch))
  })

  var patches = List<Patch>()
  for at, piece in pieces {
    invariant every patch in patches { grid.shows(patch.face) }
    invariant every face: Face {
      area_on(patches, face) == face_area * faces[..at].count_of(face)
    }

    invariant every face: Face, u: Offset, v: Offset {
      layers_at(patches, face, u, v) == faces[..at].count_of(face)
    }

    prove faces.count_of(faces[at]) > 0
    prove every face: Face {
      area_on(piece, face) == if face == faces[at] { face_area } else { 0 }
    }

    prove every face: Face, u: Offset, v: Offset {
      layers_at(piece, face, u, v) == Int(face == faces[at])
    }

    patches.extend(piece)
  }

  patches
}

// The average lux that the sun casts on a patch.
pub fn sunlight(grid: Grid, sun: Sun, patch: Patch) -> F64 {
  claim if is_sealed(grid, patch.face.cell) { result == 0.0 }

  lit = open_share(grid, patch, toward(sun))
  if lit == 0.0 { 0.0 } else { F64(sun.lux) * slant(sun, patch) * lit }
}

// The share of the sky that a shaft's floor sees, which is too little for an even fan of rays to
// measure. It's none for any other patch.
pub fn sky_share_in_shaft(grid: Grid, patch: Patch, rays: Size, seed: Int) -> F64? {
  claim if is_sealed(grid, patch.face.cell) { result is none }

  if not is_shaft_floor(grid, patch) { return none }

  // Each of these is a whole beam, and tells far more than a ray does.
  fan = Fan(rays / 2, seed)
  height = grid.bounds.high.z - patch.face.cell.z
  var total = 0.0
  for number in 0..fan.count {
    (direction, share) = fan.overhead(height, number) else continue
    total += share * open_share(grid, patch, direction)
  }

  total
}

// True of a floor that has the sky straight above it, but sees under three tenths of the whole sky.
fn is_shaft_floor(grid: Grid, patch: Patch) -> Bool {
  claim if is_sealed(grid, patch.face.cell) { not result }

  if patch.face.facing is not :up { return false }
  origin = patch.point(0.5, 0.5)
  if cast(grid, patch.face.cell, Ray { origin, direction: vec3(0.0, 0.0, 1.0) }) is not none {
    return false
  }

  var seen = 0
  for number in 0..sky_probe.count {
    if probe_finds_sky(grid, patch.face, origin, number) { seen += 1 }
    if 10 * seen >= 3 * sky_probe.count { return false }
  }

  true
}

fn changes_sharply(grid: Grid, design: Design, patch: Patch) -> Bool {
  if design.sun is some(sun) and sun.lux > 0 and 0.0 < open_share(grid, patch, toward(sun)) < 1.0 {
    return true
  }

  design.sky > 0 and has_sky_edge(grid, patch)
}

// True if one quarter sees half as much sky again as another, and a tenth of the whole sky more.
fn has_sky_edge(grid: Grid, patch: Patch) -> Bool {
  var least = sky_probe.count, most = 0
  for quarter in patch.split() {
    origin = quarter.point(0.5, 0.5)
    var seen = 0
    for number in 0..sky_probe.count {
      if probe_finds_sky(grid, patch.face, origin, number) { seen += 1 }
    }

    (least, most) = (min(least, seen), max(most, seen))
  }

  2 * most >= 3 * least and 10 * (most - least) >= sky_probe.count
}

fn probe_finds_sky(grid: Grid, face: Face, origin: Vector, number: Size) -> Bool {
  direction = sky_probe.direction(face.facing, number)
  direction.z > 0.0 and cast(grid, face.cell, Ray { origin, direction }) is none
}

// The cosine of the sun's angle from the patch's normal.
fn slant(sun: Sun, patch: Patch) -> F64 { toward(sun).dot(to_vector(patch.face.facing.normal)) }

fn toward(sun: Sun) -> Vector {
  (bearing, elevation) = (F64(sun.bearing).to_radians(), F64(sun.elevation).to_radians())
  direction =
    vec3(bearing.sin() * elevation.cos(), bearing.cos() * elevation.cos(), elevation.sin())

  // The sine of 180 degrees comes out just above 0, but a sun due south doesn't light east walls.
  direction.map(part => if part.abs() < 1e-12 { 0.0 } else { part })
}
