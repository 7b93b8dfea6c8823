// The light that comes straight from the sun, and where the daylight changes sharply.
import parallel
import vectors { vec3 }
import ./beam { open_share }
import ./design { Design, Sun }
import ./grid { Grid }
import ./patch { Offset, Patch, area_on, divide, face_area, face_width, layers_at, tile }
import ./ray { Vector, to_vector }
import ./sealed { is_sealed }
import ./skylight { has_sky_edge }
import ./space { Face }

// How many times a face may be quartered.
pub type Splits = Int where 0 <= it <= 4

// Divides the exposed faces into patches, which are smallest along sharp changes in the daylight.
pub fn make_patches(grid: Grid, design: Design, splits: Splits) -> List<Patch> {
  claim if succeeds { tile(result, grid) }

  finest = face_width >> splits
  faces = grid.exposed_faces()
  pieces = parallel.map(faces, face => {
    divide(face, patch => patch.width > finest and changes_sharply(grid, design, patch))
  })

  var patches = List<Patch>()
  for at, piece in pieces {
    invariant every patch in patches { grid.shows(patch.face) }
    invariant every face: Face {
      area_on(patches, face) == face_area * faces[..at].count_of(face)
    }

    invariant every face: Face, u: Offset, v: Offset {
      layers_at(patches, face, u, v) == faces[..at].count_of(face)
    }

    prove faces.count_of(faces[at]) > 0
    prove every face: Face {
      area_on(piece, face) == if face == faces[at] { face_area } else { 0 }
    }

    prove every face: Face, u: Offset, v: Offset {
      layers_at(piece, face, u, v) == Int(face == faces[at])
    }

    patches.extend(piece)
  }

  patches
}

// The average lux that the sun casts on a patch.
pub fn sunlight(grid: Grid, sun: Sun, patch: Patch) -> F64 {
  claim if is_sealed(grid, patch.face.cell) { result == 0.0 }

  lit = open_share(grid, patch, toward(sun))
  if lit == 0.0 { 0.0 } else { F64(sun.lux) * slant(sun, patch) * lit }
}

fn changes_sharply(grid: Grid, design: Design, patch: Patch) -> Bool {
  if design.sun is some(sun) and sun.lux > 0 and 0.0 < open_share(grid, patch, toward(sun)) < 1.0 {
    return true
  }

  design.sky > 0 and has_sky_edge(grid, patch)
}

// The cosine of the sun's angle from the patch's normal.
fn slant(sun: Sun, patch: Patch) -> F64 { toward(sun).dot(to_vector(patch.face.facing.normal)) }

fn toward(sun: Sun) -> Vector {
  (bearing, elevation) = (F64(sun.bearing).to_radians(), F64(sun.elevation).to_radians())
  direction =
    vec3(bearing.sin() * elevation.cos(), bearing.cos() * elevation.cos(), elevation.sin())

  // The sine of 180 degrees comes out just above 0, but a sun due south doesn't light east walls.
  direction.map(part => if part.abs() < 1e-12 { 0.0 } else { part })
}
