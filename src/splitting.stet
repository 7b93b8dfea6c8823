// Divides the exposed faces into patches, which are smallest along sharp changes in the daylight.
import parallel
import ./design { Design }
import ./grid { Grid }
import ./patch { Offset, Patch, area_on, divide, face_area, face_width, layers_at, tile }
import ./skylight { has_sky_edge }
import ./space { Face }
import ./sunlight { has_shadow_edge }

// How many times a face may be quartered.
pub type Splits = Int where 0 <= it <= 4

pub fn make_patches(grid: Grid, design: Design, splits: Splits) -> List<Patch> {
  claim if succeeds { tile(result, grid) }

  finest = face_width >> splits
  faces = grid.exposed_faces()
  pieces = parallel.map(faces, face => {
    divide(face, patch => patch.width > finest and changes_sharply(grid, design, patch))
  })

  var patches = List<Patch>()
  for at, piece in pieces {
    invariant every patch in patches { grid.shows(patch.face) }
    invariant every face: Face {
      area_on(patches, face) == face_area * faces[..at].count_of(face)
    }

    invariant every face: Face, u: Offset, v: Offset {
      layers_at(patches, face, u, v) == faces[..at].count_of(face)
    }

    prove faces.count_of(faces[at]) > 0
    prove every face: Face {
      area_on(piece, face) == if face == faces[at] { face_area } else { 0 }
    }

    prove every face: Face, u: Offset, v: Offset {
      layers_at(piece, face, u, v) == Int(face == faces[at])
    }

    patches.extend(piece)
  }

  patches
}

fn changes_sharply(grid: Grid, design: Design, patch: Patch) -> Bool {
  if design.sun is some(sun) and has_shadow_edge(grid, sun, patch) { return true }
  design.sky > 0 and has_sky_edge(grid, patch)
}
