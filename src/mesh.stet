// All of a structure's patches. Elsewhere a patch is known by its position in this list.
import ./patch { Offset, Patch, Width, divide, face_width, position_on }
import ./ray { Hit }
import ./space { Face }

pub type Mesh { pub readonly patches: List<Patch>, positions: Map<Patch, Size> }
  claim every patch, position in @positions {
    position < @patches.size and @patches[position] == patch
  }

const widths: [Width; 5] = [16, 8, 4, 2, 1]

pub fn Mesh.new(take patches: List<Patch>) -> Mesh {
  claim result.patches == patches

  var positions = Map<Patch, Size>()
  for position, patch in patches { positions[patch] = position }
  Mesh { patches, positions }
}

// Finds the patch that covers a spot on a face. There's none if the face isn't exposed.
pub fn Mesh.find(self, face: Face, u: Offset, v: Offset) -> Size? {
  claim if result is some(found) { found < @patches.size and @patches[found].face == face }

  for width in widths {
    patch = Patch { face, u: u - u % width, v: v - v % width, width }
    if @positions.get(patch) is some(position) { return position }
  }

  none
}

// All the patches on an exposed face.
pub fn Mesh.on_face(self, face: Face) -> List<Size> {
  claim every found in result { found < @patches.size and @patches[found].face == face }

  var found = List<Size>()
  for piece in divide(face, patch => not @positions.has(patch)) {
    found.push(@positions.get(piece) else panic("patches cover every exposed face"))
  }

  found
}

pub fn Mesh.struck_by(self, hit: Hit) -> Size {
  // Rounding can put a point on a face's edge just outside it.
  (u, v) = position_on(hit.face, hit.point)
  @find(hit.face, u.to_int_clamped(0, face_width - 1), v.to_int_clamped(0, face_width - 1))
    else panic("patches cover every exposed face")
}
