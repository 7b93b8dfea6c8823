// Square pieces of a face. They're measured in sixteenths of a cell, so their areas are exact.
import ./grid { Grid }
import ./ray { Vector, to_vector }
import ./space { Face }

pub const face_width = 16
pub const face_area = face_width * face_width

pub type Width = Int where it == 1 or it == 2 or it == 4 or it == 8 or it == face_width
pub type Offset = Int where 0 <= it < face_width

pub data Patch { face: Face, u: Offset = 0, v: Offset = 0, width: Width = face_width }
  where u + width <= face_width, v + width <= face_width

pub fn Patch.area(self) -> Int { @width * @width }

pub spec fn Patch.covers(self, u: Int, v: Int) -> Bool {
  @u <= u < @u + @width and @v <= v < @v + @width
}

pub spec fn area_on(patches: [Patch], face: Face) -> Int {
  patches.sum(patch => if patch.face == face { patch.area() } else { 0 })
}

// How many of the patches cover a spot on a face.
pub spec fn layers_at(patches: [Patch], face: Face, u: Int, v: Int) -> Int {
  patches.count(patch => patch.face == face and patch.covers(u, v))
}

// The patches lie on the exposed faces, and have just the area of each, with no gap or overlap.
pub spec fn tile(patches: [Patch], grid: Grid) -> Bool {
  (every patch in patches { grid.shows(patch.face) }) and every face: Face {
    if grid.shows(face) {
      area_on(patches, face) == face_area
        and every u: Offset, v: Offset { layers_at(patches, face, u, v) == 1 }
    }
  }
}

pub fn Patch.split(self) -> [Patch; 4] {
  require @width > 1

  // Splitting a patch preserves its area exactly.
  claim result.sum(quarter => quarter.area()) == @area()

  // The quarters leave no gap, don't overlap, and don't stray from the patch.
  claim every u: Int, v: Int {
    result.count(quarter => quarter.covers(u, v)) == Int(@covers(u, v))
  }

  claim every quarter in result { quarter.face == @face }

  width = @width / 2
  [
    Patch { ..self, width },
    Patch { ..self, u: @u + width, width },
    Patch { ..self, v: @v + width, width },
    Patch { ..self, u: @u + width, v: @v + width, width },
  ]
}

// Splits a face, and then its quarters, for as long as `should_split` asks and they can be split.
pub fn divide(face: Face, should_split: fn(Patch) -> Bool) -> List<Patch> {
  // However often it's split, a face's patches add up to exactly that face.
  claim result.sum(patch => patch.area()) == face_area
  claim every patch in result { patch.face == face }
  claim every u: Offset, v: Offset { result.count(patch => patch.covers(u, v)) == 1 }

  var done = List<Patch>()
  var waiting: List<Patch> = [Patch { face }]
  while waiting.pop() is some(next) {
    invariant done.sum(patch => patch.area()) + waiting.sum(patch => patch.area()) == face_area
    invariant every patch in done { patch.face == face }
    invariant every patch in waiting { patch.face == face }
    invariant every u: Offset, v: Offset {
      done.count(patch => patch.covers(u, v)) + waiting.count(patch => patch.covers(u, v)) == 1
    }

    if next.width > 1 and should_split(next) {
      waiting.extend(next.split())
    } else {
      done.push(next)
    }
  }

  done
}

// Returns the point that is these fractions of the way along the patch's two edges.
pub fn Patch.point(self, along_u: F64, along_v: F64) -> Vector {
  facing = @face.facing
  u = (F64(@u) + along_u * F64(@width)) / F64(face_width)
  v = (F64(@v) + along_v * F64(@width)) / F64(face_width)
  corner = to_vector(@face.cell).max(to_vector(@face.cell_behind()))
  corner + to_vector(facing.u).scale(u) + to_vector(facing.v).scale(v)
}

// Returns a point's u and v on a face, in sixteenths.
pub fn position_on(face: Face, point: Vector) -> (F64, F64) {
  offset = (point - to_vector(face.cell)).scale(F64(face_width))
  (offset.dot(to_vector(face.facing.u)), offset.dot(to_vector(face.facing.v)))
}
