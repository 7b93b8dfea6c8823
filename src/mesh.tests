import random
import vectors { vec3 }
import ./patch { divide }
import ./space { Cell, Direction }

test "each patch is found from any point on it" (seed: u32, facing: Direction) {
  var rng = random.new(seed)
  face = Face { cell: Cell(3, -2, 5), facing }
  mesh = Mesh(divide(face, _ => rng.chance(0.7)))
  for position, patch in mesh.patches {
    expect mesh.struck_by(Hit { face, point: patch.point(rng.float(), rng.float()) }) == position
  }

  expect mesh.find(Face { ..face, cell: Cell(0, 0, 0) }, 0, 0) is none
}

test "a patch lies on the wall between its cell and the stone" {
  cell = Cell(3, -2, 5)
  expect Patch { face: Face { cell, facing: :up } }.point(0.5, 0.25) == vec3(3.5, -1.75, 5.0)
  expect Patch { face: Face { cell, facing: :west }, u: 8, width: 4 }.point(1.0, 1.0)
    == vec3(4.0, -1.25, 5.25)
}

test "a ray that meets a face's very corner still finds a patch" {
  patch = Patch { face: Face { cell: Cell(0, 0, 0), facing: :up } }
  expect Mesh([patch]).struck_by(Hit { face: patch.face, point: patch.point(1.0, -1e-15) }) == 0
}
