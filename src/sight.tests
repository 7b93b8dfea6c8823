import ./patch { Patch, Width, divide }
import ./samples { design_of, pit }
import ./space { Cell }

// The mouth of a cubic pit fills a fifth of the view from each of its five faces.
test "a fifth of a pit's light leaves by its mouth, whatever the patches and the rays" (
  widths: [Width; 6],
) {
  rays = each(64, 256, 1024)
  grid = Grid(design_of(pit))
  var patches = List<Patch>()
  for face in grid.exposed_faces() {
    width = widths[Int(face.facing)]
    patches.extend(divide(face, patch => face.cell == Cell(0, 0, 0) and patch.width > width))
  }

  var share = 0.0
  for at, outlook in survey(grid, Mesh(patches), rays, 1_000_000).outlooks {
    if patches[at].face.cell != Cell(0, 0, 0) { continue }
    share += F64(outlook.outside) / F64(outlook.weight) * F64(patches[at].area()) / (5.0 * 256.0)
  }

  expect 0.16 < share < 0.24
}
