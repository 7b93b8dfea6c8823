import random
import vectors { vec3 }
import ./fan { Fan }
import ./patch { divide }
import ./samples { Cave, cube_with, design_of }

test "a patch's open share is that of many rays from it" (cave: Cave, seed: u32) {
  grid = Grid(design_of(cube_with(cave.holes())))
  var rng = random.new(seed)
  direction = vec3(rng.normal(), rng.normal(), rng.normal()).normalize_or_zero()
  fan = Fan(1000, seed)
  for face in grid.exposed_faces() {
    if not grid.bounds.grown(-1).has(face.cell) { continue }
    if direction.dot(to_vector(face.facing.normal)) <= 0.0 { continue }
    patch = rng.choice(divide(face, _ => rng.chance(0.4))) else panic("a face has patches")
    open = List
      .filled_by(fan.count, number => Ray { ..fan.ray(patch, number), direction })
      .count(ray => cast(grid, face.cell, ray) is none)
    expect open_share(grid, patch, direction).is_near(F64(open) / 1000.0, 0.02)
  }
}

test "no light passes a door as wide as its wall is thick, from 45 degrees to one side" {
  far = each(0, 999_000)
  grid = Grid(design_of("""
    block white {far}..{far + 17} -9..9 -1..7
    carve {far + 1}..{far + 16} -8..8 0..6
    carve {far + 8}..{far + 9} -9..-8 0..6
    """))
  (turn, rise) = (F64(each(135, 225)).to_radians(), F64(each(5, 14, 45)).to_radians())
  direction = vec3(turn.sin() * rise.cos(), turn.cos() * rise.cos(), rise.sin())
  for face in grid.exposed_faces() {
    if far < face.cell.x < far + 16 and -8 <= face.cell.y < 8 and 0 <= face.cell.z < 6 {
      expect open_share(grid, Patch { face }, direction) == 0.0
    }
  }
}
