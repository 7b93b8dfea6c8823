// The small structures, and the helpers, that the tests of several modules share.
import math { pi }
import ./design { Design }
import ./scene { Scene }
import ./solve { Quality, Solution, solve }
import ./space { Cell, Direction }
import ./splitting { Splits }

// The text may use white stone without declaring it.
pub fn scene_of(text: Str) -> Scene { scene.parse("stone white #ffffff\n{text}") }

pub fn design_of(text: Str) -> Design { scene_of(text).design }

// With the fewest rays, which is enough unless a test measures skylight or bounced light.
pub fn solved(text: Str, splits: Splits = 1) -> Solution {
  solve(design_of(text), Quality { rays: 64, splits }).0
}

// No byte of one picture is more than 1 from the other's.
pub fn differ_by_rounding(a: [u8], b: [u8]) -> Bool {
  List.filled_by(a.size, at => Int(a[at]) - b[at]).all(difference => difference.abs() <= 1)
}

// A hole of one cell, at the origin, in a slab whose top is at z = 1.
pub const pit = "block white -1..2 -1..2 -1..1\ncarve 0..1 0..1 0..1\n"

pub type Place = Int where 0 <= it < 4
pub data Hole { x: Place, y: Place, z: Place }

// A cube of stone, four cells wide, with some cells taken out.
pub fn cube_with(holes: [Hole]) -> Text {
  var text = "block white 0..4 0..4 0..4\n"
  for hole in holes {
    text.add("carve {hole.x}..{hole.x + 1} {hole.y}..{hole.y + 1} {hole.z}..{hole.z + 1}\n")
  }

  text
}

// Holes for that cube, which often leave a sealed chamber: any of its eight inner cells, and
// others.
pub data Cave { inner: [Bool; 8], others: List<Hole> }

pub fn Cave.holes(self) -> List<Hole> {
  var holes = @others
  for at, is_carved in @inner {
    if is_carved {
      holes.push(Hole { x: 1 + at % 2, y: 1 + at / 2 % 2, z: 1 + at / 4 })
    }
  }

  holes
}

// Whether stone alone shuts a cell in, found by walking from it. No sample is 9 cells from the
// origin.
pub fn is_walled_in(start: Cell, is_stone: fn(Cell) -> Bool) -> Bool {
  var seen = Set<Cell>(), waiting: List<Cell> = [start]
  while waiting.pop() is some(cell) {
    if seen.has(cell) or is_stone(cell) { continue }
    if [cell.x, cell.y, cell.z].any(place => place.abs() >= 9) { return false }
    seen.add(cell)
    for side in Direction.all { waiting.push(cell.plus(side.normal)) }
  }

  true
}

// A black shaft whose floor is at z = 0, with its south-west corner at the origin.
pub fn shaft(width: Int, length: Int, depth: Int) -> Text {
  """
    stone black #000000
    block black -1..{width + 1} -1..{length + 1} -1..{depth}
    carve 0..{width} 0..{length} 0..{depth}

    """
}

// The share of the sky that its floor sees: the textbook's view factor between facing rectangles.
pub fn sky_down_a_shaft(width: Int, length: Int, depth: Int) -> F64 {
  (x, y) = (F64(width) / F64(depth), F64(length) / F64(depth))
  (p, q) = (x.hypot(1.0), y.hypot(1.0))
  corner = (x * x * y * y / (1.0 + x * x + y * y)).log1p() / 2.0
  sides = x * (q * (x / q).atan() - x.atan()) + y * (p * (y / p).atan() - y.atan())
  2.0 * (corner + sides) / (pi * x * y)
}
