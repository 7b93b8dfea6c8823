// Small structures that the tests of several modules share.
import ./design { Design }
import ./scene

pub fn design_of(text: Str) -> Design { scene.parse("stone white #ffffff\n{text}").design }

// A hole of one cell, at the origin, in a slab whose top is at z = 1.
pub const pit = "block white -1..2 -1..2 -1..1\ncarve 0..1 0..1 0..1\n"

pub type Place = Int where 0 <= it < 4
pub data Hole { x: Place, y: Place, z: Place }

// A cube of stone, four cells wide, with some cells taken out.
pub fn cube_with(holes: [Hole]) -> Text {
  var text = "block white 0..4 0..4 0..4\n"
  for hole in holes {
    text.add("carve {hole.x}..{hole.x + 1} {hole.y}..{hole.y + 1} {hole.z}..{hole.z + 1}\n")
  }

  text
}
