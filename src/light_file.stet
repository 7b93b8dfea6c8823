// The file that holds a solution: a signature, a checksum, and then a Saved.
import bytes { Bytes }
import crc
import ./design { Design }
import ./grid { Grid }
import ./light { PatchLight }
import ./mesh { Mesh }
import ./patch { Patch, divide }
import ./solve { Quality, Solution, solve }

// The number is the solver's, and goes up whenever its answers change.
const signature = "stepwell light 5\n"
pub const any_signature = "stepwell light "

// A whole day's file starts with this instead. See day_file.stet.
pub const day_signature = "stepwell light by the hour\n"

// The whole design is kept, and not a hash of it, so no change to it can go unnoticed.
data Saved { design: Design, patches: List<Patch>, light: List<PatchLight> }
  where patches.size == light.size

Saved is Bytes { is_saved = true }

pub table Unusable | message: Str {
  not_light        | "isn't a saved solution"
  other_version    | "was saved by another version of stepwell: solve the scene again"
  damaged          | "is damaged: solve the scene again"
  blocks_changed   | "is out of date, because the blocks or their colors have changed: solve the scene again"
  water_changed    | "is out of date, because the water has changed: solve the scene again"
  daylight_changed | "is out of date, because the sun or the sky has changed: solve the scene again"
  day_changed      | "is out of date, because the day has changed: solve the scene again"
}

pub fn encode(solution: Solution) -> List<u8> {
  with_signature_and_checksum(bytes.encode(Saved {
    design: solution.design,
    patches: solution.mesh.patches,
    light: solution.light,
  }))
}

pub fn with_signature_and_checksum(body: [u8]) -> List<u8> {
  concat([signature, crc.crc32(0, body).be_bytes(), body])
}

pub fn decode(file: [u8], design: Design) -> Solution {
  // A solution is only ever loaded for the very blocks, water and daylight that it was saved with.
  claim if succeeds {
    read_saved(file).design == design and result.light == read_saved(file).light
  }

  claim if succeeds {
    result.design == design
      and result.grid == Grid(design)
      and result.mesh.patches == read_saved(file).patches
  }

  saved = read_saved(file)
  check_unchanged(saved.design, design)

  grid = Grid(design)
  if not covers_exactly(saved.patches, grid) { fail Unusable.damaged }
  Solution { design, grid, mesh: Mesh(saved.patches), light: saved.light }
}

pub fn check_unchanged(saved: Design, current: Design) {
  if saved.blocks != current.blocks { fail Unusable.blocks_changed }
  if saved.water != current.water { fail Unusable.water_changed }
  if saved != current { fail Unusable.daylight_changed }
}

// Changing the blocks, the water or the daylight makes a saved solution invalid.
pub proof fn a_change_invalidates(solution: Solution, changed: Design) {
  require changed != solution.design

  claim not is_usable(encode(solution), changed)
}

// What is loaded is what was solved, so all that `solve` claims is still true of it.
pub proof fn loading_changes_nothing(design: Design, quality: Quality, current: Design) {
  claim if solve(design, quality) returns (solved, _)
      and decode(encode(solved), current) returns loaded {
    loaded.design == solved.design
      and loaded.grid == solved.grid
      and loaded.mesh.patches == solved.mesh.patches
      and loaded.light == solved.light
      and loaded.is_black_where_sealed()
  }
}

fn is_usable(file: [u8], design: Design) -> Bool {
  _ = decode(file, design) catch _ { return false }
  true
}

fn read_saved(file: [u8]) -> Saved {
  bytes.try_decode<Saved>(checked_body(file)) else fail Unusable.damaged
}

// Undoes `with_signature_and_checksum`.
pub fn checked_body(file: [u8]) -> [u8] {
  rest = file.strip_prefix(signature) else fail why_signature_differs(file)
  checksum = rest.be32(0) else fail Unusable.damaged
  if crc.crc32(0, rest[4..]) != checksum { fail Unusable.damaged }
  rest[4..]
}

// Why a file can't be used, if it doesn't have the signature that its scene calls for.
pub fn why_signature_differs(file: [u8]) -> Unusable {
  // A good signature is then the other kind's: one sun's where a day's was wanted, or the reverse.
  // So the scene has gained or lost its day line since it was solved.
  if file.starts_with(signature) or file.starts_with(day_signature) { return :day_changed }

  if file.starts_with(any_signature) { :other_version } else { :not_light }
}

// True if the patches are what dividing each exposed face in turn could have made.
fn covers_exactly(patches: [Patch], grid: Grid) -> Bool {
  known = Set.of(patches)
  var rest = patches
  for face in grid.exposed_faces() {
    expected = divide(face, patch => not known.has(patch))
    if rest.first_items(expected.size) != expected { return false }
    rest = rest[expected.size..]
  }

  rest.is_empty()
}
