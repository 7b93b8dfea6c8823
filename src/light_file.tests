import ./design { Sun }
import ./samples { Hole, cube_with, design_of, pit, solved }
import ./splitting { Splits }

const sunny_pit = pit + "sun 200 50 1000\n"

test "a solution reads back, whatever happens to the scene's comments and landings" {
  solution = solved(sunny_pit)
  loaded = decode(encode(solution), design_of(sunny_pit + "// new\nlanding floor 0..1 0..1 0"))
  expect loaded.light == solution.light and loaded.mesh.patches == solution.mesh.patches
}

test "a solution that is up to date is accepted, however its faces were split" (
  holes: [Hole; 6],
  sun: Sun,
  splits: Splits,
) {
  design = Design { ..design_of(cube_with(holes) + "sky 0"), sun }
  (solution, _) = solve(design, Quality { rays: 64, splits })
  expect decode(encode(solution), design).light == solution.light
}

test "any change that the light depends on makes it invalid" {
  file = encode(solved(sunny_pit))
  expect decode(file, design_of(sunny_pit + "carve 1..2 1..2 0..1")) fails Unusable.blocks_changed
  recolored = sunny_pit.replace("block white", "stone cream #fffffe\nblock cream")
  expect decode(file, design_of(recolored)) fails Unusable.blocks_changed
  expect decode(file, design_of(sunny_pit + "water 1")) fails Unusable.water_changed
  expect decode(file, design_of(sunny_pit + "sky 1")) fails Unusable.daylight_changed
  expect decode(file, design_of(pit)) fails Unusable.daylight_changed
}

test "a file with a changed bit or a missing end is refused" (position: u16, is_cut: Bool) {
  var file = encode(solved(sunny_pit))
  at = signature.size + Int(position) % (file.size - signature.size)
  if is_cut { file.truncate(at) } else { file[at] ^= 1 }
  expect decode(file, design_of(sunny_pit)) fails Unusable.damaged
}

test "a file whose patches don't cover the faces is refused, even with a good checksum" {
  solution = solved(sunny_pit)
  (patches, light) = (solution.mesh.patches, solution.light)
  short = Solution { ..solution, mesh: Mesh(patches[1..]), light: light[1..] }
  long = Solution { ..solution, mesh: Mesh(patches + patches), light: light + light }
  expect decode(encode(short), solution.design) fails Unusable.damaged
  expect decode(encode(long), solution.design) fails Unusable.damaged
}

test "a file that holds no solution is refused, even with a good checksum" {
  file = concat([signature, crc.crc32(0, "junk").be_bytes(), "junk"])
  expect decode(file, design_of(sunny_pit)) fails Unusable.damaged
}

test "a file from an earlier solver is refused" {
  file = concat([
    "stepwell light {each(1..checksums.size)}\n",
    encode(solved(sunny_pit))[signature.size..],
  ])
  expect decode(file, design_of(sunny_pit)) fails Unusable.other_version
}

// What each solver makes of one scene, oldest first. A change to the solver that alters the light
// needs a new entry here and the next number in `signature`, so that older files are refused.
const checksums: List<u32> = [0xd57db7a1, 0x2cabf2da, 0xebd302a1, 0x9aa70e72, 0x428deae8]

test "the signature's number goes up whenever the solver's answers change" {
  design = design_of("""
    stone sand #d9b382
    block sand -3..3 -3..3 -4..0
    carve -1..2 -1..1 -3..0
    block white -1..0 -1..1 -1..0
    block sand 3..6 -1..2 -4..0
    carve 4..5 0..1 -3..-1
    water -2
    sun 200 50 80000
    """)
  file = encode(solve(design, Quality { rays: 256, splits: 3 }).0)
  expect file.starts_with("stepwell light {checksums.size}\n")
  expect file.be32(signature.size) == checksums.last()
}
