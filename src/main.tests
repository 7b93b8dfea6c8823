// Runs the real main on a simulated machine. The tests that do so are in commands/, by topic.
import crc
import server/scenarios {
  CommandResult, check_all_or_nothing, read_file, read_file_bytes, run_command, start_command,
  write_file,
}
import ./commands/scenes { bridged_tank, cistern, midwinter, monsoon, short_day, well, white_cube }
import ./grid { Grid }
import ./space { Cell }

const rough = "--rays 64 --splits 1"
pub const solve_well = "solve well light {rough}"
pub const view_well = "view well light --width 4 --height 3"

pub const showing_an_hour: List<Text> = [
  "landings well light",
  "{view_well} -o out",
  "section well light -o out",
]

// Takes the steps on a machine whose file `well` holds this scene.
pub fn with_scene(text: Str, steps: fn()) {
  scenarios.run(main, autostart: false, files: [("well", text)], steps)
}

// The same, once that scene has been solved with these options and saved as `light`.
pub fn with_solved(text: Str, options: Str = rough, steps: fn()) {
  with_scene(text, () => {
    expect run_command("solve well light {options}").exit_code == 0
    steps()
  })
}

pub fn refusal(message: Str) -> CommandResult {
  CommandResult { exit_code: 1, stderr: "stepwell: {message}\n" }
}

// What a command that succeeds in silence saves as `out`.
pub fn drawn_by(command: Str) -> List<u8> {
  expect run_command("{command} -o out") == CommandResult {}
  read_file_bytes("out") else panic("no drawing was saved")
}

// The bytes of the pixels that a view of the well saves.
pub fn pixels(options: Str) -> List<u8> {
  file = drawn_by("{view_well} {options}")
  file.strip_prefix("P6\n4 3\n255\n") else panic("the picture has the wrong header")
}

pub fn is_black(levels: [u8]) -> Bool { levels == List.filled(4 * 3 * 3, u8(0)) }

test "solve says what became of the light" with scenarios {
  with_scene(white_cube, () => {
    expect run_command("solve well light --rays 64").stdout == """
      Divided 6 faces into 6 patches.
      After 1 pass, 10.000% of the light is absorbed, 90.000% has escaped and 0.000% remains.

      """
    write_file("night", white_cube + "sky 0")
    expect run_command("solve night light").stdout.ends_with("No daylight reaches them.\n")
  })
}

test "solving twice saves the same bytes" with scenarios {
  with_solved(well, () => {
    first = read_file_bytes("light")
    expect run_command(solve_well).exit_code == 0
    expect first is not none and read_file_bytes("light") == first
  })
}

test "solve explains what it can't do, and saves nothing" with scenarios {
  with_scene(well, () => {
    write_file("typo", "\nblok")
    write_file("empty", "")
    expect run_command("solve typo light") == refusal("typo:2: unknown keyword blok")
    expect run_command("solve empty light") == refusal("the scene has no blocks")
    expect run_command("solve well ./well") == refusal("saving ./well would overwrite well")
    expect run_command("solve lost light")
      == CommandResult { exit_code: 2, stderr: "stepwell: \"lost\": no such file or folder\n" }
    expect run_command("solve well light --rays 100").exit_code == 2
    expect read_file("light") is none and read_file("well") == well
  })
}

test "landings prints each one's brightness" with scenarios {
  with_solved(well, () => {
    // The rim gets 10,000 lux from the sky, and 80,000 times the sine of 60 degrees from the sun.
    expect run_command("landings well light").stdout == """
      landing  height   brightness  of open ground    sun    sky  bounced
      rim           1   79,282 lux          100.0%  87.4%  12.6%     0.0%
      floor        -1  under water

      """
    write_file("well", well.replace("landing", "// landing"))
    expect run_command("landings well light") == refusal("well names no landings")
    expect run_command("landings well well") == refusal("well isn't a saved solution")
  })
}

test "two sections show which has more light only if they're given one exposure" with scenarios {
  (sky, options, color) = each(
    (1000, "", "#7a8da4"),
    (4000, "", "#7a8da4"),
    (1000, "--exposure 4000", "#6c7d94"),
    (4000, "--exposure 4000", "#b8cce1"),
  )
  with_solved("{white_cube}sky {sky}", () => {
    expect drawn_by("section well light --cut up --at 2 {options}").contains(color)
    expect run_command("section well light -o out --exposure 0").exit_code == 2
  })
}

test "from any side, a cut is refused just when it leaves no stone" {
  grid = Grid(scene.parse(well).design)
  (side, at) = (each(Direction.all), each(-4..=4))
  var has_stone = false
  if cut_away(grid.bounds, side, at) is some(left) {
    left.each_cell(cell => {
      if grid.fill_at(cell) is :stone(_) { has_stone = true }
    })
  }

  if has_stone {
    expect cut(grid.bounds, side, at) == cut_away(grid.bounds, side, at)
  } else {
    expect cut(grid.bounds, side, at) fails Refusal { .. }
  }
}

// The sun never reaches its north wall.
const winter_slab = """
  stone white #ffffff
  day 60 12-21 80000
  sky 0
  block white 0..9 0..4 -4..0
  landing top 0..9 0..4 0

  """

const facing_north_wall = "--from 4.5,5,-2 --to 4.5,4,-2"

test "a view's fill adds white light to a wall and a floor, and leaves the saved light"
    with scenarios {
  (options, color) = each(
    ("{facing_north_wall} --hour 10 --exposure 10000 --fill 2000", [u8(113), 113, 113]),
    ("--from 4.5,2,1 --to 4.5,2,0 --exposure 10000 --fill 2000", [u8(170), 166, 161]),
    ("{facing_north_wall} --fill 500", [u8(202), 202, 202]),
    ("{facing_north_wall} --fill 0", [u8(0), 0, 0]),
  )
  with_solved(winter_slab, options: "", () => {
    light = read_file_bytes("light")
    expect pixels(options).chunks(3).all(pixel => pixel == color)
    expect read_file_bytes("light") == light
  })
}

// All that follows a section's dots and its caption.
fn chart_of(svg: [u8]) -> List<u8> {
  (_, some(chart)) = svg.cut_bytes("\n<g transform=\"translate(864 0)\">") else panic("no chart")
  chart
}

test "a section names its fill, which changes no figure, no bar and no saved light" with scenarios {
  with_solved(winter_slab, options: "", () => {
    light = read_file_bytes("light")
    from_north = "section well light --cut north --at 5 --hour 14"
    filled = drawn_by("{from_north} --exposure 10000 --fill 2000")
    expect filled.contains(`<path fill="#717171"`) and filled.contains(">fill light 2,000 lux<")
    expect chart_of(filled).contains(">958 lux<")
    expect chart_of(filled) == chart_of(drawn_by(from_north))
    expect drawn_by("{from_north} --fill 7") == drawn_by("{from_north} --fill 7 --exposure 7")
    expect read_file_bytes("light") == light
    expect run_command("day well light").stdout == """
      landing   10     11     12     13   14  lux-hours  sunlit
      top      958  2,704  3,404  2,704  958     10,727   10-14

      """
  })
}

test "a vault stays black under the fill, even when it's cut open" with scenarios {
  with_solved(monsoon, () => {
    expect is_black(pixels("--cut south --from 4,-1,-6.5 --to 4,2,-6.5 --fill 200000"))
    expect drawn_by("section well light --cut south --fill 200000")
      .contains(`<path fill="#000000" d="M176 96h64v1H176`)
  })
}

test "only a picture takes a fill, from 0 to 200,000, and 0 is the same as none" with scenarios {
  with_solved(well, () => {
    var wrong = ["solve", "landings", "day"].map(command => "{command} well light --fill 2000")
    for command in [view_well, "section well light"] {
      expect drawn_by("{command} --fill 0") == drawn_by(command)
      for lux in ["200001", "-1", "2.5", "1e3", "2,000", "bright", ""] {
        wrong.push("{command} -o out --fill {lux}")
      }
    }

    for command in wrong {
      outcome = run_command(command)
      expect outcome.exit_code == 2 and outcome.stdout == "" and outcome.stderr.contains("--fill")
    }
  })
}

// These change whenever the solver's answers do. Look at the new pictures before you pin them.
test "two views and a section with no fill match their pinned checksums" with scenarios {
  wide = "view well light --width 40 --height 30 --angle 120"
  (command, checksum) = each(
    ("{wide} --from -6,-2,-3 --to -1,3,-2", 0xb046e900),
    ("{wide} --from 8,0,-11 --to 8,0,0", 0x8ffd9fa5),
    ("section well light --cut south", 0x8d4b35e7),
  )
  with_solved(monsoon, () => { expect Int(crc.crc32(0, drawn_by(command))) == checksum })
}

const small_pit = """
  stone s #d9b382
  block s -2..3 -2..3 -5..0
  carve 0..1 0..1 -3..0
  landing floor 0..1 0..1 -3

  """

// The lux that one source gives to the scene's first landing, as `landings` prints it.
fn printed_lux(source: Str, options: Str = "") -> F64 {
  table_text = run_command("landings well light {options}").stdout.replace(",", "").replace("%", "")
  [_, _, lux, _, _, sun, sky, _] = table_text.lines()[1].words().list() else return 0.0
  share = if source == "sun" { sun } else { sky }
  (lux.to_float() else 0.0) * (share.to_float() else panic("a share is a number")) / 100.0
}

test "a sunbeam in the corner of a pit is found at 13 as it is at 11" with scenarios {
  with_solved(small_pit + "day 17 03-22 80000", options: "", () => {
    expect run_command("day well light").stdout.ends_with(" 11-13\n")
    for hour in [11, 13] {
      expect printed_lux("sun", "--hour {hour}").is_near(638.0, 6.0)
    }
  })
}

test "a thin sunbeam is found along either side of a pit" with scenarios {
  with_solved(small_pit + "sun {each(333, 27)} 70 80000", options: "", () => {
    expect printed_lux("sun").is_near(1027.0, 10.0)
  })
}

test "a sunbeam is found on a face that isn't split, however dim it is" with scenarios {
  with_scene(small_pit.replace("#d9b382", "#000000") + "day 17 03-22 23\nsky 0", () => {
    expect run_command("solve well light --splits 0").stdout.count("162 faces into 162 patches")
      == 11
    expect run_command("day well light").stdout == """
      landing  7  8  9  10  11  12  13  14  15  16  17  lux-hours  sunlit
      floor    0  0  0   0  <1   2  <1   0   0   0   0          2   11-13

      """
  })
}

test "the floor of a deep shaft gets its skylight" with scenarios {
  (color, depth, lux) = each(("#d9b382", 20, 15.9), ("#000000", 15, 28.1))
  text = """
    stone s {color}
    sun 200 55 80000
    sky 20000
    block s -2..5 -2..5 {-depth - 1}..0
    carve 0..1 0..1 {-depth}..0
    landing floor 0..1 0..1 {-depth}
    """
  with_solved(text, options: "", () => { expect printed_lux("sky").is_near(lux, lux / 10.0) })
}

test "a floor that sees 0.0353% of the sky gets that much, unsplit" with scenarios {
  text = """
    stone black #000000
    sky 11300
    block black -1..2 -1..2 -31..0
    carve 0..1 0..1 -30..0
    landing floor 0..1 0..1 -30
    """
  with_scene(text, () => {
    expect run_command("solve well light --splits 0").stdout == """
      Divided 510 faces into 510 patches.
      After 1 pass, 100.000% of the light is absorbed, 0.000% has escaped and 0.000% remains.

      """
    expect run_command("landings well light").stdout == """
      landing  height  brightness  of open ground   sun     sky  bounced
      floor       -30       4 lux            0.0%  0.0%  100.0%     0.0%

      """
  })
}

test "a narrow well fades from sunlit to dark brown, from near or far" with scenarios {
  text = """
    stone s #d9b382
    sun 200 55 80000
    block s -20..20 -20..20 -12..0
    carve -1..1 -1..1 -10..0
    """
  with_solved(text, options: "--rays 256", () => {
    for distance in [90, 100] {
      camera = "--cut south --from 0,-{distance},-6 --to 0,0,-6 --width 240 --height 180"
      file = drawn_by("view well light {camera}")
      levels = file.last_items(3 * 240 * 180)
      (top, bottom) = (levels[3 * (240 * 76 + 120)..][..3], levels[3 * (240 * 98 + 120)..][..3])
      expect top[0] > 230
      expect 120 > bottom[0] > bottom[1] > bottom[2] > 0
    }
  })
}
