// How a picture is exposed, and what the fill light does to it.
import crc
import server/scenarios { read_file_bytes, run_command }
import ../main { drawn_by, is_black, pixels, view_well, with_solved }
import ./scenes { monsoon, well, white_cube }

// These change whenever the solver's answers do. Look at the new pictures before you pin them.
test "two views and a section with no fill match their pinned checksums" with scenarios {
  wide = "view well light --width 40 --height 30 --angle 120"
  (command, checksum) = each(
    ("{wide} --from -6,-2,-3 --to -1,3,-2", 0xb046e900),
    ("{wide} --from 8,0,-11 --to 8,0,0", 0x8ffd9fa5),
    ("section well light --cut south", 0x8d4b35e7),
  )
  with_solved(monsoon, () => { expect Int(crc.crc32(0, drawn_by(command))) == checksum })
}

test "two sections show which has more light only if they're given one exposure" with scenarios {
  (sky, options, color) = each(
    (1000, "", "#7a8da4"),
    (4000, "", "#7a8da4"),
    (1000, "--exposure 4000", "#6c7d94"),
    (4000, "--exposure 4000", "#b8cce1"),
  )
  with_solved("{white_cube}sky {sky}", () => {
    expect drawn_by("section well light --cut up --at 2 {options}").contains(color)
    expect run_command("section well light -o out --exposure 0").exit_code == 2
  })
}

test "a narrow well fades from sunlit to dark brown, from near or far" with scenarios {
  text = """
    stone s #d9b382
    sun 200 55 80000
    block s -20..20 -20..20 -12..0
    carve -1..1 -1..1 -10..0
    """
  with_solved(text, options: "--rays 256", () => {
    for distance in [90, 100] {
      camera = "--cut south --from 0,-{distance},-6 --to 0,0,-6 --width 240 --height 180"
      file = drawn_by("view well light {camera}")
      levels = file.last_items(3 * 240 * 180)
      (top, bottom) = (levels[3 * (240 * 76 + 120)..][..3], levels[3 * (240 * 98 + 120)..][..3])
      expect top[0] > 230
      expect 120 > bottom[0] > bottom[1] > bottom[2] > 0
    }
  })
}

// The sun never reaches its north wall.
const winter_slab = """
  stone white #ffffff
  day 60 12-21 80000
  sky 0
  block white 0..9 0..4 -4..0
  landing top 0..9 0..4 0

  """

const facing_north_wall = "--from 4.5,5,-2 --to 4.5,4,-2"

test "a view's fill adds white light to a wall and a floor, and leaves the saved light"
    with scenarios {
  (options, color) = each(
    ("{facing_north_wall} --hour 10 --exposure 10000 --fill 2000", [u8(113), 113, 113]),
    ("--from 4.5,2,1 --to 4.5,2,0 --exposure 10000 --fill 2000", [u8(170), 166, 161]),
    ("{facing_north_wall} --fill 500", [u8(202), 202, 202]),
    ("{facing_north_wall} --fill 0", [u8(0), 0, 0]),
  )
  with_solved(winter_slab, options: "", () => {
    light = read_file_bytes("light")
    expect pixels(options).chunks(3).all(pixel => pixel == color)
    expect read_file_bytes("light") == light
  })
}

// All that follows a section's dots and its caption.
fn chart_of(svg: [u8]) -> List<u8> {
  (_, some(chart)) = svg.cut_bytes("\n<g transform=\"translate(864 0)\">") else panic("no chart")
  chart
}

test "a section names its fill, which changes no figure, no bar and no saved light" with scenarios {
  with_solved(winter_slab, options: "", () => {
    light = read_file_bytes("light")
    from_north = "section well light --cut north --at 5 --hour 14"
    filled = drawn_by("{from_north} --exposure 10000 --fill 2000")
    expect filled.contains(`<path fill="#717171"`) and filled.contains(">fill light 2,000 lux<")
    expect chart_of(filled).contains(">958 lux<")
    expect chart_of(filled) == chart_of(drawn_by(from_north))
    expect drawn_by("{from_north} --fill 7") == drawn_by("{from_north} --fill 7 --exposure 7")
    expect read_file_bytes("light") == light
    expect run_command("day well light").stdout == """
      landing   10     11     12     13   14  lux-hours  sunlit
      top      958  2,704  3,404  2,704  958     10,727   10-14

      """
  })
}

test "a vault stays black under the fill, even when it's cut open" with scenarios {
  with_solved(monsoon, () => {
    expect is_black(pixels("--cut south --from 4,-1,-6.5 --to 4,2,-6.5 --fill 200000"))
    expect drawn_by("section well light --cut south --fill 200000")
      .contains(`<path fill="#000000" d="M176 96h64v1H176`)
  })
}

test "only a picture takes a fill, from 0 to 200,000, and 0 is the same as none" with scenarios {
  with_solved(well, () => {
    var wrong = ["solve", "landings", "day"].map(command => "{command} well light --fill 2000")
    for command in [view_well, "section well light"] {
      expect drawn_by("{command} --fill 0") == drawn_by(command)
      for lux in ["200001", "-1", "2.5", "1e3", "2,000", "bright", ""] {
        wrong.push("{command} -o out --fill {lux}")
      }
    }

    for command in wrong {
      outcome = run_command(command)
      expect outcome.exit_code == 2 and outcome.stdout == "" and outcome.stderr.contains("--fill")
    }
  })
}
