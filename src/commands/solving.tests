// What `solve` and `landings` print, and the thinnest light that they should find.
import server/scenarios { CommandResult, read_file, read_file_bytes, run_command, write_file }
import ../main { refusal, solve_well, with_scene, with_solved }
import ./scenes { well, white_cube }

test "solve says what became of the light" with scenarios {
  with_scene(white_cube, () => {
    expect run_command("solve well light --rays 64").stdout == """
      Divided 6 faces into 6 patches.
      After 1 pass, 10.000% of the light is absorbed, 90.000% has escaped and 0.000% remains.

      """
    write_file("night", "stone white #ffffff\nsky 0\nblock white 0..2 0..1 0..1\n")
    expect run_command("solve night light").stdout
      == "Divided 10 faces into 10 patches.\nNo daylight reaches them.\n"
  })
}

test "solving twice saves the same bytes" with scenarios {
  with_solved(well, () => {
    first = read_file_bytes("light")
    expect run_command(solve_well).exit_code == 0
    expect first is not none and read_file_bytes("light") == first
  })
}

test "solve explains what it can't do, and saves nothing" with scenarios {
  with_scene(well, () => {
    write_file("typo", "\nblok")
    write_file("granite", "stone black #000000\n\nblock granite 0..1 0..1 0..1\n")
    write_file("empty", "")
    expect run_command("solve typo light") == refusal("typo:2: unknown keyword blok")
    expect run_command("solve granite light") == refusal("granite:3: no stone is named granite")
    expect run_command("solve empty light") == refusal("the scene has no blocks")
    expect run_command("solve well ./well") == refusal("saving ./well would overwrite well")
    expect run_command("solve lost light")
      == CommandResult { exit_code: 2, stderr: "stepwell: \"lost\": no such file or folder\n" }
    expect run_command("solve well light --rays 100").exit_code == 2
    expect read_file("light") is none and read_file("well") == well
  })
}

test "landings prints each one's brightness" with scenarios {
  with_solved(well, () => {
    // The rim gets 10,000 lux from the sky, and 80,000 times the sine of 60 degrees from the sun.
    expect run_command("landings well light").stdout == """
      landing  height   brightness  of open ground    sun    sky  bounced
      rim           1   79,282 lux          100.0%  87.4%  12.6%     0.0%
      floor        -1  under water

      """
    write_file("well", well.replace("landing", "// landing"))
    expect run_command("landings well light") == refusal("well names no landings")
    expect run_command("landings well well") == refusal("well isn't a saved solution")
  })
}

test "copied landings are numbered, and can be changed without solving again" with scenarios {
  court = """
    stone black #000000
    sun 180 45 10000
    sky 0
    block black -4..4 -4..4 -1..0
    around 4
      block black 2..3 2..3 0..1  // a post, whose shadow is the cell to its north
      landing beside 2..3 3..4 0
    end
    mirror x
      repeat 2 0 1 0
        landing strip 1..3 -2..-1 0
      end
    end

    """
  with_scene(court, () => {
    expect run_command("solve well light --splits 0").stdout == """
      Divided 176 faces into 176 patches.
      After 1 pass, 100.000% of the light is absorbed, 0.000% has escaped and 0.000% remains.

      """
    expect run_command("landings well light").stdout == """
      landing   height  brightness  of open ground     sun   sky  bounced
      beside 1       0       0 lux
      beside 2       0   7,071 lux          100.0%  100.0%  0.0%     0.0%
      beside 3       0   7,071 lux          100.0%  100.0%  0.0%     0.0%
      beside 4       0   7,071 lux          100.0%  100.0%  0.0%     0.0%
      strip 1        0   3,536 lux           50.0%  100.0%  0.0%     0.0%
      strip 2        0   7,071 lux          100.0%  100.0%  0.0%     0.0%
      strip 3        0   3,536 lux           50.0%  100.0%  0.0%     0.0%
      strip 4        0   7,071 lux          100.0%  100.0%  0.0%     0.0%

      """
    write_file("renamed", court.replace("landing", "// landing") + "landing court -4..4 -4..4 0")
    expect run_command("landings renamed light").stdout == """
      landing  height  brightness  of open ground     sun   sky  bounced
      court         0   6,600 lux           93.3%  100.0%  0.0%     0.0%

      """
    write_file("taller", court.replace("2..3 0..1", "2..3 0..2"))
    expect run_command("landings taller light") == refusal(
      "light is out of date, because the blocks or their colors have changed: solve the scene again"
    )
    expect run_command("section well light -o out --cut up --at -1")
      == refusal("that cut takes the whole structure away")
    expect run_command("landings well light --hour 12")
      == refusal("--hour needs a scene with a day line")
  })
}

const small_pit = """
  stone s #d9b382
  block s -2..3 -2..3 -5..0
  carve 0..1 0..1 -3..0
  landing floor 0..1 0..1 -3

  """

// The lux that one source gives to the scene's first landing, as `landings` prints it.
fn printed_lux(source: Str, options: Str = "") -> F64 {
  table_text = run_command("landings well light {options}").stdout.replace(",", "").replace("%", "")
  [_, _, lux, _, _, sun, sky, _] = table_text.lines()[1].words().list() else return 0.0
  share = if source == "sun" { sun } else { sky }
  (lux.to_float() else 0.0) * (share.to_float() else panic("a share is a number")) / 100.0
}

test "a sunbeam in the corner of a pit is found at 13 as it is at 11" with scenarios {
  with_solved(small_pit + "day 17 03-22 80000", options: "", () => {
    expect run_command("day well light").stdout.ends_with(" 11-13\n")
    for hour in [11, 13] {
      expect printed_lux("sun", "--hour {hour}").is_near(638.0, 6.0)
    }
  })
}

test "a thin sunbeam is found along either side of a pit" with scenarios {
  with_solved(small_pit + "sun {each(333, 27)} 70 80000", options: "", () => {
    expect printed_lux("sun").is_near(1027.0, 10.0)
  })
}

test "a sunbeam is found on a face that isn't split, however dim it is" with scenarios {
  with_scene(small_pit.replace("#d9b382", "#000000") + "day 17 03-22 23\nsky 0", () => {
    expect run_command("solve well light --splits 0").stdout.count("162 faces into 162 patches")
      == 11
    expect run_command("day well light").stdout == """
      landing  7  8  9  10  11  12  13  14  15  16  17  lux-hours  sunlit
      floor    0  0  0   0  <1   2  <1   0   0   0   0          2   11-13

      """
  })
}

test "the floor of a deep shaft gets its skylight" with scenarios {
  (color, depth, lux) = each(("#d9b382", 20, 15.9), ("#000000", 15, 28.1))
  text = """
    stone s {color}
    sun 200 55 80000
    sky 20000
    block s -2..5 -2..5 {-depth - 1}..0
    carve 0..1 0..1 {-depth}..0
    landing floor 0..1 0..1 {-depth}
    """
  with_solved(text, options: "", () => { expect printed_lux("sky").is_near(lux, lux / 10.0) })
}

test "a floor that sees 0.0353% of the sky gets that much, unsplit" with scenarios {
  text = """
    stone black #000000
    sky 11300
    block black -1..2 -1..2 -31..0
    carve 0..1 0..1 -30..0
    landing floor 0..1 0..1 -30
    """
  with_scene(text, () => {
    expect run_command("solve well light --splits 0").stdout == """
      Divided 510 faces into 510 patches.
      After 1 pass, 100.000% of the light is absorbed, 0.000% has escaped and 0.000% remains.

      """
    expect run_command("landings well light").stdout == """
      landing  height  brightness  of open ground   sun     sky  bounced
      floor       -30       4 lux            0.0%  0.0%  100.0%     0.0%

      """
  })
}
