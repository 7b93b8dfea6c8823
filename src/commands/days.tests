// Solving a day, showing one of its hours, and its table.
import server/scenarios { read_file, read_file_bytes, run_command, write_file }
import ../day { Day }
import ../design { Lux }
import ../main {
  drawn_by, is_black, pixels, refusal, showing_an_hour, solve_well, view_well, with_scene,
  with_solved,
}
import ./scenes { bridged_tank, midwinter, short_day, well }

test "solve prints the sun, the sky and a summary for each hour of a day" with scenarios {
  with_scene(midwinter, () => {
    expect run_command("solve well light").stdout == """
      Hour 10: sun 153 3 18302, sky 4575
      Divided 200 faces into 200 patches.
      After 1 pass, 10.000% of the light is absorbed, 90.000% has escaped and 0.000% remains.
      Hour 11: sun 166 6 25865, sky 6466
      Divided 200 faces into 200 patches.
      After 1 pass, 10.000% of the light is absorbed, 90.000% has escaped and 0.000% remains.
      Hour 12: sun 180 7 27928, sky 6982
      Divided 200 faces into 200 patches.
      After 1 pass, 10.000% of the light is absorbed, 90.000% has escaped and 0.000% remains.
      Hour 13: sun 194 6 25865, sky 6466
      Divided 200 faces into 200 patches.
      After 1 pass, 10.000% of the light is absorbed, 90.000% has escaped and 0.000% remains.
      Hour 14: sun 207 3 18302, sky 4575
      Divided 200 faces into 200 patches.
      After 1 pass, 10.000% of the light is absorbed, 90.000% has escaped and 0.000% remains.

      """
  })
}

test "south of the tropics the sun goes by the north, and each hour has its own patches"
    with scenarios {
  with_scene(bridged_tank, () => {
    expect run_command("solve well light").stdout == """
      Hour 8: sun 54 9 35597, sky 0
      Divided 568 faces into 1,036 patches.
      After 1 pass, 100.000% of the light is absorbed, 0.000% has escaped and 0.000% remains.
      Hour 9: sun 43 18 50030, sky 0
      Divided 568 faces into 1,195 patches.
      After 1 pass, 100.000% of the light is absorbed, 0.000% has escaped and 0.000% remains.
      Hour 10: sun 31 26 59589, sky 0
      Divided 568 faces into 1,195 patches.
      After 1 pass, 100.000% of the light is absorbed, 0.000% has escaped and 0.000% remains.
      Hour 11: sun 16 31 64590, sky 0
      Divided 568 faces into 1,174 patches.
      After 1 pass, 100.000% of the light is absorbed, 0.000% has escaped and 0.000% remains.
      Hour 12: sun 0 32 65516, sky 0
      Divided 568 faces into 736 patches.
      After 1 pass, 100.000% of the light is absorbed, 0.000% has escaped and 0.000% remains.
      Hour 13: sun 344 31 64590, sky 0
      Divided 568 faces into 1,174 patches.
      After 1 pass, 100.000% of the light is absorbed, 0.000% has escaped and 0.000% remains.
      Hour 14: sun 329 26 59589, sky 0
      Divided 568 faces into 1,195 patches.
      After 1 pass, 100.000% of the light is absorbed, 0.000% has escaped and 0.000% remains.
      Hour 15: sun 317 18 50030, sky 0
      Divided 568 faces into 1,195 patches.
      After 1 pass, 100.000% of the light is absorbed, 0.000% has escaped and 0.000% remains.
      Hour 16: sun 306 9 35597, sky 0
      Divided 568 faces into 1,036 patches.
      After 1 pass, 100.000% of the light is absorbed, 0.000% has escaped and 0.000% remains.

      """
  })
}

test "any of a day's hours can be shown, and no other" with scenarios {
  with_solved(midwinter, options: "", () => {
    light = read_file_bytes("light")
    expect run_command("landings well light --hour 10").stdout == """
      landing  height     brightness  of open ground    sun    sky  bounced
      top           0      5,533 lux          100.0%  17.3%  82.7%     0.0%
      pool          0      5,533 lux          100.0%  17.3%  82.7%     0.0%
      bed          -3    under water
      vault        -3          0 lux
      air           2  no open floor

      """
    expect run_command("landings well light").stdout.contains("10,386 lux")
    expect drawn_by("section well light --cut south --hour 14 --exposure 15000")
      .contains(">5,533 lux<")
    expect drawn_by("section well light").contains(">10,386 lux<")
    expect drawn_by(view_well) == drawn_by("{view_well} --hour 12")
    for command in showing_an_hour {
      for hour in [0, 9, 15, 23] {
        expect run_command("{command} --hour {hour}")
          == refusal("the sun isn't up at hour {hour}: the day's hours are 10-14")
      }

      for hour in ["-1", "24", "9.5"] {
        expect run_command("{command} --hour {hour}").exit_code == 2
      }
    }

    expect read_file_bytes("light") == light
  })
}

test "a scene with no day has no hours" with scenarios {
  with_solved(well, () => {
    for command in showing_an_hour {
      expect run_command("{command} --hour 12") == refusal("--hour needs a scene with a day line")
    }
  })
}

const tank_and_vault = """
  stone sand #d9b382
  block sand 0..6 0..3 -3..0
  carve 1..3 1..2 -2..0
  carve 4..5 1..2 -2..-1
  water -1
  landing pool 1..3 1..2 -1
  landing vault 4..5 1..2 -2

  """

fn line_for(day: Day) -> Text {
  "day {day.latitude} {day.date.month.zero_pad(2)}-{day.date.day.zero_pad(2)} {day.lux}\n"
}

test "each hour is what its printed sun and sky give alone, and a vault is black all day" (
  day: Day,
  sky: Lux,
) with scenarios {
  with_scene("{tank_and_vault}{line_for(day)}sky {sky}", () => {
    printed = run_command(solve_well).stdout.split_text("Hour ").list()[1..]
    light = read_file_bytes("light") else panic("no day was saved")
    expect printed.size == day.hours().size
    lines = run_command("day well light").stdout
    [headings, pool, vault] =
      lines.lines().map(line => line.words().list()) else panic("there are two landings")
    expect vault.join(" ") == "vault {"0 ".repeat(printed.size + 1)}never"
    for at, part in printed {
      (hour, some(rest)) = part.cut(':') else panic("no hour was printed")
      (daylight, some(summary)) = rest.cut('\n') else panic("no summary was printed")
      write_file("alone", tank_and_vault + daylight.replace(",", "\n"))
      expect run_command("solve alone single --rays 64 --splits 1").stdout == summary
      expect read_file_bytes("single") is some(single) and light.contains(single)
      expect run_command("landings well light --hour {hour}")
        == run_command("landings alone single")
      expect drawn_by("{view_well} --hour {hour}")
        == drawn_by("view alone single --width 4 --height 3")
      alone = run_command("landings alone single").stdout
      expect headings[at + 1] == hour and alone.lines()[1].words().get(2) == pool[at + 1]
      expect is_black(pixels("--hour {hour} --from 4.5,1.5,-1.5 --to 4,1,-2"))
    }
  })
}

test "day prints each landing's hours, and leaves the light as it was" with scenarios {
  with_solved(midwinter, options: "", () => {
    light = read_file_bytes("light")
    expect run_command("day well light").stdout == """
      landing     10     11      12     13     14  lux-hours         sunlit
      top      5,533  9,170  10,386  9,170  5,533     39,791          10-14
      pool     5,533  9,170  10,386  9,170  5,533     39,791          10-14
      bed          -      -       -      -      -          -    under water
      vault        0      0       0      0      0          0          never
      air          -      -       -      -      -          -  no open floor

      """
    expect run_command("day well light -o ./light")
      == refusal("saving ./light would overwrite light")
    expect run_command("day well light -o well") == refusal("saving well would overwrite well")
    expect read_file("well") == midwinter
    write_file("later", midwinter.replace("12-21", "12-22"))
    expect run_command("day later light")
      == refusal("light is out of date, because the day has changed: solve the scene again")
    expect read_file_bytes("light") == light
  })
}

test "the sun crosses a pool and its step, and reaches under a bridge twice" with scenarios {
  with_solved(bridged_tank, options: "", () => {
    expect run_command("day well light -o out").stdout == """
      landing      8       9      10      11      12      13      14      15     16  lux-hours  sunlit
      rim      5,569  15,460  26,122  33,266  34,718  33,266  26,122  15,460  5,569    195,552    8-16
      step         0       0       0   7,206  13,876  13,313   5,981       0      0     40,375   11-14
      pool         0       0   5,981  13,313  13,876   7,206       0       0      0     40,375   10-13
      both         0       0   2,991  10,259  13,876  10,259   2,991       0      0     40,375   10-14
      arch         0       0     177       0       0       0     177       0      0        355   10,14

      """

    // The key has one black box and one frame of its own.
    svg = read_file("out") else panic("no chart was saved")
    expect svg.contains("35° S on June 5") and svg.count(">13,876<") == 3
    expect svg.count(`fill="#000000"`) == 21 + 1 and svg.count(`stroke="#f07c00"`) == 24 + 1
  })
}

test "day needs a scene with a day and some landings" with scenarios {
  (text, problem) = each((well, "has no day line"), (short_day, "names no landings"))
  with_solved(text, () => {
    expect run_command("day well light") == refusal("well {problem}")
  })
}
