// Where the water goes, and the chambers that it leaves dry.
import server/scenarios { CommandResult, read_file, run_command }
import ../main { is_black, pixels, with_scene, with_solved }
import ./scenes { cistern, monsoon }

test "a vault with no door stays dry and black beside a pool" with scenarios {
  with_solved(monsoon, () => {
    expect is_black(pixels("--cut south --from 4,-1,-6.5 --to 4,2,-6.5"))
    expect pixels("--cut south --from -4,-1,-6.5 --to -4,2,-6.5")[..3] == [0x2f, 0x6b, 0x5e]
    expect run_command("landings well light").stdout.ends_with("vault        -8       0 lux\n")

    // It's marked in the drawing, as well as in the chart.
    expect run_command("section well light -o out --cut south") == CommandResult {}
    expect read_file("out") is some(svg)
      and svg.contains(`<path fill="#000000" d="M176 96h64v1H176`)
      and svg.count("<circle") == 2
  })
}

test "water fills a cellar off a pool, but not a nook that meets it along an edge" with scenarios {
  text = """
    stone white #ffffff
    water 0 #ffffff
    block white 0..9 0..4 -4..0
    carve 1..2 1..2 -3..0   // a pool, full to the brim
    carve 2..4 1..2 -3..-2  // a cellar that opens into it
    carve 4..5 2..3 -3..-2  // a nook that meets the cellar only along an edge
    carve 6..8 1..3 -3..-1  // a vault with no door
    landing top 0..9 0..4 0
    landing pool 1..2 1..2 -3
    landing cellar 2..4 1..2 -3
    landing nook 4..5 2..3 -3
    landing vault 5..9 0..4 -3
    landing all 0..9 0..4 -3
    """
  with_scene(text, () => {
    expect run_command("solve well light").stdout == """
      Divided 206 faces into 206 patches.
      After 1 pass, 10.000% of the light is absorbed, 90.000% has escaped and 0.000% remains.

      """
    expect run_command("landings well light").stdout == """
      landing  height   brightness  of open ground   sun     sky  bounced
      top           0   10,000 lux          100.0%  0.0%  100.0%     0.0%
      pool         -3  under water
      cellar       -3  under water
      nook         -3        0 lux
      vault        -3        0 lux
      all          -3  under water

      """
  })
}

test "water rises behind a drowned door, but not in a vault at the same height" with scenarios {
  with_scene(cistern, () => {
    expect run_command("solve well light").stdout == """
      Divided 242 faces into 242 patches.
      After 1 pass, 10.000% of the light is absorbed, 90.000% has escaped and 0.000% remains.

      """
    expect run_command("landings well light").stdout == """
      landing  height   brightness  of open ground   sun     sky  bounced
      roof          5   10,000 lux          100.0%  0.0%  100.0%     0.0%
      cistern       1  under water
      ledge         3        0 lux
      vault         1        0 lux

      """
    expect is_black(pixels("--from 5.5,1.5,1.5 --to 7,1.5,1.5"))
  })
}
