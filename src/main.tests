// Runs the real main on a simulated machine. The tests that do so are in commands/, by topic.
import server/scenarios { CommandResult, read_file_bytes, run_command }
import ./commands/scenes { well }
import ./grid { Grid }

const rough = "--rays 64 --splits 1"
pub const solve_well = "solve well light {rough}"
pub const view_well = "view well light --width 4 --height 3"

pub const showing_an_hour: List<Text> = [
  "landings well light",
  "{view_well} -o out",
  "section well light -o out",
]

// Takes the steps on a machine whose file `well` holds this scene.
pub fn with_scene(text: Str, steps: fn()) {
  scenarios.run(main, autostart: false, files: [("well", text)], steps)
}

// The same, once that scene has been solved with these options and saved as `light`.
pub fn with_solved(text: Str, options: Str = rough, steps: fn()) {
  with_scene(text, () => {
    expect run_command("solve well light {options}").exit_code == 0
    steps()
  })
}

pub fn refusal(message: Str) -> CommandResult {
  CommandResult { exit_code: 1, stderr: "stepwell: {message}\n" }
}

// What a command that succeeds in silence saves as `out`.
pub fn drawn_by(command: Str) -> List<u8> {
  expect run_command("{command} -o out") == CommandResult {}
  read_file_bytes("out") else panic("no drawing was saved")
}

// The bytes of the pixels that a view of the well saves.
pub fn pixels(options: Str) -> List<u8> {
  file = drawn_by("{view_well} {options}")
  file.strip_prefix("P6\n4 3\n255\n") else panic("the picture has the wrong header")
}

pub fn is_black(levels: [u8]) -> Bool { levels == List.filled(4 * 3 * 3, u8(0)) }

test "from any side, a cut is refused just when it leaves no stone" {
  grid = Grid(scene.parse(well).design)
  (side, at) = (each(Direction.all), each(-4..=4))
  var has_stone = false
  if cut_away(grid.bounds, side, at) is some(left) {
    left.each_cell(cell => {
      if grid.material_at(cell) is :stone(_) { has_stone = true }
    })
  }

  if has_stone {
    expect cut(grid.bounds, side, at) == cut_away(grid.bounds, side, at)
  } else {
    expect cut(grid.bounds, side, at) fails Refusal { .. }
  }
}
