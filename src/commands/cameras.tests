// Where a camera may stand, and where a cut may go.
import random
import vectors { vec3 }
import server/scenarios { read_file_bytes, run_command }
import ../camera { cut_away }
import ../grid { Grid }
import ../main { drawn_by, is_black, pixels, refusal, view_well, with_solved }
import ../options { Point }
import ../ray { Vector, to_vector }
import ../samples { Cave, cube_with, differ_by_rounding }
import ../scene
import ../space { Cell, Direction }
import ./scenes { cistern, well }

test "moving the camera changes the picture, and never the saved light" with scenarios {
  with_solved(well, () => {
    light = read_file_bytes("light")
    var pictures = Set<List<u8>>()
    for camera in [
      "",
      "--from -4,-3.5,6 --to 0,0,0",
      "--cut west",
      "--cut up --at 0 --exposure 9",
    ] {
      pictures.add(drawn_by("{view_well} {camera}"))
      expect read_file_bytes("light") == light
    }

    expect pictures.size == 4
    expect run_command("{view_well} -o ./light") == refusal("saving ./light would overwrite light")
    expect run_command("section well light -o light")
      == refusal("saving light would overwrite light")
    expect run_command("{view_well} -o well") == refusal("saving well would overwrite well")
    expect read_file_bytes("light") == light
  })
}

test "view refuses a camera that can't see" with scenarios {
  with_solved(well, () => {
    view = "{view_well} -o out"
    expect run_command("{view} --from 1.5,1.5,0") == refusal("the camera is inside stone or water")
    expect run_command("{view} --from 9,9,9 --to 9,9,9")
      == refusal("the camera stands on the point that it should look at")
    expect run_command("{view} --cut up --at -9")
      == refusal("that cut takes the whole structure away")
    for options in ["--from 1,2", "--from nan,0,0", "--to 1e300,0,0", "--at 3", "--exposure 0"] {
      expect run_command("{view} {options}").exit_code == 2
    }

    expect read_file_bytes("out") is none
  })
}

test "a cut at the very bottom leaves nothing to draw" with scenarios {
  with_solved(well, () => {
    expect run_command("section well light -o out --cut up --at -2")
      == refusal("that cut takes the whole structure away")
  })
}

test "a camera may back up against any wall of a room" with scenarios {
  eye = each("1,3.5,3.5", "5,3.5,3.5", "3.5,1,3.5", "3.5,5,3.5", "3.5,3.5,1", "3.5,3.5,5")
  room = "stone white #ffffff\nblock white 0..6 0..6 0..6\ncarve 1..5 1..5 1..5"
  with_solved(room, () => { expect is_black(pixels("--from {eye} --to 3,3,3")) })
}

test "a camera may stand in a corner or on an outer wall, but not a drowned one" with scenarios {
  with_solved(cistern, () => {
    expect is_black(pixels("--from 7,2,4 --to 5,1,1"))
    expect not is_black(pixels("--from 0,1.5,3.5 --to -5,1.5,3.5"))
    expect run_command("{view_well} -o out --from 3,1.5,1.5 --to 1,1.5,1.5")
      == refusal("the camera is inside stone or water")
  })
}

type Level = Int where 0 <= it <= 4

test "a camera sees what it would from some air that it touches, and is refused if there's none" (
  cave: Cave,
  level: Level,
  cut_side: Direction?,
  seed: u32,
) with scenarios {
  text = "stone white #ffffff\n{cube_with(cave.holes())}water {level}"
  grid = Grid(scene.parse(text).design)
  (shown, cutaway) = if cut_side is some(side) {
    (cut_away(grid.bounds, side, 2) else panic("half is left"), "--cut {side.name} --at 2")
  } else {
    (grid.bounds, "")
  }

  with_solved(text, () => {
    var rng = random.new(seed)
    for facing in Direction.all {
      // By half cells, most places are on a face, an edge or a corner. The heading is askew, since
      // a ray along an edge could pass either side of it.
      eye = to_vector(Cell(rng.below(9), rng.below(9), rng.below(9))).scale(0.5)
      heading = to_vector(facing.normal) + vec3(0.13, 0.29, 0.07)
      in_air =
        a_hair_from(eye).filter(near => grid.is_open(cell_at(near)) or not shown.has(cell_at(near)))
      if in_air.is_empty() {
        expect run_command("{view_well} -o out {cutaway} {aim(eye, heading)}")
          == refusal("the camera is inside stone or water")
      } else {
        seen = pixels("{cutaway} {aim(eye, heading)}")
        expect in_air.any(
          near => differ_by_rounding(seen, pixels("{cutaway} {aim(near, heading)}"))
        )
      }
    }
  })
}

fn a_hair_from(point: Vector) -> List<Vector> {
  List.filled_by(
    8,
    at => point + to_vector(Cell(at % 2, at / 2 % 2, at / 4)).map(bit => (bit - 0.5) * 1e-7),
  )
}

fn cell_at(point: Vector) -> Cell {
  corner = point.map(place => place.floor())
  Cell(corner.x.to_int_clamped(), corner.y.to_int_clamped(), corner.z.to_int_clamped())
}

fn aim(eye: Vector, heading: Vector) -> Text {
  "--from {Point { position: eye }} --to {Point { position: eye + heading }} --angle 120 --exposure 5000"
}
