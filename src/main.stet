// The commands, and the reading and saving of every file but a whole day's light.
import cli
import io
import system
import ./camera { Camera, center_of, cut_away, overlook }
import ./day { Day, Hour, noon }
import ./day_chart
import ./day_file
import ./design { Design }
import ./film { WellLit }
import ./glow { Glow }
import ./grid { GridError }
import ./landings { measure }
import ./light_file { Unusable }
import ./options { Command, DayOptions, LandingsOptions, SectionOptions, SolveOptions, ViewOptions }
import ./overwrite { FileKind, require_different, require_replaceable }
import ./picture { Shot }
import ./refusal { Refusal }
import ./report
import ./scene { Scene }
import ./section
import ./sight { TooManyLinks }
import ./solve { Quality, Solution, max_links, solve }
import ./space { Direction, Region }
import ./timetable { Timetable }

fn main() -> u8 {
  command = cli.read<Command>("stepwell") catch e { return cli.report(e) }
  run(command) catch e {
    return match e {
      Refusal(refusal) => refuse(refusal.message)
      GridError(problem) => refuse(problem.message)
      TooManyLinks(_) => refuse("over {max_links.with_commas()} rays meet stone: use fewer --rays")
      io.Error(problem) => io.report(2, "stepwell: {problem}")
    }
  }

  0
}

fn refuse(message: Str) -> u8 { io.report(1, "stepwell: {system.unquoted_line(message)}") }

fn run(command: Command) {
  // Moving the camera, choosing an hour or asking for the day's table never changes the saved
  // lighting: only the solve command solves or saves it, and the others write nothing but a
  // drawing.
  claim if command is not :solve(_) { run_solve never called }
  claim never uses solve except [run_solve]
  claim never uses files except [files.read, run_solve, save_drawing]

  // A drawing is never saved over the lighting that the command names.
  claim before save_drawing(_, _, kept, _) { identical(kept, command.light()) }

  // Nothing is saved until its file has been found fit to be replaced by that kind of thing.
  claim before io.save(path, _, _) { was_checked(path, :solution) }
  claim before day_file.save(path, _, _, _) { was_checked(path, :solution) }
  claim before io.save_or_print(out, _) { out is some(path) and was_checked(path, :picture) }

  // The scene is what the command's scene file holds now.
  claim before scene.parse(text) {
    any io.read_text(path, _) returned contents {
      identical(path, command.scene().path()) and text == contents
    }
  }

  // What is saved as lighting is the solution of that scene, or of each hour of its day, just as it
  // was solved with the command's options.
  claim before solve(design, quality) {
    command is :solve(options)
      and quality == Quality { rays: options.rays, splits: options.splits }
      and last scene.parse returned described
      and is_current(design, described)
  }

  claim before io.save(path, contents, _) {
    identical(path, command.light().path())
      and last solve returned solved
      and contents == light_file.encode(solved.0)
  }

  claim before day_file.save(path, design, day, _) {
    identical(path, command.light().path())
      and last scene.parse returned described
      and design == described.design
      and day == described.day
  }

  claim before day_file.add_piece(piece, _) {
    // The first piece is the day's heading.
    if day_file.add_piece called {
      last solve returned solved and piece == light_file.encode(solved.0)
    }
  }

  // The sun and the sky that are reported for an hour are those that it was solved with.
  claim before report.daylight(hour, design) {
    last solve returned solved
      and design == solved.0.design
      and last Day.design_at(_, _, at) returned some(lit)
      and (at, lit) == (hour, design)
  }

  // Any light that is drawn or measured has come from the command's light file, and has been
  // checked against that scene.
  claim before light_file.decode(file, design) {
    last scene.parse returned described
      and is_current(design, described)
      and if described.day is some(day) {
        is_from_day_file(file, described.design, day)
      } else {
        any io.read(path, _) returned contents {
          identical(path, command.light().path()) and file == contents
        }
      }
  }

  claim before day_file.each_hour(path, _, _, _) { identical(path, command.light().path()) }

  claim before Glow.new(shown, _) {
    last light_file.decode returned loaded and identical(shown, loaded)
  }

  claim before measure(shown, _) {
    last light_file.decode returned loaded and identical(shown, loaded)
  }

  match command {
    :solve(options) => run_solve(options)
    :landings(options) => run_landings(options)
    :view(options) => run_view(options)
    :section(options) => run_section(options)
    :day(options) => run_day(options)
  }
}

spec fn was_checked(path: Path, saved: FileKind) -> Bool {
  last require_replaceable(file, kind) returned _ and identical(file.path(), path) and kind == saved
}

// The design is the scene's own, or if the scene has a day, that of one of its hours.
spec fn is_current(design: Design, described: Scene) -> Bool {
  if described.day is none {
    design == described.design
  } else {
    any Day.design_at(day, overhead, _) returned some(lit) {
      day == described.day and overhead == described.design and design == lit
    }
  }
}

// The bytes are a piece of a day's file, whose heading has this design and this day.
spec fn is_from_day_file(file: [u8], design: Design, day: Day) -> Bool {
  day_file.check_heading(_, design, day) returned _
    and any day_file.Reader.read_piece(_) returned piece { piece == file }
}

fn run_solve(options: SolveOptions) {
  claim never uses files except [files.read, io.save, day_file.save]
  claim if succeeds { io.save returned _ or day_file.save returned _ }

  described = read_scene(options.scene)
  require_different(options.scene, options.light)
  require_replaceable(options.light, :solution)
  quality = Quality { rays: options.rays, splits: options.splits }
  if described.day is some(day) {
    return solve_day(options.light, described.design, day, quality)
  }

  var summary = ""
  file = solve_for(options.light, described.design, quality, solved => { summary = solved })
  io.save(options.light.path(), file)
  io.write_stdout(summary)
}

// A day can take minutes, so each hour is reported as it's solved. If the output is lost, as it is
// after `| head`, the day is still saved.
fn solve_day(light: cli.File, design: Design, day: Day, quality: Quality) {
  var lost_output: io.Error? = none

  // The file is put in place as soon as the last hour returns, so `light` has to be checked inside
  // that hour. Checking it in the others too stops a day that could never be saved.
  day_file.save(light.path(), design, day, (hour, lit) => {
    solve_for(light, lit, quality, summary => {
      io.write_stdout(report.daylight(hour, lit) + summary) catch e { lost_output = e }
    })
  })

  if lost_output is some(problem) { fail problem }
}

// Solves a design, passes on its summary, and returns the bytes to save in `light`. Solving takes
// long enough for something else to have been saved there, so it ends by checking that file again.
fn solve_for(light: cli.File, design: Design, quality: Quality, on_summary: fn(Text)) -> List<u8> {
  (solution, accounts) = solve(design, quality)
  on_summary(report.summary(solution, accounts.map(account => account.ledger)))
  file = light_file.encode(solution)
  require_replaceable(light, :solution)
  file
}

fn run_landings(options: LandingsOptions) {
  described = read_scene(options.scene)
  solution = load(options.light, described, options.hour)
  require_landings(options.scene, described)
  io.write_stdout(report.landings_table(solution, described.landings))
}

fn run_view(options: ViewOptions) {
  solution = load(options.light, read_scene(options.scene), options.hour)
  bounds = solution.grid.bounds
  shown = if options.cut is some(side) { cut(bounds, side, options.at) } else { bounds }
  angle = F64(options.angle)
  eye = options.eye?.position else overlook(shown, options.cut else :up, angle)
  aimed = Camera.aimed(eye, options.target?.position else center_of(shown), angle)
    else fail Refusal("the camera stands on the point that it should look at")
  camera =
    aimed.in_open_air(solution.grid, shown) else fail Refusal("the camera is inside stone or water")

  shot = Shot {
    camera,
    shown,
    width: options.width,
    height: options.height,
    well_lit: options.exposure.map(lux => WellLit(lux)),
    fill: options.fill,
    outlines_patches: options.patches,
  }

  save_drawing(options.out, options.scene, options.light, () => picture.draw(solution, shot))
}

fn run_section(options: SectionOptions) {
  described = read_scene(options.scene)
  solution = load(options.light, described, options.hour)
  shown = cut(solution.grid.bounds, options.cut, options.at)
  well_lit = options.exposure.map(lux => WellLit(lux))
  save_drawing(options.out, options.scene, options.light, () => {
    section.draw(solution, described.landings, shown, options.cut, well_lit, options.fill)
      .into_bytes()
  })
}

fn run_day(options: DayOptions) {
  described = read_scene(options.scene)
  day = described.day else fail Refusal("{options.scene.text()} has no day line")
  require_landings(options.scene, described)

  var timetable = Timetable(described.landings)
  day_file.each_hour(options.light.path(), described.design, day, (hour, lit, file) => {
    timetable.add(hour, light_file.decode(file, lit))
  }) catch Unusable(reason) {
    fail unusable(options.light, reason)
  }

  if options.out is some(out) {
    save_drawing(
      out,
      options.scene,
      options.light,
      () => day_chart.draw(day, timetable).into_bytes(),
    )
  }

  io.write_stdout(report.day_table(timetable))
}

fn require_landings(file: cli.File, described: Scene) {
  if described.landings.is_empty() { fail Refusal("{file.text()} names no landings") }
}

fn cut(bounds: Region, side: Direction, at: Int?) -> Region {
  plane = at else bounds.low.plus(bounds.high).on(side.axis).floor_div(2)

  // The bounds have a cell of air all around the structure.
  if cut_away(bounds.grown(-1), side, plane) is none {
    fail Refusal("that cut takes the whole structure away")
  }

  cut_away(bounds, side, plane) else panic("some of the structure is left")
}

fn save_drawing(out: cli.File, scene_file: cli.File, light: cli.File, draw: fn() -> List<u8>) {
  // A drawing is never saved over the lighting that it shows.
  claim before io.save_or_print(target, _) {
    any io.is_same_file(kept, checked) returned false {
      identical(kept, light.path()) and identical(some(checked), target)
    }
  }

  claim never uses files except [files.read, io.save_or_print]

  require_different(scene_file, out)
  require_different(light, out)
  require_replaceable(out, :picture)
  drawing = draw()

  // Drawing can take long enough for something else to have been saved there.
  require_replaceable(out, :picture)
  io.save_or_print(out.path(), add => add(drawing))
}

fn load(file: cli.File, described: Scene, hour: Hour?) -> Solution {
  read_light(file.path(), described, hour) catch Unusable(reason) { fail unusable(file, reason) }
}

fn unusable(file: cli.File, reason: Unusable) -> Refusal {
  Refusal("{file.text()} {reason.message}")
}

fn read_light(path: Path, described: Scene, chosen: Hour?) -> Solution {
  // Of a day, it's the chosen hour's light, or else noon's.
  claim if succeeds and described.day is some(day) {
    result.design == day.design_at(described.design, chosen else 12)
  }

  day = described.day else {
    if chosen is not none { fail Refusal("--hour needs a scene with a day line") }
    return light_file.decode(io.read(path), described.design)
  }

  hour = chosen else noon
  lit = day.design_at(described.design, hour) else fail Refusal(
    "the sun isn't up at hour {hour}: the day's hours are {report.runs_of(day.hours())}"
  )
  light_file.decode(day_file.read_hour(path, described.design, day, hour), lit)
}

fn read_scene(file: cli.File) -> Scene {
  text = io.read_text(file.path())
  scene.parse(text) catch e { fail Refusal("{file.text()}:{e.line_number}: {e.message}") }
}
