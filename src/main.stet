// The command line, and all of the reading and saving of files.
import cli
import io
import system
import ./daylight { Splits }
import ./grid { GridError }
import ./light_file { Unusable }
import ./report
import ./scene { Scene }
import ./sight { Rays, TooManyLinks }
import ./solve { Quality, Solution, solve }

// Bounces daylight down a stepwell. Solve the light once, and then look at it as often as you like.
type Command =
  | solve(SolveOptions)        // work out the light in SCENE, and save it as LIGHT
  | landings(LandingsOptions)  // print the brightness of each landing

Command is cli.Cli

data SolveOptions {
  scene: cli.File,
  light: cli.File,
  rays: Rays = 1024,   // rays from each face; more give smoother light
  splits: Splits = 3,  // how often a face may be quartered; more give sharper shadows
}

SolveOptions is cli.Cli { scene as "SCENE", light as "LIGHT" }

data LandingsOptions { scene: cli.File, light: cli.File }

LandingsOptions is cli.Cli { scene as "SCENE", light as "LIGHT" }

// Something that the user can put right.
data Refusal { message: Text }

fn Refusal.new(message: Str) -> Refusal { Refusal { message } }

fn main() -> u8 {
  command = cli.read<Command>("stepwell") catch e { return cli.report(e) }
  run(command) catch e {
    return match e {
      Refusal(refusal) => refuse(refusal.message)
      GridError(problem) => refuse(problem.message)
      TooManyLinks(_) => refuse("these rays wouldn't fit in memory: use fewer --rays or --splits")
      io.Error(problem) => io.report(2, "stepwell: {problem}")
    }
  }

  0
}

fn refuse(message: Str) -> u8 { io.report(1, "stepwell: {system.unquoted_line(message)}") }

fn run(command: Command) {
  match command {
    :solve(options) => run_solve(options)
    :landings(options) => run_landings(options)
  }
}

fn run_solve(options: SolveOptions) {
  design = read_scene(options.scene).design
  protect(options.scene, options.light)
  (solution, ledgers) = solve(design, Quality { rays: options.rays, splits: options.splits })
  io.save(options.light.path(), light_file.encode(solution))
  io.write_stdout(report.summary(solution, ledgers))
}

fn run_landings(options: LandingsOptions) {
  described = read_scene(options.scene)
  solution = load(options.light, described)
  if described.landings.is_empty() { fail Refusal("{options.scene.text()} names no landings") }
  io.write_stdout(report.landings_table(solution, described.landings))
}

fn load(file: cli.File, described: Scene) -> Solution {
  light_file.decode(io.read(file.path()), described.design) catch Unusable(reason) {
    fail Refusal("{file.text()} {reason.message}")
  }
}

fn read_scene(file: cli.File) -> Scene {
  text = io.read_text(file.path())
  scene.parse(text) catch e { fail Refusal("{file.text()}:{e.line_number}: {e.message}") }
}

fn protect(input: cli.File, output: cli.File) {
  if io.is_same_file(input.path(), output.path()) {
    fail Refusal("saving {output.text()} would overwrite {input.text()}")
  }
}
