// The command line. The comments on its cases and fields are what --help prints.
import cli
import vectors { vec3 }
import ./day { Hour }
import ./design { Lux }
import ./picture { Pixels }
import ./ray { Vector }
import ./sight { Rays }
import ./space { Direction }
import ./splitting { Splits }

// Bounces daylight down a stepwell. Solve the light once, and look at it as often as you like.
pub type Command =
  | solve(SolveOptions)        // work out the light in SCENE, and save it as LIGHT
  | landings(LandingsOptions)  // print the brightness of each landing
  | view(ViewOptions)          // draw a view or a cutaway in perspective, as a PPM file
  | section(SectionOptions)    // draw a cutaway to scale and chart the landings, as an SVG file
  | day(DayOptions)            // print each landing's brightness at each hour of the scene's day

pub Command is cli.Cli

pub spec fn Command.scene(self) -> cli.File {
  match self {
    :solve(options) => options.scene
    :landings(options) => options.scene
    :view(options) => options.scene
    :section(options) => options.scene
    :day(options) => options.scene
  }
}

pub spec fn Command.light(self) -> cli.File {
  match self {
    :solve(options) => options.light
    :landings(options) => options.light
    :view(options) => options.light
    :section(options) => options.light
    :day(options) => options.light
  }
}

pub data SolveOptions {
  scene: cli.File,
  light: cli.File,
  rays: Rays = 1024,   // rays from each face; more give smoother light
  splits: Splits = 3,  // how often a face may be quartered; more give sharper shadows
}

pub SolveOptions is cli.Cli { scene as "SCENE", light as "LIGHT" }

pub data LandingsOptions {
  scene: cli.File,
  light: cli.File,
  hour: Hour?,  // which hour of the scene's day (default: 12)
}

pub LandingsOptions is cli.Cli { scene as "SCENE", light as "LIGHT", hour as "--hour H" }

pub data ViewOptions {
  scene: cli.File,
  light: cli.File,
  out: cli.File,          // where to save the picture
  eye: Point?,            // where the camera stands (default: far enough away to see everything)
  target: Point?,         // what it looks at (default: the middle)
  angle: Angle = 40,      // degrees across the picture's shorter side
  cut: Direction?,        // cut away this side of the structure
  at: Int?,               // where to cut (default: the middle)
  width: Pixels = 1200,   // in pixels
  height: Pixels = 900,   // in pixels
  exposure: WellLitLux?,  // the lux that should look well lit (default: measured from the view)
  fill: Lux = 0,          // draw all that isn't sealed as if this much more white light fell on it
  patches: Bool,          // outline the patches
  hour: Hour?,            // which hour of the scene's day (default: 12)
} where at is none or cut is not none, "--at needs --cut"

pub ViewOptions is cli.Cli {
  scene as "SCENE"
  light as "LIGHT"
  out as "-o --out FILE"
  eye as "--from X,Y,Z"
  target as "--to X,Y,Z"
  cut as "--cut"
  exposure as "--exposure LUX"
  fill as "--fill LUX"
  hour as "--hour H"
}

pub data SectionOptions {
  scene: cli.File,
  light: cli.File,
  out: cli.File,           // where to save the drawing
  cut: Direction = :west,  // cut away this side of the structure
  at: Int?,                // where to cut (default: the middle)
  exposure: WellLitLux?,   // the lux that should look well lit (default: measured from the drawing)
  fill: Lux = 0,           // draw all that isn't sealed as if this much more white light fell on it
  hour: Hour?,             // which hour of the scene's day (default: 12)
}

pub SectionOptions is cli.Cli {
  scene as "SCENE"
  light as "LIGHT"
  out as "-o --out FILE"
  cut as "--cut"
  exposure as "--exposure LUX"
  fill as "--fill LUX"
  hour as "--hour H"
}

pub data DayOptions {
  scene: cli.File,
  light: cli.File,
  out: cli.File?,  // also save a chart here, as an SVG file
}

pub DayOptions is cli.Cli { scene as "SCENE", light as "LIGHT", out as "-o --out FILE" }

pub type Angle = Int where 1 <= it <= 179
pub type WellLitLux = F64 where 0.001 <= it <= 1e9, "has to be from 0.001 to 1000000000"

pub data Point { position: Vector }

pub Point is Shown, FromText {
  misfit = "has to be three numbers, such as 4,-2.5,10"

  fn text(self) -> Text { "{@position.x},{@position.y},{@position.z}" }

  fn read(text: Str) -> Point? {
    [x, y, z] = text.split(',').list() else return none
    Point { position: vec3(try read_coordinate(x), try read_coordinate(y), try read_coordinate(z)) }
  }
}

// From much farther away than this, floats couldn't aim a ray at one patch.
fn read_coordinate(text: Str) -> F64? {
  number = try text.trim().to_float()
  if number.abs() <= 1e9 { number } else { none }
}
