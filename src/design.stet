// Everything that the light depends on. Cameras and landings are deliberately not part of it.
import ./space { Region }

// An sRGB color, as in #d9b382.
pub data Color { red: u8, green: u8, blue: u8 }

// A block with no stone carves its region out of the blocks before it.
pub data Block { region: Region, stone: Color? }

pub data Water { level: Int, color: Color }

// The limit is well above real daylight, and lets light be counted in whole numbers.
pub const max_lux = 200_000

pub type Lux = Int where 0 <= it <= max_lux
pub type Bearing = Int where 0 <= it <= 360
pub type Elevation = Int where 0 <= it <= 90

pub data Sun {
  bearing: Bearing,      // degrees clockwise from north
  elevation: Elevation,  // degrees above the horizon
  lux: Lux,              // on a surface that faces it
}

pub data Design {
  blocks: List<Block> = [],
  water: Water? = none,
  sun: Sun? = none,
  sky: Lux = 10_000,  // on open, level ground
}
