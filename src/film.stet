// Turns the lux that leaves a surface into a color on the screen.
import shading { Rgb, black }
import ./design { Color, Lux }
import ./grid { Material }
import ./light { brightness, to_linear }

pub const paper = shading.srgb(0xf4f0e8)

// A flat color that can't be mistaken for a shadow or a dark room.
const cut_stone = shading.srgb(0x4d5560)

pub fn cut_color(material: Material) -> Rgb {
  if material is :water(color) { to_linear(color) } else { cut_stone }
}

// What comes to the eye along one ray.
pub data Shine {
  daylight: Rgb = black,  // in lux
  fill: Rgb = black,      // as a share of the fill light
}

pub fn Shine.mix(self, other: Shine, amount: F32) -> Shine {
  Shine { daylight: @daylight.mix(other.daylight, amount), fill: @fill.mix(other.fill, amount) }
}

// The light that should look well lit in a picture. The user chooses it, or else a Meter does.
pub data WellLit { lux: F32 }

pub fn WellLit.new(lux: F64) -> WellLit { WellLit { lux: F32(lux) } }

// How the daylight and the fill are each scaled when a picture is developed.
pub type Exposure {
  well_lit: WellLit,
  fill: F32,  // as a multiple of `well_lit`
}

// `well_lit` is none if the meter found no daylight. The fill is then what looks well lit. Daylight
// keeps the exposure that it has with no fill, or adding fill would darken the sky.
pub fn Exposure.new(well_lit: WellLit?, fill: Lux) -> Exposure {
  found = well_lit else return Exposure { well_lit: WellLit(1.0), fill: 1.0 }
  Exposure { well_lit: found, fill: F32(fill) / found.lux }
}

// What a light meter has found: how many lit points, and the sum of their brightnesses' logarithms.
pub type Meter { pub readonly count: Size = 0, total: F64 = 0.0 }

pub fn Meter.new(glows: [Rgb]) -> Meter {
  var meter = Meter {}
  for glow in glows {
    level = brightness(channel => F64(channel.level_in(glow)))
    if level > 0.0 { meter.add(Meter { count: 1, total: level.ln() }) }
  }

  meter
}

pub fn Meter.add(edit self, other: Meter) {
  @count += other.count
  @total += other.total
}

// Chooses an exposure as an eye would, so that the typical lit surface comes out as a middle tone.
pub fn Meter.well_lit(self) -> WellLit? {
  if @count == 0 { none } else { WellLit((@total / F64(@count)).exp() / 0.3) }
}

// Stone that is well lit looks about its own color. Brighter light fades smoothly toward white.
pub fn develop(shine: Shine, exposure: Exposure) -> Rgb {
  claim if shine == Shine {} { result == black }

  daylight = shine.daylight.map(lux => if lux == 0.0 { 0.0 } else { lux / exposure.well_lit.lux })
  fill = shine.fill.map(share => if share == 0.0 { 0.0 } else { share * exposure.fill })
  (daylight + fill).map(level => if level == 0.0 { 0.0 } else { 1.0 - shading.exp(-level) })
}

pub fn to_color(developed: Rgb) -> Color {
  claim if developed == black { result == Color { red: 0, green: 0, blue: 0 } }

  encoded = developed.to_srgb()
  Color { red: to_byte(encoded.r), green: to_byte(encoded.g), blue: to_byte(encoded.b) }
}

pub fn hex(color: Color) -> Text { "#{color.red.hex(2)}{color.green.hex(2)}{color.blue.hex(2)}" }

fn to_byte(level: F32) -> u8 { u8((level * 255.0).round().to_int_clamped(0, 255)) }
