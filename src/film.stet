// Turns the lux that leaves a surface into a color on the screen.
import shading { Rgb, black }
import ./design { Color }
import ./grid { Fill }
import ./light { Channel, to_linear }

pub const paper = shading.srgb(0xf4f0e8)

// A flat color that can't be mistaken for a shadow or a dark room.
const cut_stone = shading.srgb(0x4d5560)

pub fn cut_color(fill: Fill) -> Rgb {
  if fill is :water(color) { to_linear(color) } else { cut_stone }
}

// Chooses an exposure as an eye would, so that the typical lit surface comes out as a middle tone.
pub fn meter(glows: [Rgb]) -> F32 {
  levels = glows.map(luminance).filter(level => level > 0.0)
  if levels.is_empty() { return 1.0 }  // Black is black at any exposure.

  var total = 0.0
  for level in levels { total += level.ln() }
  F32((total / F64(levels.size)).exp() / 0.3)
}

// Stone under `exposure` lux looks about its own color. Brighter light fades smoothly toward white.
pub fn develop(glow: Rgb, exposure: F32) -> Rgb {
  claim if glow == black { result == black }

  glow.map(lux => if lux == 0.0 { 0.0 } else { 1.0 - shading.exp(-lux / exposure) })
}

pub fn to_color(developed: Rgb) -> Color {
  claim if developed == black { result == Color { red: 0, green: 0, blue: 0 } }

  encoded = developed.to_srgb()
  Color { red: to_byte(encoded.r), green: to_byte(encoded.g), blue: to_byte(encoded.b) }
}

pub fn hex(color: Color) -> Text { "#{color.red.hex(2)}{color.green.hex(2)}{color.blue.hex(2)}" }

fn to_byte(level: F32) -> u8 { u8((level * 255.0).round().to_int_clamped(0, 255)) }

fn luminance(glow: Rgb) -> F64 {
  Channel.red.weight * F64(glow.r)
    + Channel.green.weight * F64(glow.g)
    + Channel.blue.weight * F64(glow.b)
}
