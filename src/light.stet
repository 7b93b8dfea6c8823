// How light is counted: in whole units, in each of three colors, so that none is made by rounding.
import shading
import ./design { Color }

// An amount of light. One lux on the smallest patch is `units_per_lux` of it.
pub type Flux = Int where it >= 0

const units_per_lux = 10_000.0

pub fn to_flux(lux: F64, area: Int) -> Flux {
  claim if lux == 0.0 { result == 0 }

  (lux * units_per_lux * F64(area)).round().to_int() else panic("daylight is limited by max_lux")
}

pub fn to_lux(flux: Flux, area: Int) -> F64 {
  claim if flux == 0 and area > 0 { result == 0.0 }

  F64(flux) / units_per_lux / F64(area)
}

// `weight` is how much a channel adds to brightness. Sunlight is warm and skylight is cool, and
// with these weights each one's tints average to 1.
pub table Channel | weight: F64 | sun_tint: F64 | sky_tint: F64 {
  red             | 0.2126      | 1.08          | 0.72
  green           | 0.7152      | 0.99237136    | 1.02770973
  blue            | 0.0722      | 0.84          | 1.55
}

pub fn Channel.level_in(self, color: shading.Rgb) -> F32 {
  match self {
    :red => color.r
    :green => color.g
    :blue => color.b
  }
}

// The thousandths of its light that a surface gives back. Even the whitest stone keeps a tenth.
pub type Reflectance = Int where 0 <= it <= 900

pub fn reflectance(color: Color, channel: Channel) -> Reflectance {
  level = channel.level_in(to_linear(color))
  (level * 900.0).round().to_int() else panic("a color's levels are from 0 to 1")
}

pub fn to_linear(color: Color) -> shading.Rgb {
  shading.srgb((u32(color.red) << 16) | (u32(color.green) << 8) | u32(color.blue))
}

// The light of one channel that a patch receives, by how it came there.
pub data Received { sun: Flux = 0, sky: Flux = 0, bounced: Flux = 0 }

// What a patch receives, in the order of Channel's cases.
pub type PatchLight = [Received; 3]

// Weighs an amount in each channel as the eye does.
pub fn brightness(amount: fn(Channel) -> F64) -> F64 {
  var total = 0.0
  for channel in Channel.all { total += channel.weight * amount(channel) }
  total
}

test "tints don't change how bright the daylight is" {
  expect (brightness(channel => channel.sun_tint) - 1.0).abs() < 1e-8
  expect (brightness(channel => channel.sky_tint) - 1.0).abs() < 1e-8
}

test "a color's reflectance follows sRGB, up to nine tenths" {
  expect Channel.all.map(channel => reflectance(Color { red: 255, green: 128, blue: 0 }, channel))
    == [900, 194, 0]
}
