// Where the sun stands at each hour of a day, and how bright it and the sky are then.
import ./design { Design, Elevation, Lux, Sun }

// Any nearer a pole, the sun wouldn't rise on some days.
pub const max_latitude = 66

pub type Latitude = Int where -max_latitude <= it <= max_latitude  // degrees north
pub type Hour = Int where 0 <= it <= 23                            // in solar time

pub const noon: Hour = 12

const month_lengths: [Int; 12] = [31, 28, 31, 30, 31, 30, 31, 31, 30, 31, 30, 31]

pub data Date { month: Int, day: Int } where is_date(month, day)

fn is_date(month: Int, day: Int) -> Bool {
  1 <= month <= 12 and 1 <= day <= month_lengths[month - 1]
}

// Reads MM-DD.
pub fn Date.parse(word: Str) -> Date? {
  (first, some(second)) = word.cut('-') else return none
  if first.size != 2 or second.size != 2 { return none }
  (month, day) = (Int(try first.parse_digits(10)), Int(try second.parse_digits(10)))
  if is_date(month, day) { Date { month, day } } else { none }
}

// The first of January is 1.
fn Date.day_of_year(self) -> Int { month_lengths[..@month - 1].sum() + @day }

// `lux` is what the sun would give from overhead.
pub data Day { latitude: Latitude, date: Date, lux: Lux }

// The hours when the sun is up, in order.
pub fn Day.hours(self) -> List<Hour> {
  var hours = List<Hour>()
  for hour in 0..24 {
    if @sun_at(hour) is not none { hours.push(hour) }
  }

  hours
}

// The design under one hour's sun and sky, or none if that isn't one of the day's hours.
pub fn Day.design_at(self, design: Design, hour: Hour) -> Design? {
  claim if result is some(lit) { lit.blocks == design.blocks and lit.water == design.water }

  sun = try @sun_at(hour)
  Design { ..design, sun, sky: dimmed(design.sky, sun.elevation) }
}

fn Day.sun_at(self, hour: Hour) -> Sun? {
  season = (360.0 * F64(284 + @date.day_of_year()) / 365.0).to_radians()
  declination = (23.45 * season.sin()).to_radians()
  hour_angle = F64(15 * (hour - noon)).to_radians()
  latitude = F64(@latitude).to_radians()

  // The way to the sun, as it's seen from the equator and then from this latitude.
  east = -declination.cos() * hour_angle.sin()
  (poleward, outward) = (declination.sin(), declination.cos() * hour_angle.cos())
  north = poleward * latitude.cos() - outward * latitude.sin()
  up = poleward * latitude.sin() + outward * latitude.cos()

  elevation = whole_degrees(up.atan2(east.hypot(north)))
  if elevation < 1 { return none }
  bearing = if elevation == 90 { 0 } else { whole_degrees(east.atan2(north)).floor_mod(360) }
  Sun { bearing, elevation, lux: dimmed(@lux, elevation) }
}

fn whole_degrees(radians: F64) -> Int {
  radians.to_degrees().round().to_int() else panic("an angle is at most half a turn")
}

fn dimmed(overhead: Lux, elevation: Elevation) -> Lux {
  share = F64(elevation).to_radians().sin().sqrt()
  (F64(overhead) * share).round().to_int() else panic("the share is from 0 to 1")
}
