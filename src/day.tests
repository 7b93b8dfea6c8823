fn day_of(latitude: Latitude, date: Str) -> Day {
  Day { latitude, date: Date.parse(date) else panic("{date} isn't a date"), lux: 80_000 }
}

fn daylight(latitude: Latitude, date: Str, hour: Hour) -> Text {
  design = day_of(latitude, date).design_at(Design { sky: 20_000 }, hour) else return "night"
  sun = design.sun else panic("every hour has a sun")
  "{sun.bearing} {sun.elevation} {sun.lux} {design.sky}"
}

test daylight {
  27, "06-21", 9   => "85 49 69499 17375"
  60, "12-21", 9   => "night"
  60, "12-21", 10  => "153 3 18302 4575"
  66, "12-21", 12  => "180 1 10569 2642"
  -66, "06-21", 12 => "0 1 10569 2642"
  24, "06-21", 12  => "180 89 79994 19998"
  1, "03-24", 12   => "0 90 80000 20000"
  0, "03-22", 12   => "0 90 80000 20000"
  0, "03-22", 6    => "night"
}

fn all_dates() -> List<Date> {
  List
    .filled_by(100 * 100, digits => "{(digits / 100).zero_pad(2)}-{(digits % 100).zero_pad(2)}")
    .filter_map(word => Date.parse(word))
}

test "the dates are the 365 days of a year, each written in one way" {
  expect all_dates().map(date => date.day_of_year()) == List.filled_by(365, before => before + 1)
  for word in ["02-29", "04-31", "6-21", "06-1", "+6-21", "06-021", "0621", "06-21-", "06--1", ""] {
    expect Date.parse(word) is none
  }
}

// The textbook's elevation and bearing, by arcsine and arccosine, in degrees that aren't rounded.
fn plain_position(latitude: Int, day_of_year: Int, hour: Int) -> (F64, F64) {
  place = F64(latitude).to_radians()
  tilt = (23.45 * (F64(360 * (284 + day_of_year)) / 365.0).to_radians().sin()).to_radians()
  turn = F64(15 * (hour - 12)).to_radians()
  height =
    (place.sin() * tilt.sin() + place.cos() * tilt.cos() * turn.cos()).clamp(-1.0, 1.0).asin()
  northward = (tilt.sin() - height.sin() * place.sin()) / (height.cos() * place.cos())
  from_north = northward.clamp(-1.0, 1.0).acos().to_degrees()
  (height.to_degrees(), if hour > 12 { 360.0 - from_north } else { from_north })
}

test "at every latitude, date and hour, the sun is where the textbook puts it" {
  for before, date in all_dates() {
    for latitude in -max_latitude..=max_latitude {
      day = Day { latitude, date, lux: 200_000 }
      hours = day.hours()
      expect hours.has(noon)
      for hour in 0..24 {
        (elevation, bearing) = plain_position(latitude, before + 1, hour)
        expect hours.has(hour) == (elevation >= 0.5)
        sun = day.sun_at(hour) else continue
        expect F64(sun.elevation) == elevation.round()
        is_zero = elevation >= 89.5 or bearing >= 359.5
        expect F64(sun.bearing) == if is_zero { 0.0 } else { bearing.round() }
      }
    }
  }
}
