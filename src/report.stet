// The text that the commands print.
import unicode
import ./day { Hour }
import ./design { Design }
import ./exchange { Ledger }
import ./landings { Measurement, measure, open_ground_lux }
import ./light { Flux, brightness }
import ./patch { face_area }
import ./scene { Landing }
import ./solve { Solution }
import ./timetable { Row, Timetable }

// The sun and the sky are written as a scene would have them.
pub fn daylight(hour: Hour, design: Design) -> Text {
  sun = design.sun else panic("each of a day's hours has a sun")
  "Hour {hour}: sun {sun.bearing} {sun.elevation} {sun.lux}, sky {design.sky}\n"
}

pub fn summary(solution: Solution, ledgers: [Ledger]) -> Text {
  patches = solution.mesh.patches
  faces = patches.sum(patch => patch.area()) / face_area
  divided = "Divided {faces.with_commas()} faces into {patches.size.with_commas()} patches.\n"
  if ledgers.all(ledger => ledger.entered == 0) { return divided + "No daylight reaches them.\n" }

  passes = ledgers.map(ledger => ledger.passes).max() else panic("each channel has a ledger")
  absorbed = percent(ledgers, ledger => ledger.absorbed)
  escaped = percent(ledgers, ledger => ledger.escaped)
  remaining = percent(ledgers, ledger => ledger.remaining)
  divided
    + "After {passes.with_noun("pass", "passes")}, {absorbed} of the light is absorbed, "
    + "{escaped} has escaped and {remaining} remains.\n"
}

fn percent(ledgers: [Ledger], part: fn(Ledger) -> Flux) -> Text {
  share = brightness(channel => F64(part(ledgers[Int(channel)])))
    / brightness(channel => F64(ledgers[Int(channel)].entered))
  "{(100.0 * share).to_fixed(3)}%"
}

pub fn landings_table(solution: Solution, landings: [Landing]) -> Text {
  open_ground = open_ground_lux(solution.design)
  var rows: List<List<Text>> = [
    ["landing", "height", "brightness", "of open ground", "sun", "sky", "bounced"],
  ]
  for landing in landings {
    measurement = measure(solution, landing)
    var row: List<Text> = [landing.name, "{landing.region.low.z}", describe(measurement)]
    if measurement is :dry(reading) and reading.lux() > 0.0 {
      row.push(if open_ground > 0.0 { share_of(reading.lux(), open_ground) } else { "-" })
      for part in [reading.sun, reading.sky, reading.bounced] {
        row.push(share_of(part, reading.lux()))
      }
    }

    rows.push(row)
  }

  unicode.format_table(rows, [:left, :right, :right, :right, :right, :right, :right])
}

pub fn day_table(timetable: Timetable) -> Text {
  var headings: List<Text> = ["landing"]
  for hour in timetable.hours { headings.push("{hour}") }
  headings.append(["lux-hours", "sunlit"])

  var lines: List<List<Text>> = [headings]
  for row in timetable.rows { lines.push(day_row(row, timetable.hours)) }
  alignments =
    List.filled_by(headings.size, at => if at == 0 { unicode.Align.left } else { :right })
  unicode.format_table(lines, alignments)
}

fn day_row(row: Row, hours: [Hour]) -> List<Text> {
  var cells: List<Text> = [row.landing.name]
  var lux_hours = 0.0, sunlit = List<Hour>()
  for at, measurement in row.measurements {
    :dry(reading) = measurement else {
      cells.grow_by(hours.size + 1, "-")
      cells.push(describe(measurement))
      return cells
    }

    cells.push(figure(reading.lux()))
    lux_hours += reading.lux()
    if reading.is_sunlit() { sunlit.push(hours[at]) }
  }

  cells.append([figure(lux_hours), runs_of(sunlit)])
  cells
}

// Only a landing with no light at all is said to have 0 lux.
pub fn figure(lux: F64) -> Text {
  if 0.0 < lux < 1.0 { "<1" } else { lux.to_fixed(0).with_commas() }
}

pub fn describe(measurement: Measurement) -> Text {
  match measurement {
    :dry(reading) => "{figure(reading.lux())} lux"
    :under_water => "under water"
    :no_floor => "no open floor"
  }
}

fn share_of(part: F64, whole: F64) -> Text {
  require whole > 0.0

  "{(100.0 * part / whole).to_fixed(1)}%"
}

// Words rising hours as runs, such as 8-10,12,14-16.
pub fn runs_of(hours: [Hour]) -> Text {
  var runs = List<(Hour, Hour)>()
  for hour in hours {
    if edit runs.last() is some(run) and run.1 + 1 == hour {
      run.1 = hour
    } else {
      runs.push((hour, hour))
    }
  }

  if runs.is_empty() { return "never" }
  runs.map(((first, last)) => if first == last { "{first}" } else { "{first}-{last}" }).join(",")
}
