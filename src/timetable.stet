// Each landing's light through the hours of a day.
import ./day { Hour }
import ./landings { Measurement, measure }
import ./scene { Landing }
import ./solve { Solution }

// It has a measurement for each hour. The water doesn't move, so all of them are dry or none is.
pub data Row { landing: Landing, measurements: List<Measurement> = [] }

pub data Timetable { hours: List<Hour> = [], rows: List<Row> }

pub fn Timetable.new(landings: [Landing]) -> Timetable {
  Timetable { rows: landings.map(landing => Row { landing }) }
}

pub fn Timetable.add(edit self, hour: Hour, solution: Solution) {
  @hours.push(hour)
  for edit row in @rows { row.measurements.push(measure(solution, row.landing)) }
}
