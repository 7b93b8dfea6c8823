import ./landings { Reading }
import ./samples { solved }
import ./scene

test "on an overcast day, a roof is as bright as open ground" {
  solution = solved("block white 0..1 0..1 0..1", splits: 0)
  expect landings_table(solution, scene.parse("landing roof 0..1 0..1 1").landings) == """
    landing  height  brightness  of open ground   sun     sky  bounced
    roof          1  10,000 lux          100.0%  0.0%  100.0%     0.0%

    """
}

test describe {
  :dry(Reading { sun: 0.0, sky: 0.0, bounced: 0.0 }) => "0 lux"
  :dry(Reading { sun: 0.0, sky: 0.0, bounced: 0.001 }) => "<1 lux"
  :dry(Reading { sun: 1000.0, sky: 200.0, bounced: 33.6 }) => "1,234 lux"
  :no_floor => "no open floor"
}

const walled_yard = "block white 0..2 0..1 -1..0\nblock white 0..1 0..1 0..1\n"

fn yard_row(daylight: Str) -> Text {
  solution = solved(walled_yard + daylight, splits: 0)
  landings_table(solution, scene.parse("landing yard 1..2 0..1 0").landings).lines()[1]
}

test "at sunrise, with no sky, a yard has light though open ground has none" {
  expect yard_row("sun 90 0 1000\nsky 0").words().list()[3..]
    == ["lux", "-", "0.0%", "0.0%", "100.0%"]
}

test "every figure is a number, in any daylight" {
  sun = each("", "sun {each(90, 270)} {each(0, 1, 90)} {each(0, 1, 200_000)}")
  for word in yard_row("{sun}\nsky {each(0, 1, 200_000)}").words().list()[1..] {
    expect word is "lux" | "-" or word.trim_prefix("<")[0].is_digit()
  }
}

test runs_of {
  []                         => "never"
  [12]                       => "12"
  [11, 12]                   => "11-12"
  [8, 9, 10, 12, 14, 15, 16] => "8-10,12,14-16"
}

test "lux-hours are added before rounding, and the faintest sun counts" {
  landing = scene.parse("landing dim 0..1 0..1 0").landings[0]
  rows = [(0.0, 1.4), (0.0, 0.4), (1e-9, 0.0)].map(((sun, sky)) => {
    Row {
      landing,
      measurements: List.filled(3, Measurement.dry(Reading { sun, sky, bounced: 0.0 })),
    }
  })

  expect day_table(Timetable { hours: [11, 12, 13], rows }) == """
    landing  11  12  13  lux-hours  sunlit
    dim       1   1   1          4   never
    dim      <1  <1  <1          1   never
    dim      <1  <1  <1         <1   11-13

    """
}
