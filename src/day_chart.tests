import ./day { Date }
import ./landings { Measurement }
import ./scene

const midsummer = Day { latitude: 27, date: Date { month: 6, day: 21 }, lux: 80_000 }

fn lit(sun: F64, sky: F64) -> Measurement { :dry(Reading { sun, sky, bounced: 0.0 }) }

fn row_of(name: Str, measurements: [Measurement]) -> Row {
  Row { landing: scene.parse("landing {name} 0..1 0..1 0").landings[0], measurements }
}

fn between(text: Str, start: Str, end: Str) -> Text {
  rest = text.cut_text(start).1 else panic("there's no {start}")
  rest.cut_text(end).0
}

// Reads a row back: where each rectangle starts, its fill, and each piece of text.
fn read_row(svg: Str, name: Str) -> Text {
  between(svg, ">{name}</text>\n", "</g>")
    .lines()
    .map(line => if line.starts_with("<rect") {
      "{between(line, `x="`, `"`)}:{between(line, `fill="`, `"`)}"
    } else {
      between(line, ">", "<")
    })
    .join(" ")
}

test "each box has its figure and its shade on one scale, and is framed if it's sunlit" {
  svg = draw(midsummer, Timetable {
    hours: [11, 12],
    rows: [
      row_of("<rim>", [lit(0.0, 100.0), lit(9000.0, 1000.0)]),
      row_of("step", [lit(1.0, 99.0), lit(0.0, 10.0)]),
      row_of("nook", [lit(0.0, 0.0), lit(0.0, 1e-9)]),
      row_of("bed", [:under_water, :under_water]),
      row_of("air", [:no_floor, :no_floor]),
    ],
  })

  expect svg.contains(`viewBox="0 0 1280 720"`) and svg.contains(">{title(midsummer)}<")
  expect svg.contains(`<text x="274" y="-10">11</text><text x="822" y="-10">12</text>`)
  expect read_row(svg, "&lt;rim&gt;") == "1:#8c94a4 100 549:#fef6c7 10,000 551:none"
  expect read_row(svg, "step") == "1:#8c94a4 100 3:none 549:#526292 10"
  expect read_row(svg, "nook") == "1:#000000 0 549:#183080 &lt;1"
  expect read_row(svg, "bed") == "2:none under water"
  expect read_row(svg, "air") == "2:none no open floor"

  // The key has the shade of 100 lux where it says 100 lux.
  expect svg.contains(`<rect x="384" width="4" height="24" fill="#8c94a4"/>`)
  expect svg.contains(`<text x="384" y="46">100 lux<`) and svg.contains(">≤1 lux<")
}

fn powers_for(levels: [F64]) -> (Int, Int) {
  scale = Scale(Timetable { rows: [row_of("floor", levels.map(lux => lit(0.0, lux)))] })
  (scale.low, scale.high)
}

test powers_for {
  [0.0]                  => (0, 1)
  [0.001, 0.5]           => (0, 1)
  [1000.0]               => (3, 4)
  [0.0, 177.0, 34_718.0] => (2, 5)
  [1e-12, 400_000.0]     => (0, 6)
}

test "more light is never given a darker shade" (dim: u16, more: u16) {
  scale = Scale { low: 0, high: 4 }
  (darker, lighter) = (scale.color_of(F64(dim) / 8.0), scale.color_of((F64(dim) + F64(more)) / 8.0))
  expect darker.red <= lighter.red and darker.green <= lighter.green and darker.blue <= lighter.blue
}

test "the page grows to keep a long day, a long name and many landings readable" {
  hours = Day { ..midsummer, latitude: 66 }.hours()
  layout = Layout(Timetable { hours, rows: List.filled(40, row_of("階".repeat(20), [])) })
  expect layout == Layout { left: 512, box_width: 80, box_height: 30, width: 2224, height: 1408 }
}

test title {
  midsummer                          => "Daylight at latitude 27° N on June 21 (06-21)"
  Day { ..midsummer, latitude: -35 } => "Daylight at latitude 35° S on June 21 (06-21)"
  Day { ..midsummer, latitude: 0 }   => "Daylight at latitude 0° on June 21 (06-21)"
}
