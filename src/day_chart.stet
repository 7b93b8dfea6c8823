// Draws a day's table as an SVG file, with a shaded box for each landing at each hour.
import markup
import unicode
import ./day { Day }
import ./design { Color }
import ./film { hex, paper, to_color }
import ./landings { Reading }
import ./report { describe, figure }
import ./timetable { Row, Timetable }

// These are in the page's pixels. The page is a slide, unless its boxes would be too small to read.
const slide_width = 1280
const slide_height = 720
const margin = 32
const header_height = 116
const footer_height = 92
const min_box_width = 80
const min_box_height = 30
const max_box_height = 100
const letter_width = 12  // This is generous, since the viewer chooses the font.
const key_width = 768

const ink = "#111111"
const hours_label = "solar hour"

const month_names: [Str; 12] = [
  "January", "February", "March", "April", "May", "June", "July", "August", "September", "October",
  "November", "December",
]

pub fn draw(day: Day, timetable: Timetable) -> Text {
  require not timetable.hours.is_empty(), not timetable.rows.is_empty()

  (layout, scale) = (Layout(timetable), Scale(timetable))
  Layout { left, box_width, box_height, width, height } = layout
  var parts = List<Html>()
  for column, hour in timetable.hours {
    parts.push("""
      <text x="{column * box_width + box_width / 2}" y="-10">{hour}</text>
      """)
  }

  for position, row in timetable.rows {
    parts.push("""

      <g transform="translate(0 {position * box_height})">
      <text x="-12" y="{layout.baseline()}" text-anchor="end">{row.landing.name}</text>
      {boxes(row, layout, scale)}</g>
      """)
  }

  page: Html = """
    <svg xmlns="http://www.w3.org/2000/svg" width="{width}" height="{height}" viewBox="0 0 {width} {height}" font-family="sans-serif" font-size="16" fill="{ink}">
    <rect width="{width}" height="{height}" fill="{hex(to_color(paper))}"/>
    <text x="{margin}" y="56" font-size="30">{title(day)}</text>
    <g transform="translate({left} {header_height})" text-anchor="middle">
    <text x="-12" y="-10" text-anchor="end" font-style="italic">{hours_label}</text>
    {parts}
    </g>
    <g transform="translate({2 * margin} {height - footer_height + 24})">{key(scale)}</g>
    </svg>

    """
  page.text()
}

fn title(day: Day) -> Text {
  side = if day.latitude > 0 { " N" } else if day.latitude < 0 { " S" } else { "" }
  date = day.date
  "Daylight at latitude {day.latitude.abs()}°{side} on {month_names[date.month - 1]} {date.day} "
    + "({date.month.zero_pad(2)}-{date.day.zero_pad(2)})"
}

// The boxes start at `left`, after the landings' names.
data Layout { left: Int, box_width: Int, box_height: Int, width: Int, height: Int }

fn Layout.new(timetable: Timetable) -> Layout {
  var letters = hours_label.size
  for row in timetable.rows {
    letters = max(letters, unicode.display_width(row.landing.name))
  }

  left = margin + letters * letter_width

  (columns, rows) = (timetable.hours.size, timetable.rows.size)
  box_width = max(min_box_width, (slide_width - left - margin) / columns)
  box_height =
    ((slide_height - header_height - footer_height) / rows).clamp(min_box_height, max_box_height)
  Layout {
    left,
    box_width,
    box_height,
    width: max(slide_width, left + columns * box_width + margin),
    height: max(slide_height, header_height + rows * box_height + footer_height),
  }
}

fn Layout.baseline(self) -> Int { @box_height / 2 + 6 }

fn boxes(row: Row, layout: Layout, scale: Scale) -> List<Html> {
  var parts = List<Html>()
  for column, measurement in row.measurements {
    :dry(reading) =
      measurement else return [banner(describe(measurement), row.measurements.size, layout)]
    x = column * layout.box_width
    parts.push(box(reading, x, layout, scale))
    if reading.is_sunlit() { parts.push(sun_mark(x, layout.box_width, layout.box_height)) }
  }

  parts
}

fn box(reading: Reading, x: Int, layout: Layout, scale: Scale) -> Html {
  color = scale.color_of(reading.lux())
  lettering = if color.green < 122 { "#ffffff" } else { ink }
  """
    <rect x="{x + 1}" y="1" width="{layout.box_width - 2}" height="{layout.box_height - 2}" fill="{hex(color)}"/>
    <text x="{x + layout.box_width / 2}" y="{layout.baseline()}" fill="{lettering}">{figure(reading.lux())}</text>

    """
}

// A frame just inside a box.
fn sun_mark(x: Int, width: Int, height: Int) -> Html {
  """
    <rect x="{x + 3}" y="3" width="{width - 6}" height="{height - 6}" fill="none" stroke="#f07c00" stroke-width="4"/>

    """
}

// Takes the place of a row's boxes, to say why it has no figures.
fn banner(reason: Str, columns: Size, layout: Layout) -> Html {
  width = columns * layout.box_width
  """
    <rect x="2" y="2" width="{width - 4}" height="{layout.box_height - 4}" fill="none" stroke="#b5b0a6"/>
    <text x="{width / 2}" y="{layout.baseline()}" font-style="italic">{reason}</text>
    """
}

fn key(scale: Scale) -> Html {
  var parts = List<Html>()
  step = key_width / shades
  for level in 0..shades {
    parts.push("""
      <rect x="{level * step}" width="{step}" height="24" fill="{hex(shade(level))}"/>
      """)
  }

  for power in scale.low..=scale.high {
    x = key_width * (power - scale.low) / (scale.high - scale.low)
    parts.push("""

      <path d="M{x} 0v30" stroke="{ink}"/><text x="{x}" y="46">{if power == 0 { "≤" } else { "" }}{10.pow(power).with_commas()} lux</text>
      """)
  }

  """
    <g text-anchor="middle" shape-rendering="crispEdges">{parts}</g>
    <rect x="{key_width + 90}" width="40" height="24" fill="{hex(scale.color_of(0.0))}"/><text x="{key_width + 140}" y="18">no light</text>
    {sun_mark(key_width + 240, 42, 25)}<text x="{key_width + 290}" y="18">sunlit</text>
    """
}

// A logarithmic scale, which runs between two powers of ten lux.
data Scale { low: Int, high: Int } where 0 <= low < high

// The figures don't tell one fraction of a lux from another, so the scale starts no lower than 1.
fn Scale.new(timetable: Timetable) -> Scale {
  var dimmest = F64.infinity(), brightest = 1.0
  for row in timetable.rows {
    for measurement in row.measurements {
      if measurement is :dry(reading) and reading.lux() > 0.0 {
        (dimmest, brightest) = (min(dimmest, reading.lux()), max(brightest, reading.lux()))
      }
    }
  }

  low = dimmest.clamp(1.0, brightest).log10().floor().to_int() else panic("light is finite")
  high = brightest.log10().ceil().to_int() else panic("light is finite")
  Scale { low, high: max(high, low + 1) }
}

fn Scale.color_of(self, lux: F64) -> Color {
  // Only a box with no light is black.
  claim (result == Color { red: 0, green: 0, blue: 0 }) == (lux == 0.0)

  if lux == 0.0 { return Color { red: 0, green: 0, blue: 0 } }
  share = (lux.log10() - F64(@low)) / F64(@high - @low)
  shade((share * F64(shades)).to_int_clamped(0, shades - 1))
}

const shades = 192

type Level = Int where 0 <= it < shades

// From a blue that can't be taken for black, to cream.
fn shade(level: Level) -> Color {
  Color {
    red: u8(24 + 232 * level / shades),
    green: u8(48 + 200 * level / shades),
    blue: u8(128 + 72 * level / shades),
  }
}
