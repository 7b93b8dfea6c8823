const sand = Color { red: 0xd9, green: 0xb3, blue: 0x82 }

fn mistake_in(text: Str) -> Text {
  _ = parse(text) catch e { return "{e.line_number}: {e.message}" }
  "no mistake"
}

test "reads every kind of line" {
  scene = parse("""
    // A pit.
    stone sand #D9b382

    block sand -2..2 0..4 -6..0  // the ground
    carve -1..1 1..3 -5..0
    water -4 #010203
    sun 200 60 80000
    sky 15000
    landing rim -2..2 0..1 0
    """)
  expect scene.design == Design {
    blocks: [
      Block { region: Region { low: Cell(-2, 0, -6), high: Cell(2, 4, 0) }, stone: sand },
      Block { region: Region { low: Cell(-1, 1, -5), high: Cell(1, 3, 0) }, stone: none },
    ],
    water: Water { level: -4, color: Color { red: 1, green: 2, blue: 3 } },
    sun: Sun { bearing: 200, elevation: 60, lux: 80_000 },
    sky: 15_000,
  }

  expect scene.landings
    == [Landing { name: "rim", region: Region { low: Cell(-2, 0, 0), high: Cell(2, 1, 1) } }]
}

test "a day takes the place of the sun" {
  scene = parse("day -35 06-05 90000")
  expect scene.day == Day { latitude: -35, date: Date { month: 6, day: 5 }, lux: 90_000 }
  expect scene.design == Design {}
}

test "reads a file from a Windows editor" { expect parse("\u{feff}sky 5\r\n").design.sky == 5 }

fn low_corners(text: Str) -> List<Cell> { parse(text).design.blocks.map(block => block.region.low) }

test "each kind of group copies its blocks" {
  body = "\ncarve 1..2 3..4 0..1\nend"
  expect low_corners("repeat 3 1 0 -1" + body) == [Cell(1, 3, 0), Cell(2, 3, -1), Cell(3, 3, -2)]
  expect low_corners("mirror y" + body) == [Cell(1, 3, 0), Cell(1, -4, 0)]
  expect low_corners("around 3" + body) == [Cell(1, 3, 0), Cell(3, -2, 0), Cell(-2, -4, 0)]
}

test "groups nest, and leave the blocks outside them alone" {
  corners = low_corners("""
    carve 9..10 0..1 0..1
    mirror x
      repeat 2 2 0 0
        carve 1..2 0..1 0..1
      end
    end
    """)
  expect corners.map(corner => corner.x) == [9, 1, 3, -2, -4]
}

test "landings that share a name are numbered" {
  scene = parse("landing rim 0..1 0..1 0\nrepeat 2 0 0 -3\nlanding step 0..1 0..1 -3\nend")
  expect scene.landings.map(landing => "{landing.name} at {landing.region.low.z}").join(", ")
    == "rim at 0, step 1 at -3, step 2 at -6"
}

test "repeats can't multiply without limit" {
  expect mistake_in("repeat 1000000 0 0 0\nmirror x\ncarve 0..1 0..1 0..1\nend\nend")
    == "5: this makes more than 1,000,000 blocks and landings"
}

const example: [u8] = embed "../examples/baori.well"

test "a damaged scene is read, or refused at one of its lines" (position: u16, byte: u8?) {
  var damaged = copy example
  at = Int(position) % damaged.size
  if byte is some(wrong) { damaged[at] = wrong } else { damaged.truncate(at) }
  text = damaged.utf8_lossy()
  _ = parse(text) catch e { expect 1 <= e.line_number <= text.lines().size }
}

test mistake_in {
  "landing a\u{1}"                   => "1: the landing's name has a character that can't be printed"
  "end"                              => "1: there's no group to end"
  "mirror x\naround 2\nend"          => "1: this group has no end"
  "mirror up"                        => "1: expected x, y or z, but found up"
  "\nwall"                           => "2: unknown keyword wall"
  "stone"                            => "1: expected the stone's name"
  "stone a #12345"                   => "1: expected a color such as #d9b382, but found #12345"
  "stone a #123456\nstone a #123456" => "2: there's already a stone named a"
  "block a 0..1 0..1 0..1"           => "1: no stone is named a"
  "carve 0..1 3..3 0..1"             => "1: expected a rising range of y within ±1000000, such as -2..6, but found 3..3"
  "sun 0 91 5"                       => "1: expected the sun's elevation, a whole number from 0 to 90, but found 91"
  "sky 1 2"                          => "1: expected the line to end, but found 2"
  "water 1\nwater 2"                 => "2: the water is already set"
  "day 67 06-21 1"                   => "1: expected the latitude, a whole number from -66 to 66, but found 67"
  "day 0 02-29 1"                    => "1: expected a date in a year of 365 days, such as 06-21, but found 02-29"
  "day 0 06-21 200001"               => "1: expected the sun's lux, a whole number from 0 to 200000, but found 200001"
  "day 0 06-21 1\nday 0 06-21 1"     => "2: the day is already set"
  "day 0 06-21 1\nsun 0 9 1"         => "2: a scene can't have both a sun and a day"
  "sun 0 9 1\n\nday 0 06-21 1"       => "3: a scene can't have both a sun and a day"
}
