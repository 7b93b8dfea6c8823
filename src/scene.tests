const sand = Color { red: 0xd9, green: 0xb3, blue: 0x82 }

fn mistake_in(text: Str) -> Text {
  _ = parse(text) catch e { return "{e.line_number}: {e.message}" }
  "no mistake"
}

test "reads every kind of line" {
  scene = parse("""
    // A pit.
    stone sand #D9b382

    block sand -2..2 0..4 -6..0  // the ground
    carve -1..1 1..3 -5..0
    water -4 #010203
    sun 200 60 80000
    sky 15000
    landing rim -2..2 0..1 0
    """)
  expect scene.design == Design {
    blocks: [
      Block { region: Region { low: Cell(-2, 0, -6), high: Cell(2, 4, 0) }, stone: sand },
      Block { region: Region { low: Cell(-1, 1, -5), high: Cell(1, 3, 0) }, stone: none },
    ],
    water: Water { level: -4, color: Color { red: 1, green: 2, blue: 3 } },
    sun: Sun { bearing: 200, elevation: 60, lux: 80_000 },
    sky: 15_000,
  }

  expect scene.landings
    == [Landing { name: "rim", region: Region { low: Cell(-2, 0, 0), high: Cell(2, 1, 1) } }]
}

test "reads a file from a Windows editor" { expect parse("\u{feff}sky 5\r\n").design.sky == 5 }

test mistake_in {
  "\nwall"                           => "2: unknown keyword wall"
  "stone"                            => "1: expected the stone's name"
  "stone a #12345"                   => "1: expected a color such as #d9b382, but found #12345"
  "stone a #123456\nstone a #123456" => "2: there's already a stone named a"
  "block a 0..1 0..1 0..1"           => "1: no stone is named a"
  "carve 0..1 3..3 0..1"             => "1: expected a rising range of y within ±1000000, such as -2..6, but found 3..3"
  "sun 0 91 5"                       => "1: expected the sun's elevation, a whole number from 0 to 90, but found 91"
  "sky 1 2"                          => "1: expected the line to end, but found 2"
  "water 1\nwater 2"                 => "2: the water is already set"
}
