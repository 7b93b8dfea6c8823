// Reads the text that describes a structure. README.md has the format.
import ./design { Block, Color, Design, Sun, Water, max_lux }
import ./space { Cell, Region }
import ./words { Mistake, Words }

// A named piece of floor. Its region is the layer of cells that rests on that floor.
pub data Landing { name: Text, region: Region }

pub data Scene { design: Design = Design {}, landings: List<Landing> = [] }

pub data SceneError { line_number: Int, message: Text }

const max_coordinate = 1_000_000
const default_water = Color { red: 0x2f, green: 0x6b, blue: 0x5e }

type Reader {
  scene: Scene = Scene {},
  stones: Map<Text, Color> = Map(),
  settings: Set<Text> = Set(),
}

pub fn parse(text: Str) -> Scene {
  var reader = Reader {}
  for index, line in text.trim_prefix("\u{feff}").lines() {
    line_number = index + 1
    reader.read_line(line) catch mistake {
      fail SceneError { line_number, message: mistake.message }
    }
  }

  reader.scene
}

fn Reader.read_line(edit self, line: Str) {
  var words = Words(line)
  if words.is_done() { return }

  keyword = words.word("a keyword")
  match keyword {
    "stone" => {
      name = words.word("the stone's name")
      if @stones.has(name) { fail Mistake("there's already a stone named {name}") }
      @stones[name] = words.color()
    }
    "block" => {
      name = words.word("the name of a stone")
      stone = @stones.get(name) else fail Mistake("no stone is named {name}")
      @scene.design.blocks.push(Block { region: read_region(edit words), stone })
    }
    "carve" => @scene.design.blocks.push(Block { region: read_region(edit words), stone: none })
    "landing" => @scene.landings.push(read_landing(edit words))
    "water" => {
      @set_once(keyword)
      level = read_coordinate(edit words, "the water level")
      color = if words.is_done() { default_water } else { words.color() }
      @scene.design.water = Water { level, color }
    }
    "sun" => {
      @set_once(keyword)
      @scene.design.sun = read_sun(edit words)
    }
    "sky" => {
      @set_once(keyword)
      @scene.design.sky = words.number("the sky's lux", 0, max_lux)
    }
    else => fail Mistake("unknown keyword {keyword}")
  }

  words.finish()
}

fn Reader.set_once(edit self, keyword: Str) {
  if @settings.has(keyword) { fail Mistake("the {keyword} is already set") }
  @settings.add(keyword)
}

fn read_coordinate(edit words: Words, what: Str) -> Int {
  words.number(what, -max_coordinate, max_coordinate)
}

fn read_region(edit words: Words) -> Region {
  (west, east) = words.span("x", max_coordinate)
  (south, north) = words.span("y", max_coordinate)
  (bottom, top) = words.span("z", max_coordinate)
  Region { low: Cell(west, south, bottom), high: Cell(east, north, top) }
}

fn read_landing(edit words: Words) -> Landing {
  name = words.word("the landing's name")
  (west, east) = words.span("x", max_coordinate)
  (south, north) = words.span("y", max_coordinate)
  floor = read_coordinate(edit words, "the height of the floor")
  Landing {
    name,
    region: Region { low: Cell(west, south, floor), high: Cell(east, north, floor + 1) },
  }
}

fn read_sun(edit words: Words) -> Sun {
  bearing = words.number("the sun's bearing", 0, 360)
  elevation = words.number("the sun's elevation", 0, 90)
  Sun { bearing, elevation, lux: words.number("the sun's lux", 0, max_lux) }
}
