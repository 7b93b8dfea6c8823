// Reads the text that describes a structure. README.md has the format.
import ./day { Date, Day, max_latitude }
import ./design { Block, Color, Design, Sun, Water, max_lux }
import ./pattern { Pattern }
import ./space { Axis, Cell, Region }
import ./words { Mistake, Words }

// A named piece of floor. Its region is the layer of cells that rests on that floor.
pub data Landing { name: Text, region: Region }

// With a day, the design has no sun, and its sky is as bright as it would be with the sun overhead.
pub data Scene { design: Design = Design {}, day: Day? = none, landings: List<Landing> = [] }

pub data SceneError { line_number: Int, message: Text }

// Together these keep a few nested repeats from overflowing a coordinate or filling the memory.
const max_coordinate = 1_000_000
const max_parts = 1_000_000

const default_water = Color { red: 0x2f, green: 0x6b, blue: 0x5e }

// The lines from a `repeat`, `mirror` or `around` to its `end`. What they add to the scene starts
// at these positions in its lists.
data Group { pattern: Pattern, line_number: Int, first_block: Size, first_landing: Size }

type Reader {
  scene: Scene = Scene {},
  stones: Map<Text, Color> = Map(),
  settings: Set<Text> = Set(),
  open_groups: List<Group> = [],
}

pub fn parse(text: Str) -> Scene {
  var reader = Reader {}
  for index, line in text.trim_prefix("\u{feff}").lines() {
    line_number = index + 1
    reader.read_line(line, line_number) catch mistake {
      fail SceneError { line_number, message: mistake.message }
    }
  }

  if reader.open_groups.last() is some(group) {
    fail SceneError { line_number: group.line_number, message: "this group has no end" }
  }

  number_repeated_names(edit reader.scene.landings)
  reader.scene
}

fn Reader.read_line(edit self, line: Str, line_number: Int) {
  var words = Words(line)
  if words.is_done() { return }

  keyword = words.word("a keyword")
  match keyword {
    "stone" => {
      name = words.word("the stone's name")
      if @stones.has(name) { fail Mistake("there's already a stone named {name}") }
      @stones[name] = words.color()
    }
    "block" => {
      name = words.word("the name of a stone")
      stone = @stones.get(name) else fail Mistake("no stone is named {name}")
      @scene.design.blocks.push(Block { region: read_region(edit words), stone })
    }
    "carve" => @scene.design.blocks.push(Block { region: read_region(edit words), stone: none })
    "landing" => @scene.landings.push(read_landing(edit words))
    "repeat" => @open_group(read_row(edit words), line_number)
    "mirror" =>
      @open_group(:mirror(words.value("x, y or z", word => Axis.from_name(word))), line_number)
    "around" => @open_group(:around(words.number("the number of sides", 1, 4)), line_number)
    "end" => @close_group()
    "water" => {
      @set_once(keyword)
      level = read_coordinate(edit words, "the water level")
      color = if words.is_done() { default_water } else { words.color() }
      @scene.design.water = Water { level, color }
    }
    "sun" => {
      @set_once(keyword)
      @scene.design.sun = read_sun(edit words)
    }
    "day" => {
      @set_once(keyword)
      @scene.day = read_day(edit words)
    }
    "sky" => {
      @set_once(keyword)
      @scene.design.sky = words.number("the sky's lux", 0, max_lux)
    }
    else => fail Mistake("unknown keyword {keyword}")
  }

  words.finish()
}

fn Reader.set_once(edit self, keyword: Str) {
  if @settings.has(keyword) { fail Mistake("the {keyword} is already set") }
  @settings.add(keyword)
  if @settings.has("sun") and @settings.has("day") {
    fail Mistake("a scene can't have both a sun and a day")
  }
}

fn Reader.open_group(edit self, pattern: Pattern, line_number: Int) {
  (first_block, first_landing) = (@scene.design.blocks.size, @scene.landings.size)
  @open_groups.push(Group { pattern, line_number, first_block, first_landing })
}

fn Reader.close_group(edit self) {
  group = @open_groups.pop() else fail Mistake("there's no group to end")
  pattern = group.pattern
  blocks = @scene.design.blocks.split_off(group.first_block)
  landings = @scene.landings.split_off(group.first_landing)
  added = (blocks.size + landings.size) * pattern.copies()
  if group.first_block + group.first_landing + added > max_parts {
    fail Mistake("this makes more than {max_parts.with_commas()} blocks and landings")
  }

  for number in 0..pattern.copies() {
    for block in blocks {
      @scene.design.blocks.push(Block { ..block, region: pattern.place(block.region, number) })
    }

    for landing in landings {
      @scene.landings.push(Landing { ..landing, region: pattern.place(landing.region, number) })
    }
  }
}

fn number_repeated_names(edit landings: [Landing]) {
  var totals = Map<Text, Int>(), seen = Map<Text, Int>()
  for landing in landings { totals.increment(landing.name) }
  for edit landing in landings {
    if totals.get(landing.name) == 1 { continue }
    edit number = seen.get_or_insert(landing.name, 0)
    number += 1
    landing.name.add(" {number}")
  }
}

fn read_row(edit words: Words) -> Pattern {
  count = words.number("the number of copies", 1, max_parts)
  x = read_coordinate(edit words, "the step in x")
  y = read_coordinate(edit words, "the step in y")
  z = read_coordinate(edit words, "the step in z")
  :row(count, Cell(x, y, z))
}

fn read_coordinate(edit words: Words, what: Str) -> Int {
  words.number(what, -max_coordinate, max_coordinate)
}

fn read_region(edit words: Words) -> Region {
  (west, east) = words.span("x", max_coordinate)
  (south, north) = words.span("y", max_coordinate)
  (bottom, top) = words.span("z", max_coordinate)
  Region { low: Cell(west, south, bottom), high: Cell(east, north, top) }
}

fn read_landing(edit words: Words) -> Landing {
  name = words.word("the landing's name")
  if name.chars.any(c => c.is_unsafe_to_print() or c is '\u{fffe}' | '\u{ffff}') {
    fail Mistake("the landing's name has a character that can't be printed")
  }

  (west, east) = words.span("x", max_coordinate)
  (south, north) = words.span("y", max_coordinate)
  floor = read_coordinate(edit words, "the height of the floor")
  Landing {
    name,
    region: Region { low: Cell(west, south, floor), high: Cell(east, north, floor + 1) },
  }
}

fn read_sun(edit words: Words) -> Sun {
  bearing = words.number("the sun's bearing", 0, 360)
  elevation = words.number("the sun's elevation", 0, 90)
  Sun { bearing, elevation, lux: words.number("the sun's lux", 0, max_lux) }
}

fn read_day(edit words: Words) -> Day {
  latitude = words.number("the latitude", -max_latitude, max_latitude)
  date = words.value("a date in a year of 365 days, such as 06-21", word => Date.parse(word))
  Day { latitude, date, lux: words.number("the sun's lux", 0, max_lux) }
}
