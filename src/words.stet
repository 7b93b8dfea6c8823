// Reads the words on one line of a scene, from left to right.
import codec
import ./design { Color }

pub data Mistake { message: Text }

pub fn Mistake.new(message: Str) -> Mistake { Mistake { message } }

// The words are kept in reverse, so the next one is last.
pub type Words { unread: List<Text> }

pub fn Words.new(line: Str) -> Words {
  (code, _comment) = line.cut_text("//")
  var unread = List<Text>()
  for word in code.words() { unread.push(word) }
  unread.reverse()
  Words { unread }
}

pub fn Words.is_done(self) -> Bool { @unread.is_empty() }

pub fn Words.finish(self) {
  if @unread.last() is some(extra) { fail Mistake("expected the line to end, but found {extra}") }
}

pub fn Words.word(edit self, what: Str) -> Text {
  @unread.pop() else fail Mistake("expected {what}")
}

// Reads the next word by `convert`, which returns none if the word isn't `what`.
pub fn Words.value<T: Owned>(edit self, what: Str, convert: fn(Str) -> T?) -> T {
  word = @word(what)
  convert(word) else fail Mistake("expected {what}, but found {word}")
}

pub fn Words.number(edit self, what: Str, low: Int, high: Int) -> Int {
  @value("{what}, a whole number from {low} to {high}", word => parse_number(word, low, high))
}

pub fn Words.span(edit self, axis: Str, limit: Size) -> (Int, Int) {
  @value("a rising range of {axis} within ±{limit}, such as -2..6", word => parse_span(word, limit))
}

pub fn Words.color(edit self) -> Color { @value("a color such as #d9b382", parse_color) }

fn parse_number(word: Str, low: Int, high: Int) -> Int? {
  number = try word.to_int()
  if low <= number <= high { number } else { none }
}

fn parse_span(word: Str, limit: Size) -> (Int, Int)? {
  (first, second) = word.cut_text("..")
  low = try parse_number(first, -limit, limit)
  (low, try parse_number(try second, low + 1, limit))
}

fn parse_color(word: Str) -> Color? {
  [red, green, blue] = try codec.from_hex(try word.strip_prefix("#")) else return none
  Color { red, green, blue }
}
