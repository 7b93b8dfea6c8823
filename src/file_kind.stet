// Tells the kinds of file that the commands save from all others, by how they begin.
import ./light_file { any_signature }

pub table FileKind | description: Str {
  solution         | "a saved solution"
  picture          | "a PPM or an SVG"
}

// This leaves room for the comments that other programs put at the top of a picture.
pub const beginning_size = 1 << 16

pub fn kind_of(beginning: [u8]) -> FileKind? {
  if beginning.starts_with(any_signature) { return :solution }
  if is_ppm(beginning) or is_svg(beginning) { :picture } else { none }
}

// P6 or P3 is followed by the width, or by a comment.
fn is_ppm(beginning: [u8]) -> Bool {
  ['P', '3' | '6', gap, ..] = beginning else return false
  gap.is_space() and beginning[2..].trim_start() is ['0'..='9' | '#', ..]
}

fn is_svg(beginning: [u8]) -> Bool {
  root = after_prolog(beginning.strip_prefix("\u{feff}") else beginning) else return false
  rest = root.strip_prefix("<svg") else root.strip_prefix("<!DOCTYPE svg") else return false
  rest.first() is some(next) and (next.is_space() or next is '>' | '/' | ':' | '[')
}

// Skips the declarations and comments at the top of some XML. It's none if one of them has no end.
fn after_prolog(xml: [u8]) -> [u8]? {
  var rest = xml.trim_start()
  while rest.starts_with("<?") or rest.starts_with("<!--") {
    (_, after) = rest.cut_bytes(if rest.starts_with("<?") { "?>" } else { "-->" })
    rest = (try after).trim_start()
  }

  rest
}
