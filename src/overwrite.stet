// Decides which files a command may replace: never its own input, and only an empty file or one of
// the kind that it's saving. A file's kind is told by how it begins.
import cli
import io
import ./light_file { any_signature }
import ./refusal { Refusal }

pub table FileKind | description: Str {
  solution         | "a saved solution"
  picture          | "a PPM or an SVG"
}

pub fn require_different(input: cli.File, output: cli.File) {
  if io.is_same_file(input.path(), output.path()) {
    fail Refusal("saving {output.text()} would overwrite {input.text()}")
  }
}

// These are added to and never replaced, even when the shell has sent them to a file.
const standard_streams: [Str; 4] = ["/dev/stdout", "/dev/stderr", "/dev/fd/1", "/dev/fd/2"]

// Refuses a file that holds anything but the kind of thing that is about to be saved in it. A pipe
// or a device holds nothing, and mustn't be read.
pub fn require_replaceable(output: cli.File, kind: FileKind) {
  if standard_streams.has(output.text()) { return }
  stat = io.stat(output.path()) else return
  if stat.kind is not :file or stat.size == 0 { return }

  var beginning = List<u8>()
  io.open(output.path()).read_with(max_bytes: beginning_size, chunk => beginning.extend(chunk))
  if kind_of(beginning) != kind {
    fail Refusal("won't overwrite {output.text()}, which isn't {kind.description}")
  }
}

// This leaves room for the comments that other programs put at the top of a picture.
const beginning_size = 1 << 16

fn kind_of(beginning: [u8]) -> FileKind? {
  if beginning.starts_with(any_signature) { return :solution }
  if is_ppm(beginning) or is_svg(beginning) { :picture } else { none }
}

// P6 or P3 is followed by the width, or by a comment.
fn is_ppm(beginning: [u8]) -> Bool {
  ['P', '3' | '6', gap, ..] = beginning else return false
  gap.is_space() and beginning[2..].trim_start() is ['0'..='9' | '#', ..]
}

fn is_svg(beginning: [u8]) -> Bool {
  root = after_prolog(beginning.strip_prefix("\u{feff}") else beginning) else return false
  rest = root.strip_prefix("<svg") else root.strip_prefix("<!DOCTYPE svg") else return false
  rest.first() is some(next) and (next.is_space() or next is '>' | '/' | ':' | '[')
}

// Skips the declarations and comments at the top of some XML. It's none if one of them has no end.
fn after_prolog(xml: [u8]) -> [u8]? {
  var rest = xml.trim_start()
  while rest.starts_with("<?") or rest.starts_with("<!--") {
    (_, after) = rest.cut_bytes(if rest.starts_with("<?") { "?>" } else { "-->" })
    rest = (try after).trim_start()
  }

  rest
}
