// The file that holds a day's light: a signature, a Heading, and then each hour's own light file.
// Each of those pieces follows its size, so only one hour has to be in memory at a time.
import bytes { Bytes }
import io
import ./day { Day, Hour }
import ./design { Design }
import ./light_file {
  Unusable, check_unchanged, checked_body, day_signature, with_signature_and_checksum,
  why_signature_differs,
}

// Two days can round to the same sun and sky at some hour, so the hours alone wouldn't show every
// change to the scene.
data Heading { design: Design, day: Day }

Heading is Bytes { is_saved = true }

// `solve_hour` returns an hour's light file. If any hour fails, the file at `path` stays as it was.
pub fn save<E>(
  path: Path,
  design: Design,
  day: Day,
  solve_hour: fn(Hour, Design) -> List<u8> fails E,
) {
  claim never uses files except [io.save_with, solve_hour]
  claim before io.save_with(target, _, _) { identical(target, path) }
  claim if succeeds { io.save_with returned _ }
  claim before add_piece(piece, _) { add_piece called or piece == heading(design, day) }

  io.save_with(path, add => {
    add(day_signature)
    add_piece(heading(design, day), add)
    for hour in 0..24 {
      lit = day.design_at(design, hour) else continue
      add_piece(solve_hour(hour, lit), add)
    }
  })
}

fn heading(design: Design, day: Day) -> List<u8> {
  with_signature_and_checksum(bytes.encode(Heading { design, day }))
}

fn add_piece(piece: [u8], add: fn([u8]) fails io.Error) {
  add(u64(piece.size).be_bytes())
  add(piece)
}

// Returns the light file of one of the day's hours.
pub fn read_hour(path: Path, design: Design, day: Day, wanted: Hour) -> List<u8> {
  var found: List<u8>? = none
  each_hour(path, design, day, (hour, _, piece) => {
    if hour == wanted { found = piece }
  })

  found else panic("the wanted hour is one of the day's")
}

// Passes on each hour in turn, with its design and its light file. It fails if any hour is damaged.
pub fn each_hour<E>(
  path: Path,
  design: Design,
  day: Day,
  visit: fn(Hour, Design, [u8]) fails E | Unusable,
) {
  claim before io.open(opened) { identical(opened, path) }
  claim before check_heading(piece, _, _) {
    last Reader.read_piece returned first and piece == first
  }

  var reader = Reader { file: io.open(path) }
  start = reader.read(day_signature.size) else fail Unusable.not_light
  if start != day_signature.bytes { fail why_signature_differs(start) }
  check_heading(reader.read_piece(), design, day)

  for hour in 0..24 {
    lit = day.design_at(design, hour) else continue
    piece = reader.read_piece()
    _ = checked_body(piece)
    visit(hour, lit, piece)
  }

  if reader.read(1) is not none { fail Unusable.damaged }
}

fn check_heading(piece: [u8], design: Design, day: Day) {
  saved = bytes.try_decode<Heading>(checked_body(piece)) else fail Unusable.damaged
  check_unchanged(saved.design, design)
  if saved.day != day { fail Unusable.day_changed }
}

// Changing the day, or anything else that the light depends on, makes every hour out of date.
pub proof fn a_change_invalidates(design: Design, day: Day, new_design: Design, new_day: Day) {
  claim if check_heading(heading(design, day), new_design, new_day) returns _ {
    new_design == design and new_day == day
  }
}

type Reader { file: io.File, at: Size = 0 }

fn Reader.read_piece(edit self) -> List<u8> {
  claim if succeeds { last Reader.read returned some(piece) and result == piece }

  prefix = @read(8) else fail Unusable.damaged
  size = Size.of(prefix.be64(0) else panic("eight bytes were read")) else fail Unusable.damaged
  @read(size) else fail Unusable.damaged
}

// A pipe gives no more than this at once. It also keeps a damaged size from filling the memory.
const max_chunk = 1 << 20

// Returns the next bytes, or none if the file ends first.
fn Reader.read(edit self, size: Size) -> List<u8>? {
  claim every whole: List<u8> {
    if succeeds and size > 0 and result is some(next) and io.holds(@file.name, whole) {
      @at == old @at + size and @at <= whole.size and next == whole[old @at..@at]
    }
  }

  var contents = List<u8>()
  while contents.size < size {
    contents.append(try @file.read_exact(@at + contents.size, min(size - contents.size, max_chunk)))
  }

  @at += size
  contents
}
