// The file that holds a day's light: a signature, a Heading, and then each hour's own light file.
// Each of those pieces follows its size, so only one hour has to be in memory at a time.
import bytes { Bytes }
import io
import ./day { Day, Hour }
import ./design { Design }
import ./light_file { day_signature, with_checksum }
import ./solve { Solution }

// Two days can round to the same sun and sky at some hour, so the hours alone wouldn't show every
// change to the scene.
data Heading { design: Design, day: Day }

Heading is Bytes { is_saved = true }

// If any hour fails, the file stays as it was.
pub fn save<E>(
  path: Path,
  design: Design,
  day: Day,
  solve_hour: fn(Hour, Design) -> Solution fails E,
) {
  io.save_with(path, add => {
    add(day_signature)
    add_piece(with_checksum(bytes.encode(Heading { design, day })), add)
    for hour in 0..24 {
      lit = day.design_at(design, hour) else continue
      add_piece(light_file.encode(solve_hour(hour, lit)), add)
    }
  })
}

fn add_piece(piece: [u8], add: fn([u8]) fails io.Error) {
  add(u64(piece.size).be_bytes())
  add(piece)
}
