// Finds exactly how much of a patch is open to the light from one direction, by cutting the shadow
// of each stone out of it. No beam is too thin for that, as it can be for a sample of rays.
import vectors { Vec2, vec2 }
import ./grid { Grid }
import ./patch { Patch, face_width }
import ./ray { Ray, Vector, Walk, cast, to_vector }
import ./sealed { is_sealed }
import ./space { Cell, Face }

// As a share of a face. Rounding leaves less than this between two shadows that meet.
const sliver = 1e-9

// The share of the patch from which a ray in this direction leaves the structure.
pub fn open_share(grid: Grid, patch: Patch, direction: Vector) -> F64 {
  claim if is_sealed(grid, patch.face.cell) { result == 0.0 }

  beam = Beam.onto(patch.face, direction) else return 0.0
  whole = beam.outline(patch)
  var share = 0.0
  for piece in unshaded(grid, patch, beam) {
    // A ray has the last word, so no rounding in the shadows can light a sealed chamber.
    spot = beam.spot_in(piece)
    origin = Patch { face: patch.face }.point(spot.x, spot.y)
    if cast(grid, patch.face.cell, Ray { origin, direction }) is none {
      share += beam.area(piece) / beam.area(whole)
    }
  }

  share
}

fn unshaded(grid: Grid, patch: Patch, beam: Beam) -> List<Piece> {
  var pieces: List<Piece> = [beam.outline(patch)]
  var walk = Walk(patch.face.cell, Ray { origin: patch.point(0.0, 0.0), direction: beam.direction })
  var along = patch.face
  while grid.bounds.has(along.cell) and not pieces.is_empty() {
    // No ray from the patch is over a cell further along either edge than the one from its corner.
    for near in 0..4 {
      cell = along.moved(near % 2, near / 2).cell
      if not grid.is_open(cell) { beam.cut_out(beam.shadow_of(cell), edit pieces) }
    }

    along.cell = along.cell.minus(walk.advance().1.normal)
  }

  pieces
}

data Span { low: F64, high: F64 }

fn Span.between(a: F64, b: F64) -> Span { Span { low: min(a, b), high: max(a, b) } }

fn Span.width(self) -> F64 { @high - @low }

fn Span.plus(self, other: Span) -> Span { Span { low: @low + other.low, high: @high + other.high } }

fn Span.times(self, factor: F64) -> Span { Span.between(@low * factor, @high * factor) }

fn Span.overlap(self, other: Span) -> Span {
  Span { low: max(@low, other.low), high: min(@high, other.high) }
}

// Every side of a cube's shadow runs along one of the face's edges, or else the way the light does.
// So a piece of a face is all that lies in three spans: along u, along v, and across the light.
type Piece = [Span; 3]

// Light from one direction, as a face receives it. Lengths are in cells, from the face's corner.
data Beam {
  face: Face,
  direction: Vector,
  drift: Vec2<F64>,   // how far a stone's shadow moves for each cell that it is from the face
  across: Vec2<F64>,  // at right angles to that
}

// There's none if the light is behind the face.
fn Beam.onto(face: Face, direction: Vector) -> Beam? {
  slant = direction.dot(to_vector(face.facing.normal))
  if slant <= 0.0 { return none }

  (u, v) = (direction.dot(to_vector(face.facing.u)), direction.dot(to_vector(face.facing.v)))
  across = vec2(v, -u).normalize() else vec2(1.0, 0.0)
  Beam { face, direction, drift: vec2(-u / slant, -v / slant), across }
}

fn Beam.rectangle(self, u: Span, v: Span) -> Piece {
  [u, v, u.times(@across.x).plus(v.times(@across.y))]
}

fn Beam.outline(self, patch: Patch) -> Piece {
  (u, v) = (sixteenths(patch.u, patch.width), sixteenths(patch.v, patch.width))
  @rectangle(u, v)
}

fn sixteenths(start: Int, width: Int) -> Span {
  Span { low: F64(start), high: F64(start + width) }.times(1.0 / F64(face_width))
}

fn Beam.shadow_of(self, cell: Cell) -> Piece {
  offset = to_vector(cell.minus(@face.cell))
  facing = @face.facing
  (u, v) = (cell_span(offset, facing.u), cell_span(offset, facing.v))
  away = cell_span(offset, facing.normal)
  [u.plus(away.times(@drift.x)), v.plus(away.times(@drift.y)), @rectangle(u, v)[2]]
}

fn cell_span(offset: Vector, step: Cell) -> Span {
  low = offset.dot(to_vector(step))
  Span { low, high: low + 1.0 }
}

fn Beam.cut_out(self, shadow: Piece, edit pieces: List<Piece>) {
  for at in reverse 0..pieces.size {
    [u, v, strip] = pieces[at]
    shaded = [u.overlap(shadow[0]), v.overlap(shadow[1]), strip.overlap(shadow[2])]
    if @area(shaded) <= sliver { continue }

    // What lies beyond each of the shadow's six sides in turn is a new piece.
    var rest = pieces.swap_remove(at)
    for way in 0..3 {
      Span { low, high } = rest[way]
      for beyond in [Span { low, high: shaded[way].low }, Span { low: shaded[way].high, high }] {
        rest[way] = beyond
        if @area(rest) > sliver { pieces.push(rest) }
      }

      rest[way] = shaded[way]
    }
  }
}

fn Beam.area(self, piece: Piece) -> F64 {
  [u, v, strip] = piece
  if u.width() <= 0.0 or v.width() <= 0.0 or strip.width() <= 0.0 { return 0.0 }

  u.width() * v.width() * (@share_before(u, v, strip.high) - @share_before(u, v, strip.low))
}

// The share of a rectangle that comes before a line that runs the way the light does.
fn Beam.share_before(self, u: Span, v: Span, line: F64) -> F64 {
  all = @rectangle(u, v)[2]
  if line <= all.low { return 0.0 }
  if line >= all.high { return 1.0 }

  // The line cuts off the first corner, or the last, or else crosses two opposite sides.
  sides = Span.between(u.times(@across.x).width(), v.times(@across.y).width())
  (before, after) = (line - all.low, all.high - line)
  if before < sides.low { return before * before / (2.0 * sides.low * sides.high) }
  if after < sides.low { return 1.0 - after * after / (2.0 * sides.low * sides.high) }
  (before - sides.low / 2.0) / sides.high
}

// A point inside a piece, on the diagonal of its rectangle that crosses the light.
fn Beam.spot_in(self, piece: Piece) -> Vec2<F64> {
  [u, v, strip] = piece
  all = @rectangle(u, v)[2]
  inside = strip.overlap(all)
  from_middle = (inside.low + inside.high - all.low - all.high) / (2.0 * all.width())
  vec2(
    u.low + u.width() * (0.5 + from_middle * @across.x.sign()),
    v.low + v.width() * (0.5 + from_middle * @across.y.sign()),
  )
}
