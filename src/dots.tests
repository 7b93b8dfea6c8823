import ./camera { cut_away }
import ./samples { Cave, Place, cube_with, is_walled_in, solved }
import ./space { Direction }

test "at night the fill lights each surface that isn't walled in, and no other dot" (
  cave: Cave,
  level: Place,
  side: Direction,
  fill: Lux,
) {
  solution = solved("{cube_with(cave.holes())}water {level} #ffffff\nsky 0", splits: 0)
  grid = solution.grid
  sheet = Sheet(cut_away(grid.bounds, side, 2) else panic("half is left"), side)
  (unlit, filled) = (Glow(solution), Glow(solution, fill))
  for at in 0..36 {
    seen = look(grid, sheet.shown, sheet.ray(F64(at % 6) + 0.5, F64(at / 6) + 0.5))
    is_lit = fill > 0
      and seen is :surface(hit)
      and not is_walled_in(hit.face.cell, cell => not grid.is_open(cell))
    expected = if is_lit { "#cacaca" } else { hex(color_of(seen, unlit, Exposure(none, 0))) }
    expect hex(color_of(seen, filled, Exposure(none, fill))) == expected
  }
}
