// Projects a cutaway onto a section's flat sheet, with no perspective.
import ./camera { center_of, look }
import ./grid { Grid }
import ./landings { floor_cells }
import ./ray { Ray, Vector, to_vector }
import ./space { Cell, Direction, Region }

// The flat window through which the structure is seen. It's measured in cells, from its top left.
pub data Sheet { shown: Region, right: Vector, up: Vector, width: F64, height: F64 }

pub fn Sheet.new(shown: Region, side: Direction) -> Sheet {
  up = to_vector(side.v)
  right = up.cross(to_vector(side.normal))
  extent = to_vector(shown.extent())
  (width, height) = (extent.dot(right).abs(), extent.dot(up))
  Sheet { shown, right, up, width, height }
}

pub fn Sheet.ray(self, x: F64, y: F64) -> Ray {
  direction = @up.cross(@right)
  middle = center_of(@shown) + @right.scale(x - @width / 2.0) + @up.scale(@height / 2.0 - y)
  Ray { origin: middle - direction.times(to_vector(@shown.extent())), direction }
}

// Where to mark a landing: on the cell of its floor that is nearest its middle, of those in view.
pub fn Sheet.locate(self, grid: Grid, region: Region) -> (F64, F64)? {
  left = region.overlap(@shown)
  toward_viewer = @right.cross(@up)
  spots = floor_cells(grid, left)
    .map(cell => center_of(Region { low: cell, high: cell.plus(Cell(1, 1, 1)) }))
    .sorted_by(spot => (spot - center_of(left)).length())
  spot = try spots.first_where(
    origin => look(grid, @shown, Ray { origin, direction: toward_viewer }) is :nothing
  )

  offset = spot - center_of(@shown)
  (@width / 2.0 + offset.dot(@right), @height / 2.0 - offset.dot(@up))
}
