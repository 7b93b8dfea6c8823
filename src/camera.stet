// Where a picture is taken from, and what its rays meet.
import vectors { vec3 }
import ./grid { Material, Grid }
import ./ray { Hit, Ray, Vector, cast, to_vector }
import ./sealed { is_sealed }
import ./space { Cell, Direction, Region }

pub type Camera { pub readonly eye: Vector, forward: Vector, right: Vector, up: Vector }

// `angle` is the field of view across the picture's shorter side, in degrees. There's no camera if
// the eye is at the target. One that looks straight up or down has east on its right.
pub fn Camera.aimed(eye: Vector, target: Vector, angle: F64) -> Camera? {
  forward = try (target - eye).normalize()
  right = forward.cross(vec3(0.0, 0.0, 1.0)).normalize() else vec3(1.0, 0.0, 0.0)
  spread = (angle / 2.0).to_radians().tan()
  Camera { eye, forward, right: right.scale(spread), up: right.cross(forward).scale(spread) }
}

// The picture's shorter side runs from -1 to 1.
pub fn Camera.ray(self, right: F64, up: F64) -> Ray {
  Ray {
    origin: @eye,
    direction: (@forward + @right.scale(right) + @up.scale(up)).normalize_or_zero(),
  }
}

// In cells. It's too little to see, but isn't lost to rounding at the far end of any structure.
const hair = 1e-6

// Moves a camera that touches stone or water a hair's breadth into the air, without turning it.
// There's none if it touches no air. All that isn't `shown` counts as air.
pub fn Camera.in_open_air(self, grid: Grid, shown: Region) -> Camera? {
  touched = cells_touching(@eye)
  solid = touched.filter(cell => shown.has(cell) and not grid.is_open(cell))
  if solid.is_empty() { return self }

  // On the edge of a step, the cell farthest from the stone has a view of both tread and riser.
  air = touched.filter(cell => not solid.has(cell))
  clearest = try air.max_by(
    cell => (
      shown.has(cell),
      solid.sum(other => steps_between(cell, other)),
      to_vector(cell).dot(@forward),
    )
  )
  corner = to_vector(clearest)
  eye = @eye.max(corner.map(low => low + hair)).min(corner.map(low => low + 1.0 - hair))
  Camera { ..self, eye }
}

// A point is inside one cell, or else on a wall of two, an edge of four or a corner of eight.
fn cells_touching(point: Vector) -> List<Cell> {
  low = to_cell(point.map(place => place.ceil() - 1.0))
  high = to_cell(point.map(place => place.floor() + 1.0))
  var cells = List<Cell>()
  Region { low, high }.each_cell(cell => cells.push(cell))
  cells
}

fn to_cell(corner: Vector) -> Cell {
  whole =
    [corner.x, corner.y, corner.z].map(place => place.to_int() else panic("no camera is that far"))
  Cell(whole[0], whole[1], whole[2])
}

fn steps_between(a: Cell, b: Cell) -> Int {
  (a.x - b.x).abs() + (a.y - b.y).abs() + (a.z - b.z).abs()
}

pub fn center_of(region: Region) -> Vector { to_vector(region.low.plus(region.high)).scale(0.5) }

// A place to one side of a region, and a little askew, from which all of it is in view.
pub fn overlook(region: Region, side: Direction, angle: F64) -> Vector {
  normal = to_vector(side.normal)
  askew = if normal.z == 0.0 {
    vec3(0.35 * normal.y, 0.35 * normal.x, 0.5)
  } else {
    vec3(0.0, -0.55, 0.0)
  }

  away = (normal + askew).normalize_or_zero()
  square_on = Camera.aimed(away, Vector.zero(), 90.0) else panic("askew never cancels the normal")
  spread = (angle / 2.0).to_radians().tan()

  // Steps back until each corner is in the frame.
  var distance = 0.0
  Region { low: Cell(0, 0, 0), high: Cell(2, 2, 2) }.each_cell(which => {
    corner = (to_vector(which) - vec3(0.5, 0.5, 0.5)).times(to_vector(region.extent()))
    off_center = max(corner.dot(square_on.right).abs(), corner.dot(square_on.up).abs())
    distance = max(distance, corner.dot(away) + off_center / spread)
  })

  center_of(region) + away.scale(distance)
}

// What is left of a region once all that lies to one side of a plane is taken away. That may be
// nothing.
pub fn cut_away(region: Region, side: Direction, at: Int) -> Region? {
  var left = region
  match side {
    :east => left.high.x = at
    :west => left.low.x = at
    :north => left.high.y = at
    :south => left.low.y = at
    :up => left.high.z = at
    :down => left.low.z = at
  }

  left = left.overlap(region)
  if left.is_empty() { none } else { left }
}

pub type Seen =
  | surface(Hit)
  | cut(Material)  // stone or water that a cutaway has sliced through
  | nothing

pub spec fn Seen.is_sealed_in(self, grid: Grid) -> Bool {
  self is :surface(hit) and is_sealed(grid, hit.face.cell)
}

// Follows a ray from anywhere, as if only the `shown` part of the grid's bounds were there.
pub fn look(grid: Grid, shown: Region, ray: Ray) -> Seen {
  entry = ray.at(distance_to(shown, ray) else return :nothing)

  // The entry is on the region's boundary, so its floor may be a cell outside.
  cell = Cell(
    entry.x.floor().to_int_clamped(shown.low.x, shown.high.x - 1),
    entry.y.floor().to_int_clamped(shown.low.y, shown.high.y - 1),
    entry.z.floor().to_int_clamped(shown.low.z, shown.high.z - 1),
  )
  if not grid.is_open(cell) { return :cut(grid.material_at(cell)) }

  hit = cast(grid, cell, Ray { ..ray, origin: entry }) else return :nothing
  if shown.has(hit.face.cell_behind()) { :surface(hit) } else { :nothing }
}

// How far a ray goes before it's inside a region, or none if it misses.
pub fn distance_to(region: Region, ray: Ray) -> F64? {
  var enters = 0.0, leaves = F64.infinity()
  for axis in 0..3 {
    to_low = (to_vector(region.low) - ray.origin).component(axis)
    to_high = (to_vector(region.high) - ray.origin).component(axis)
    speed = ray.direction.component(axis)
    if speed != 0.0 {
      enters = max(enters, min(to_low / speed, to_high / speed))
      leaves = min(leaves, max(to_low / speed, to_high / speed))
    } else if to_low > 0.0 or to_high < 0.0 {
      return none
    }
  }

  if enters < leaves { enters } else { none }
}
