// Spreads rays evenly over all that a patch can see.
import math { pi, tau }
import random
import vectors { vec3 }
import ./patch { Patch }
import ./ray { Ray, Vector, to_vector }
import ./space { Direction }

// Each ray stands for an equal share of the light that could fall on a matte surface. Every fan has
// the same even pattern, but a seed shifts it, so that neighbors' errors don't line up as stripes.
pub type Fan { pub readonly count: Size, tilt: F64, turn: F64, u: F64, v: F64 }

// Multiples of these irrational numbers fall evenly between 0 and 1, and out of step with each
// other.
const turn_step = 0.6180339887498949
const u_step = 0.7548776662466927
const v_step = 0.5698402909980532

pub fn Fan.new(count: Size, seed: Int) -> Fan {
  var rng = random.new(seed)
  Fan { count, tilt: rng.float(), turn: rng.float(), u: rng.float(), v: rng.float() }
}

pub fn Fan.direction(self, facing: Direction, number: Size) -> Vector {
  sine_squared = (F64(number) + @tilt) / F64(@count)
  angle = tau * fraction(@turn + F64(number) * turn_step)
  sideways = to_vector(facing.u).scale(angle.cos()) + to_vector(facing.v).scale(angle.sin())
  sideways.scale(sine_squared.sqrt()) + to_vector(facing.normal).scale((1.0 - sine_squared).sqrt())
}

pub fn Fan.ray(self, patch: Patch, number: Size) -> Ray {
  origin = patch.point(fraction(@u + F64(number) * u_step), fraction(@v + F64(number) * v_step))
  Ray { origin, direction: @direction(patch.face.facing, number) }
}

// Another spread of rays, for a floor. They crowd toward the zenith, and toward the lines that run
// north and east through it, to find a hole or a slot one cell wide that is `height` cells
// overhead. Returns a direction and the share of the sky that it stands for, or none if it's not in
// the sky.
pub fn Fan.overhead(self, height: Int, number: Size) -> (Vector, F64)? {
  (x, width) = crowded((F64(number) + @tilt) / F64(@count), height)
  (y, length) = crowded(fraction(@turn + F64(number) * turn_step), height)
  sine_squared = x * x + y * y
  if sine_squared >= 1.0 { return none }

  // A floor's view of the sky is in proportion to area on this disk.
  (vec3(x, y, (1.0 - sine_squared).sqrt()), width * length / (pi * F64(@count)))
}

// Stretches 0..1 over -1..1, most thickly within 1 / `height` of the middle. Returns where a point
// goes, and how much it's stretched there.
fn crowded(point: F64, height: Int) -> (F64, F64) {
  reach = F64(height).asinh()
  along = (2.0 * point - 1.0) * reach
  (along.sinh() / F64(height), 2.0 * reach * along.cosh() / F64(height))
}

// The middle of one tile, when a unit square is tiled `across` by `across`.
pub fn lattice_point(number: Int, across: Int) -> (F64, F64) {
  ((F64(number % across) + 0.5) / F64(across), (F64(number / across) + 0.5) / F64(across))
}

fn fraction(x: F64) -> F64 { x - x.floor() }
