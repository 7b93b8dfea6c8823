// Spreads rays evenly over all that a patch can see.
import math { tau }
import random
import ./patch { Patch }
import ./ray { Ray, Vector, to_vector }
import ./space { Direction }

// Each ray stands for an equal share of the light that could fall on a matte surface. Every fan has
// the same even pattern, but a seed shifts it, so that neighbors' errors don't line up as stripes.
pub type Fan { pub readonly count: Size, tilt: F64, turn: F64, u: F64, v: F64 }

// Multiples of these irrational numbers fall evenly between 0 and 1, and out of step with each
// other.
const turn_step = 0.6180339887498949
const u_step = 0.7548776662466927
const v_step = 0.5698402909980532

pub fn Fan.new(count: Size, seed: Int) -> Fan {
  var rng = random.new(seed)
  Fan { count, tilt: rng.float(), turn: rng.float(), u: rng.float(), v: rng.float() }
}

// The pattern itself, as points that are spread evenly over a unit square.
pub fn Fan.point(self, number: Size) -> (F64, F64) {
  ((F64(number) + @tilt) / F64(@count), fraction(@turn + F64(number) * turn_step))
}

pub fn Fan.direction(self, facing: Direction, number: Size) -> Vector {
  (sine_squared, turns) = @point(number)
  angle = tau * turns
  sideways = to_vector(facing.u).scale(angle.cos()) + to_vector(facing.v).scale(angle.sin())
  sideways.scale(sine_squared.sqrt()) + to_vector(facing.normal).scale((1.0 - sine_squared).sqrt())
}

pub fn Fan.ray(self, patch: Patch, number: Size) -> Ray {
  origin = patch.point(fraction(@u + F64(number) * u_step), fraction(@v + F64(number) * v_step))
  Ray { origin, direction: @direction(patch.face.facing, number) }
}

fn fraction(x: F64) -> F64 { x - x.floor() }
