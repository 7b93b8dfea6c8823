// The light that comes straight from the sun, and where its shadows end.
import vectors { vec3 }
import ./beam { open_share }
import ./design { Sun }
import ./grid { Grid }
import ./patch { Patch }
import ./ray { Vector, to_vector }
import ./sealed { is_sealed }

// The average lux that the sun casts on a patch.
pub fn sunlight(grid: Grid, sun: Sun, patch: Patch) -> F64 {
  claim if is_sealed(grid, patch.face.cell) { result == 0.0 }

  lit = open_share(grid, patch, toward(sun))
  if lit == 0.0 { 0.0 } else { F64(sun.lux) * slant(sun, patch) * lit }
}

pub fn has_shadow_edge(grid: Grid, sun: Sun, patch: Patch) -> Bool {
  sun.lux > 0 and 0.0 < open_share(grid, patch, toward(sun)) < 1.0
}

// The cosine of the sun's angle from the patch's normal.
fn slant(sun: Sun, patch: Patch) -> F64 { toward(sun).dot(to_vector(patch.face.facing.normal)) }

fn toward(sun: Sun) -> Vector {
  (bearing, elevation) = (F64(sun.bearing).to_radians(), F64(sun.elevation).to_radians())
  direction =
    vec3(bearing.sin() * elevation.cos(), bearing.cos() * elevation.cos(), elevation.sin())

  // The sine of 180 degrees comes out just above 0, but a sun due south doesn't light east walls.
  direction.map(part => if part.abs() < 1e-12 { 0.0 } else { part })
}
