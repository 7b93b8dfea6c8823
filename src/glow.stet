// How each surface looks: the saved light, blended between patches, in the color of its stone,
// and any fill light.
import parallel
import shading { Rgb, black, rgb }
import ./design { Lux }
import ./film { Shine }
import ./grid { SealedAir }
import ./light { Channel, Flux, Received, Reflectance, reflectance, to_lux }
import ./patch { face_width, position_on }
import ./ray { Hit }
import ./sealed { is_sealed, stays_sealed }
import ./sight { is_shut_in }
import ./solve { Solution }
import ./space { Face }

pub type Glow {
  pub readonly solution: read Solution,
  corners: List<[Rgb; 4]>,  // the lux that leaves each patch's corners, with u changing fastest
  unfilled: SealedAir?,     // where the fill light doesn't reach, if there is one
}
  claim every position in 0..@corners.size {
    if is_dark(@solution, position) {
      every corner in @corners[position] { corner == black }
    }
  }
  claim if @unfilled is some(air) { air.misses_none_in(@solution.grid) }

spec fn is_dark(solution: Solution, position: Int) -> Bool {
  solution.is_black_where_sealed() and is_shut_in(solution.grid, solution.mesh, position)
}

// Sunlight is blended only on patches this narrow, or a shadow's edge would smear over whole faces.
const sun_blend_width = 2

pub fn Glow.new(solution: Solution, fill: Lux = 0) -> Glow {
  claim identical(result.solution, solution)

  corners = parallel.filled_by(solution.light.size, position => {
    var glows = [black; 4]
    for corner in 0..4 { glows[corner] = corner_glow(solution, position, corner) }
    glows
  })

  Glow { solution, corners, unfilled: if fill > 0 { solution.grid.sealed_air() } else { none } }
}

pub fn Glow.shine_at(self, hit: Hit) -> Shine {
  // Neither daylight nor the fill gets into a sealed chamber.
  claim if @solution.is_black_where_sealed() and is_sealed(@solution.grid, hit.face.cell) {
    result == Shine {}
  }

  Shine { daylight: @daylight_at(hit), fill: @fill_reflected_by(hit.face) }
}

fn Glow.fill_reflected_by(self, face: Face) -> Rgb {
  unfilled = @unfilled else return black
  if unfilled.has(face.cell) { return black }

  color = @solution.grid.color_of(face)
  by_channel(channel => F64(reflectance(color, channel)) / 1000.0)
}

// The lux that leaves a surface, without the fill.
pub fn Glow.daylight_at(self, hit: Hit) -> Rgb {
  // Blending brings no light into a sealed chamber.
  claim if @solution.is_black_where_sealed() and is_sealed(@solution.grid, hit.face.cell) {
    result == black
  }

  position = @solution.mesh.struck_by(hit)
  patch = @solution.mesh.patches[position]
  (u, v) = position_on(hit.face, hit.point)
  along_u = shading.saturate(F32((u - F64(patch.u)) / F64(patch.width)))
  along_v = shading.saturate(F32((v - F64(patch.v)) / F64(patch.width)))
  corners = @corners[position]
  corners[0].mix(corners[1], along_u).mix(corners[2].mix(corners[3], along_u), along_v)
}

// The lux of daylight that a surface receives, whatever its color.
pub fn Glow.falling_on(self, hit: Hit) -> Rgb {
  lux_on(@solution, @solution.mesh.struck_by(hit), light => light.sun + light.sky + light.bounced)
}

pub fn by_channel(level: fn(Channel) -> F64) -> Rgb {
  rgb(F32(level(:red)), F32(level(:green)), F32(level(:blue)))
}

// Averages the patches that meet at a corner. A wider one cast more rays, so it counts for more.
fn corner_glow(solution: Solution, position: Size, corner: Int) -> Rgb {
  claim if is_dark(solution, position) { result == black }

  patch = solution.mesh.patches[position]
  (u, v) = (patch.u + corner % 2 * patch.width, patch.v + corner / 2 * patch.width)
  var total = black, total_weight = 0
  for side in 0..4 {
    invariant if is_dark(solution, position) { total == black }

    other = patch_near(solution, patch.face, u - side % 2, v - side / 2) else continue
    weight = solution.mesh.patches[other].width
    sun = lux_on(
      solution,
      if patch.width <= sun_blend_width { other } else { position },
      light => light.sun,
    )
    soft =
      lux_on(solution, other, light => light.sky) + lux_on(solution, other, light => light.bounced)
    total += (sun + soft) * F32(weight)
    total_weight += weight
  }

  color = solution.grid.color_of(patch.face)
  rgb(
    reflected(total.r, total_weight, reflectance(color, :red)),
    reflected(total.g, total_weight, reflectance(color, :green)),
    reflected(total.b, total_weight, reflectance(color, :blue)),
  )
}

// What a surface gives back of a weighted total of lux.
fn reflected(total: F32, weight: Int, thousandths: Reflectance) -> F32 {
  require 1 <= weight <= 4 * face_width

  claim if total == 0.0 { result == 0.0 }

  total * F32(F64(thousandths) / 1000.0 / F64(weight))
}

// Finds the patch at a spot that may be just past the face's edge, if the same surface goes on
// there.
fn patch_near(solution: Solution, face: Face, u: Int, v: Int) -> Size? {
  require -1 <= u <= face_width, -1 <= v <= face_width

  claim if solution.is_black_where_sealed()
      and is_sealed(solution.grid, face.cell)
      and result is some(found) {
    solution.is_black_at(found)
  }

  (step_u, step_v) = (u.floor_div(face_width), v.floor_div(face_width))

  // Two faces that touch only at a corner may be in different rooms.
  grid = solution.grid
  (beside_u, beside_v) = (face.moved(step_u, 0), face.moved(0, step_v))
  if not grid.is_exposed(beside_u) and not grid.is_exposed(beside_v) { return none }

  beyond = face.moved(step_u, step_v)

  // The air there is two steps from the face's own, by one side of the corner or by the other.
  proof stays_sealed(grid, face.cell, beside_v.cell)
  proof stays_sealed(grid, face.cell, beside_u.cell)
  proof stays_sealed(grid, beside_u.cell, beyond.cell)
  proof stays_sealed(grid, beside_v.cell, beyond.cell)
  solution.mesh.find(beyond, u.floor_mod(face_width), v.floor_mod(face_width))
}

fn lux_on(solution: Solution, position: Size, part: fn(Received) -> Flux) -> Rgb {
  claim if solution.is_black_at(position) and part(Received {}) == 0 { result == black }

  area = solution.mesh.patches[position].area()
  by_channel(channel => to_lux(part(solution.light[position][Int(channel)]), area))
}
