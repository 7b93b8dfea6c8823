// How each surface looks: the saved light, blended between patches, in the color of its stone.
import parallel
import shading { Rgb, black, rgb }
import ./light { Channel, Flux, Received, reflectance, to_lux }
import ./patch { face_width, position_on }
import ./ray { Hit }
import ./solve { Solution }
import ./space { Face }

// `corners` has the lux that leaves each patch at its four corners, with u changing fastest.
pub type Glow { pub readonly solution: read Solution, corners: List<[Rgb; 4]> }

// Sunlight is blended only on patches this narrow, or a shadow's edge would smear over whole faces.
const sun_blend_width = 2

pub fn Glow.new(solution: Solution) -> Glow {
  corners = parallel.filled_by(solution.light.size, position => {
    var glows = [black; 4]
    for corner in 0..4 { glows[corner] = corner_glow(solution, position, corner) }
    glows
  })

  Glow { solution, corners }
}

pub fn Glow.at(self, hit: Hit) -> Rgb {
  position = @solution.mesh.struck_by(hit)
  patch = @solution.mesh.patches[position]
  (u, v) = position_on(hit.face, hit.point)
  along_u = shading.saturate(F32((u - F64(patch.u)) / F64(patch.width)))
  along_v = shading.saturate(F32((v - F64(patch.v)) / F64(patch.width)))
  corners = @corners[position]
  corners[0].mix(corners[1], along_u).mix(corners[2].mix(corners[3], along_u), along_v)
}

pub fn by_channel(level: fn(Channel) -> F64) -> Rgb {
  rgb(F32(level(:red)), F32(level(:green)), F32(level(:blue)))
}

// Averages the patches that meet at a corner. A wider one cast more rays, so it counts for more.
fn corner_glow(solution: Solution, position: Size, corner: Int) -> Rgb {
  patch = solution.mesh.patches[position]
  (u, v) = (patch.u + corner % 2 * patch.width, patch.v + corner / 2 * patch.width)
  var total = black, total_weight = F32(0)
  for side in 0..4 {
    other = patch_near(solution, patch.face, u - side % 2, v - side / 2) else continue
    weight = F32(solution.mesh.patches[other].width)
    sun = lux_on(
      solution,
      if patch.width <= sun_blend_width { other } else { position },
      light => light.sun,
    )
    soft =
      lux_on(solution, other, light => light.sky) + lux_on(solution, other, light => light.bounced)
    total += (sun + soft) * weight
    total_weight += weight
  }

  color = solution.grid.color_of(patch.face)
  total.times(by_channel(channel => F64(reflectance(color, channel)) / 1000.0 / F64(total_weight)))
}

// Finds the patch at a spot that may be just past the face's edge, if the same surface goes on
// there.
fn patch_near(solution: Solution, face: Face, u: Int, v: Int) -> Size? {
  (step_u, step_v) = (u.floor_div(face_width), v.floor_div(face_width))

  // Two faces that touch only at a corner may be in different rooms.
  grid = solution.grid
  if not grid.is_exposed(face.moved(step_u, 0)) and not grid.is_exposed(face.moved(0, step_v)) {
    return none
  }

  solution.mesh.find(face.moved(step_u, step_v), u.floor_mod(face_width), v.floor_mod(face_width))
}

fn lux_on(solution: Solution, position: Size, part: fn(Received) -> Flux) -> Rgb {
  area = solution.mesh.patches[position].area()
  by_channel(channel => to_lux(part(solution.light[position][Int(channel)]), area))
}
