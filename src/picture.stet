// Draws a solution in perspective, as a PPM file. It only reads the light that was solved.
import parallel
import shading { Rgb, black }
import ./camera { Camera, look }
import ./fan { lattice_point }
import ./film { cut_color, develop, meter, paper, to_color }
import ./glow { Glow, by_channel }
import ./patch { position_on }
import ./ray { Hit, Ray, Vector, cast }
import ./solve { Solution }
import ./space { Region }

pub type Pixels = Int where 1 <= it <= 16_384

pub data Shot {
  camera: Camera,
  shown: Region,
  width: Pixels,
  height: Pixels,
  exposure: F32? = none,
  outlines_patches: Bool = false,
}

const samples_across = 3  // Each pixel is the average of this many rays, squared.
const meter_samples_across = 48

pub fn draw(solution: Solution, shot: Shot) -> List<u8> {
  glow = Glow(solution)
  exposure = shot.exposure else metered_exposure(glow, shot)
  var file = copy "P6\n{shot.width} {shot.height}\n255\n".bytes
  for row in parallel.filled_by(shot.height, y => draw_row(glow, shot, exposure, y)) {
    file.extend(row)
  }

  file
}

fn draw_row(glow: Glow, shot: Shot, exposure: F32, y: Int) -> List<u8> {
  samples = samples_across * samples_across
  var row = List<u8>()
  for x in 0..shot.width {
    var total = black
    for sample in 0..samples {
      (right, down) = lattice_point(sample, samples_across)
      total += shade(glow, shot, exposure, shot.ray(F64(x) + right, F64(y) + down))
    }

    color = to_color(total * (1.0 / F32(samples)))
    row.extend([color.red, color.green, color.blue])
  }

  row
}

fn metered_exposure(glow: Glow, shot: Shot) -> F32 {
  var glows = List<Rgb>()
  for sample in 0..meter_samples_across * meter_samples_across {
    (right, down) = lattice_point(sample, meter_samples_across)
    ray = shot.ray(right * F64(shot.width), down * F64(shot.height))
    if look(glow.solution.grid, shot.shown, ray) is :surface(hit) { glows.push(glow.at(hit)) }
  }

  meter(glows)
}

fn shade(glow: Glow, shot: Shot, exposure: F32, ray: Ray) -> Rgb {
  match look(glow.solution.grid, shot.shown, ray) {
    :surface(hit) => {
      color = develop(with_reflection(glow, hit, ray.direction), exposure)
      if shot.outlines_patches and is_on_outline(glow.solution, hit) { color * 0.15 } else { color }
    }
    :cut(fill) => cut_color(fill)
    :nothing => {
      above_horizon = shading.smoothstep(0.0, 0.25, F32(ray.direction.z))
      paper.mix(develop(sky_glow(glow.solution), exposure), above_horizon)
    }
  }
}

// Still water mirrors what is above it, the more so at a low angle (Schlick's approximation).
fn with_reflection(glow: Glow, hit: Hit, direction: Vector) -> Rgb {
  grid = glow.solution.grid
  if hit.face.facing is not :up or grid.fill_at(hit.face.cell_behind()) is not :water(_) {
    return glow.at(hit)
  }

  mirrored = Ray { origin: hit.point, direction: Vector { ..direction, z: -direction.z } }
  image = if cast(grid, hit.face.cell, mirrored) is some(above) {
    glow.at(above)
  } else {
    sky_glow(glow.solution)
  }

  glow.at(hit).mix(image, F32(0.02 + 0.98 * (1.0 + direction.z).powi(5)))
}

fn sky_glow(solution: Solution) -> Rgb {
  by_channel(channel => F64(solution.design.sky) * channel.sky_tint)
}

fn is_on_outline(solution: Solution, hit: Hit) -> Bool {
  patch = solution.mesh.patches[solution.mesh.struck_by(hit)]
  (u, v) = position_on(hit.face, hit.point)
  min(u - F64(patch.u), v - F64(patch.v)) < 0.4
}

// The ray through a point of the picture, in pixels from its top left corner.
fn Shot.ray(self, x: F64, y: F64) -> Ray {
  shorter = F64(min(@width, @height))
  @camera.ray((2.0 * x - F64(@width)) / shorter, (F64(@height) - 2.0 * y) / shorter)
}
