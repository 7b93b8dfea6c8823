// Draws a solution in perspective, as a PPM file. It only reads the light that was solved.
import parallel
import shading { Rgb, black }
import ./camera { Camera, look }
import ./design { Color, Lux }
import ./film { Exposure, Meter, Shine, WellLit, cut_color, develop, paper, to_color }
import ./glow { Glow, by_channel }
import ./patch { position_on }
import ./ray { Hit, Ray, Vector, cast }
import ./sealed { is_sealed }
import ./solve { Solution }
import ./space { Region }

pub type Pixels = Int where 1 <= it <= 16_384

pub data Shot {
  camera: Camera,
  shown: Region,
  width: Pixels,
  height: Pixels,
  well_lit: WellLit? = none,  // metered from the view, if it's none
  fill: Lux = 0,
  outlines_patches: Bool = false,
}

const samples_across = 3  // Each pixel is the average of this many rays, squared.
const samples_per_pixel = samples_across * samples_across
const meter_samples_across = 48

// Fewer could miss most of what is lit, such as a shaft's sunlit top.
const enough_lit_samples = 100

pub fn draw(solution: Solution, shot: Shot) -> List<u8> {
  // The file ends with three bytes for each pixel. They're 0 if it shows only a sealed chamber.
  claim result.size >= 3 * shot.width * shot.height
  claim every y in 0..shot.height {
    start = result.size - 3 * shot.width * (shot.height - y)
    is_black_where_sealed(result[start..start + 3 * shot.width], solution, shot, y)
  }

  glow = Glow(solution, shot.fill)
  exposure = Exposure(shot.well_lit else meter_view(glow, shot), shot.fill)
  sky = develop(sky_shine(solution), exposure)
  rows = parallel.filled_by(shot.height, y => draw_row(glow, shot, exposure, sky, y))

  joined("P6\n{shot.width} {shot.height}\n255\n", rows, 3 * shot.width)
}

fn joined(header: [u8], rows: [List<u8>], row_size: Size) -> List<u8> {
  proved require every row in rows { row.size == row_size }

  claim result.size == header.size + row_size * rows.size
  claim every y in 0..rows.size {
    start = header.size + row_size * y
    result[start..start + row_size] == rows[y]
  }

  var file = copy header
  file.reserve(row_size * rows.size)
  for row in rows { file.extend(row) }

  file
}

spec fn is_black_where_sealed(row: [u8], solution: Solution, shot: Shot, y: Int) -> Bool {
  every at in 0..row.size {
    if shows_only_sealed(solution, shot, at / 3, y) { row[at] == 0 }
  }
}

// Each of the pixel's rays ends in a sealed chamber, to which the solution gives no light.
spec fn shows_only_sealed(solution: Solution, shot: Shot, x: Int, y: Int) -> Bool {
  opaque
  0 <= x < shot.width
    and 0 <= y < shot.height
    and solution.is_black_where_sealed()
    and every sample in 0..samples_per_pixel {
      look(solution.grid, shot.shown, shot.sample_ray(x, y, sample)).is_sealed_in(solution.grid)
    }
}

fn draw_row(glow: Glow, shot: Shot, exposure: Exposure, sky: Rgb, y: Int) -> List<u8> {
  claim result.size == 3 * shot.width and is_black_where_sealed(result, glow.solution, shot, y)

  var row = List<u8>()
  for x in 0..shot.width {
    invariant row.size == 3 * x and is_black_where_sealed(row, glow.solution, shot, y)

    color = draw_pixel(glow, shot, exposure, sky, x, y)
    row.extend([color.red, color.green, color.blue])
  }

  row
}

fn draw_pixel(glow: Glow, shot: Shot, exposure: Exposure, sky: Rgb, x: Int, y: Int) -> Color {
  claim if shows_only_sealed(glow.solution, shot, x, y) {
    result == Color { red: 0, green: 0, blue: 0 }
  }

  var total = black
  for sample in 0..samples_per_pixel {
    invariant if shows_only_sealed(glow.solution, shot, x, y) { total == black }

    total += shade(glow, shot, exposure, sky, shot.sample_ray(x, y, sample))
  }

  to_color(total * (1.0 / F32(samples_per_pixel)))
}

fn meter_view(glow: Glow, shot: Shot) -> WellLit? {
  glance = meter_at_a_glance(glow, shot)
  if glance.count >= enough_lit_samples { glance.well_lit() } else { meter_every_ray(glow, shot) }
}

// This is quick, but it's enough only if much of the view is lit.
fn meter_at_a_glance(glow: Glow, shot: Shot) -> Meter {
  var glows = List<Rgb>()
  for sample in 0..meter_samples_across * meter_samples_across {
    (right, down) = lattice_point(sample, meter_samples_across)
    ray = shot.ray(right * F64(shot.width), down * F64(shot.height))
    if look(glow.solution.grid, shot.shown, ray) is :surface(hit) {
      glows.push(glow.daylight_at(hit))
    }
  }

  Meter(glows)
}

data Meters {
  shown: Meter,      // the daylight that the picture shows
  swallowed: Meter,  // the daylight that falls where it shows none, as on black stone
}

// This misses no daylight in the view, but takes as long as drawing it.
fn meter_every_ray(glow: Glow, shot: Shot) -> WellLit? {
  var shown = Meter([]), swallowed = Meter([])
  for row in parallel.filled_by(shot.height, y => meter_row(glow, shot, y)) {
    shown.add(row.shown)
    swallowed.add(row.swallowed)
  }

  shown.well_lit() else swallowed.well_lit()
}

// Reflections count as shown, since they're all that black water gives back.
fn meter_row(glow: Glow, shot: Shot, y: Int) -> Meters {
  var shown = List<Rgb>(), swallowed = List<Rgb>()
  for x in 0..shot.width {
    for sample in 0..samples_per_pixel {
      ray = shot.sample_ray(x, y, sample)
      :surface(hit) = look(glow.solution.grid, shot.shown, ray) else continue
      daylight = with_reflection(glow, hit, ray.direction).daylight
      if daylight == black { swallowed.push(glow.falling_on(hit)) } else { shown.push(daylight) }
    }
  }

  Meters { shown: Meter(shown), swallowed: Meter(swallowed) }
}

fn shade(glow: Glow, shot: Shot, exposure: Exposure, sky: Rgb, ray: Ray) -> Rgb {
  claim if glow.solution.is_black_where_sealed()
      and look(glow.solution.grid, shot.shown, ray).is_sealed_in(glow.solution.grid) {
    result == black
  }

  match look(glow.solution.grid, shot.shown, ray) {
    :surface(hit) => {
      color = develop(with_reflection(glow, hit, ray.direction), exposure)
      if shot.outlines_patches and is_on_outline(glow.solution, hit) { color * 0.15 } else { color }
    }
    :cut(material) => cut_color(material)
    :nothing => {
      above_horizon = shading.smoothstep(0.0, 0.25, F32(ray.direction.z))
      paper.mix(sky, above_horizon)
    }
  }
}

// Still water mirrors what is above it, the more so at a low angle (Schlick's approximation).
fn with_reflection(glow: Glow, hit: Hit, direction: Vector) -> Shine {
  // Water in a sealed chamber has only the chamber to mirror.
  claim if glow.solution.is_black_where_sealed() and is_sealed(glow.solution.grid, hit.face.cell) {
    result == Shine {}
  }

  grid = glow.solution.grid
  if hit.face.facing is not :up or grid.material_at(hit.face.cell_behind()) is not :water(_) {
    return glow.shine_at(hit)
  }

  mirrored = Ray { origin: hit.point, direction: Vector { ..direction, z: -direction.z } }
  image = if cast(grid, hit.face.cell, mirrored) is some(above) {
    glow.shine_at(above)
  } else {
    sky_shine(glow.solution)
  }

  glow.shine_at(hit).mix(image, shading.saturate(F32(0.02 + 0.98 * (1.0 + direction.z).powi(5))))
}

fn sky_shine(solution: Solution) -> Shine {
  Shine { daylight: by_channel(channel => F64(solution.design.sky) * channel.sky_tint) }
}

fn is_on_outline(solution: Solution, hit: Hit) -> Bool {
  patch = solution.mesh.patches[solution.mesh.struck_by(hit)]
  (u, v) = position_on(hit.face, hit.point)
  min(u - F64(patch.u), v - F64(patch.v)) < 0.4
}

fn Shot.sample_ray(self, x: Int, y: Int, sample: Int) -> Ray {
  (right, down) = lattice_point(sample, samples_across)
  @ray(F64(x) + right, F64(y) + down)
}

// The middle of one tile, when a unit square is tiled `across` by `across`.
fn lattice_point(number: Int, across: Int) -> (F64, F64) {
  ((F64(number % across) + 0.5) / F64(across), (F64(number / across) + 0.5) / F64(across))
}

// The ray through a point of the picture, in pixels from its top left corner.
fn Shot.ray(self, x: F64, y: F64) -> Ray {
  shorter = F64(min(@width, @height))
  @camera.ray((2.0 * x - F64(@width)) / shorter, (F64(@height) - 2.0 * y) / shorter)
}
