// Finds what each patch can see: which other patches, and roughly how much of the sky.
//
// Rays start at the receiver, so a dim gallery is sampled as well as a sunlit stair. They're then
// filed under the patch that they end on, which divides its light among them. That way the shares
// add up to what it has to give, however the rays happened to fall.
import parallel
import ./exchange { Link, Outlook }
import ./fan { Fan }
import ./grid { Grid }
import ./mesh { Mesh }
import ./patch { Patch, face_area, face_width }
import ./ray { cast }
import ./sealed { is_sealed }

// How many rays a whole face casts. A patch of half the width casts half as many, for a quarter of
// the area, so the area that a ray stands for is in proportion to its patch's width.
pub type Rays = Int
  where 64 <= it <= 65_536 and it % face_width == 0, "has to be a multiple of 16, from 64 to 65536"

pub data Sight {
  outlooks: List<Outlook>,

  // The share of each patch's rays that reach the sky. `skylight.sky_share` has the last word,
  // since these are too rough for a shaft's floor.
  sky_estimates: List<F64>,
}

pub data TooManyLinks {}

// Patches look around in batches, so that few rays are held both before and after they're filed.
const batch_size = 8192

pub spec fn is_shut_in(grid: Grid, mesh: Mesh, position: Int) -> Bool {
  0 <= position < mesh.patches.size and is_sealed(grid, mesh.patches[position].face.cell)
}

// A patch in a sealed chamber sees no sky, and only another such patch has a link to it.
pub spec fn Sight.keeps_seals(self, grid: Grid, mesh: Mesh) -> Bool {
  sees_no_sky = every at in 0..@sky_estimates.size {
    if is_shut_in(grid, mesh, at) { @sky_estimates[at] == 0.0 }
  }

  sees_no_sky and every sender in 0..@outlooks.size {
    every link in @outlooks[sender].links {
      if is_shut_in(grid, mesh, link.to) { is_shut_in(grid, mesh, sender) }
    }
  }
}

pub fn survey(grid: Grid, mesh: Mesh, rays: Rays, max_links: Size) -> Sight {
  proved require every patch in mesh.patches { grid.has_air_at(patch.face.cell) }

  claim if succeeds { result.keeps_seals(grid, mesh) }

  // Every patch has somewhere to send its light.
  claim if succeeds {
    every outlook in result.outlooks { outlook.weight > 0 }
  }

  count = mesh.patches.size
  var sight = Sight { outlooks: List.filled(count, Outlook()), sky_estimates: [] }, links = 0
  while sight.sky_estimates.size < count {
    first = sight.sky_estimates.size
    views = parallel.filled_by(
      min(batch_size, count - first),
      at => look_around(grid, mesh, first + at, rays),
    )
    links += views.sum(view => view.seen.size)
    if links > max_links { fail TooManyLinks {} }
    for at, view in views {
      invariant sight.keeps_seals(grid, mesh) and sight.sky_estimates.size == first + at

      sight.add(view)
    }
  }

  // A patch that few rays can meet, or that all of them missed, sends its light along its own.
  own_views = parallel.filled_by(sight.outlooks.size, position => {
    is_sampled = sight.outlooks[position].weight > 0 and is_met_often(mesh.patches[position], rays)
    if is_sampled { none } else { some(look_around(grid, mesh, position, rays)) }
  })

  for position, own_view in own_views {
    invariant sight.keeps_seals(grid, mesh)

    view = own_view else continue
    links += view.seen.size - sight.outlooks[position].links.size
    if links > max_links { fail TooManyLinks {} }
    sight.outlooks[position] = view.to_outlook()
  }

  sight
}

// The rays that meet a patch are weighed against those of its own that leave the structure. On
// average that sends too much light outside, but by under half a percent if 64 can be expected.
fn is_met_often(patch: Patch, rays: Rays) -> Bool { rays * patch.area() / face_area >= 64 }

// Where one patch's rays ended.
data View {
  seen: List<u32> = [],  // the patch that each one met, if it met any
  outside: Size = 0,     // how many left the structure
  sky: Size = 0,         // how many of those were rising
  weight: u8,            // of each ray
}

spec fn View.keeps_seals(self, grid: Grid, mesh: Mesh, viewer: Int) -> Bool {
  not is_shut_in(grid, mesh, viewer)
    or (@sky == 0 and every other in @seen { is_shut_in(grid, mesh, other) })
}

fn look_around(grid: Grid, mesh: Mesh, position: Size, rays: Rays) -> View {
  claim result.keeps_seals(grid, mesh, position)
  claim result.seen.size + result.outside > 0 and result.weight > 0
  claim if grid.has_air_at(mesh.patches[position].face.cell) {
    every other in result.seen {
      if is_shut_in(grid, mesh, other) { is_shut_in(grid, mesh, position) }
    }
  }

  patch = mesh.patches[position]
  fan = Fan(rays / face_width * patch.width, position)
  var view = View { weight: u8(patch.width) }
  for number in 0..fan.count {
    invariant view.seen.size + view.outside == number

    ray = fan.ray(patch, number)
    if cast(grid, patch.face.cell, ray) is some(hit) {
      view.seen.push(u32(mesh.struck_by(hit)))
    } else {
      view.outside += 1
      if ray.direction.z > 0.0 { view.sky += 1 }
    }
  }

  view
}

fn View.to_outlook(self) -> Outlook {
  claim result.weight == (@seen.size + @outside) * @weight
  claim every link in result.links { @seen.has(link.to) }

  var outlook = Outlook()
  for to in @seen { outlook.add_link(Link { to, weight: @weight }) }

  outlook.add_outside(@outside * @weight)
  outlook
}

// Files the view of the next patch.
fn Sight.add(edit self, view: View) {
  claim @sky_estimates.size == (old @sky_estimates).size + 1
  claim every grid: Grid, mesh: Mesh {
    if (old self).keeps_seals(grid, mesh)
        and view.keeps_seals(grid, mesh, (old @sky_estimates).size) {
      @keeps_seals(grid, mesh)
    }
  }

  receiver = @sky_estimates.size
  @sky_estimates.push(
    if view.sky == 0 { 0.0 } else { F64(view.sky) / F64(view.seen.size + view.outside) }
  )
  @outlooks[receiver].add_outside(view.outside * view.weight)
  for sender in view.seen {
    @outlooks[sender].add_link(Link { to: u32(receiver), weight: view.weight })
  }
}
