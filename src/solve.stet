// Solves the light in a structure, from its blocks to what each patch receives.
import arrays
import parallel
import ./daylight { Splits, make_patches, sunlight }
import ./design { Design }
import ./exchange { Ledger, settle }
import ./grid { Grid }
import ./light { Channel, PatchLight, Received, reflectance, to_flux }
import ./mesh { Mesh }
import ./sight { Rays, Sight, survey }

pub data Solution { design: Design, grid: Grid, mesh: Mesh, light: List<PatchLight> }

pub data Quality { rays: Rays, splits: Splits }

pub const max_links = 400_000_000  // These take about five gigabytes.

// Also returns a ledger for each channel.
pub fn solve(design: Design, quality: Quality) -> (Solution, List<Ledger>) {
  grid = Grid(design)
  mesh = Mesh(make_patches(grid, design, quality.splits))
  sight = survey(grid, mesh, quality.rays, max_links)
  sun_lux = parallel.map(mesh.patches, patch => if design.sun is some(sun) {
    sunlight(grid, sun, patch)
  } else {
    0.0
  })

  sky_lux = sight.sky_shares.map(share => share * F64(design.sky))
  channels = parallel.map(
    Channel.all,
    channel => solve_channel(channel, grid, mesh, sight, sun_lux, sky_lux),
  )
  light = List.filled_by(
    mesh.patches.size,
    at => arrays.map(Channel.all, channel => channels[Int(channel)].received[at]),
  )
  (Solution { design, grid, mesh, light }, channels.map(channel => channel.ledger))
}

data ChannelLight { received: List<Received>, ledger: Ledger }

fn solve_channel(
  channel: Channel,
  grid: Grid,
  mesh: Mesh,
  sight: Sight,
  sun_lux: [F64],
  sky_lux: [F64],
) -> ChannelLight {
  var received = List.filled_by(mesh.patches.size, at => Received {
    sun: to_flux(sun_lux[at] * channel.sun_tint, mesh.patches[at].area()),
    sky: to_flux(sky_lux[at] * channel.sky_tint, mesh.patches[at].area()),
  })

  reflectances = mesh.patches.map(patch => reflectance(grid.color_of(patch.face), channel))
  exchange = settle(sight.outlooks, reflectances, received.map(direct => direct.sun + direct.sky))
  for at, bounced in exchange.bounced { received[at].bounced = bounced }
  ChannelLight { received, ledger: exchange.ledger }
}
