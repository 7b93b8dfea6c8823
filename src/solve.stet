// Solves the light in a structure, from its blocks to what each patch receives.
import parallel
import ./daylight { Splits, make_patches, sunlight }
import ./design { Design }
import ./exchange { Ledger, is_cut_off, is_unlit, settle }
import ./grid { Grid }
import ./light { Channel, Flux, PatchLight, Received, reflectance, to_flux }
import ./mesh { Mesh }
import ./sealed { is_sealed }
import ./sight { Rays, Sight, is_shut_in, survey }

pub data Solution { design: Design, grid: Grid, mesh: Mesh, light: List<PatchLight> }
  where light.size == mesh.patches.size

spec fn Solution.is_black_where_sealed(self) -> Bool {
  every at in 0..@light.size {
    if is_sealed(@grid, @mesh.patches[at].face.cell) {
      every received in @light[at] { received == Received { sun: 0, sky: 0, bounced: 0 } }
    }
  }
}

pub data Quality { rays: Rays, splits: Splits }

pub const max_links = 400_000_000  // These take a few gigabytes.

// Also returns a ledger for each channel.
pub fn solve(design: Design, quality: Quality) -> (Solution, List<Ledger>) {
  // A fully sealed chamber stays exactly black.
  claim if succeeds { result.0.is_black_where_sealed() }

  grid = Grid(design)
  mesh = Mesh(make_patches(grid, design, quality.splits))
  (light, ledgers) = illuminate(design, grid, mesh, survey(grid, mesh, quality.rays, max_links))
  (Solution { design, grid, mesh, light }, ledgers)
}

fn illuminate(
  design: Design,
  grid: Grid,
  mesh: Mesh,
  sight: Sight,
) -> (List<PatchLight>, List<Ledger>) {
  proved require sight.keeps_seals(grid, mesh)

  claim result.0.size == mesh.patches.size
  claim every at in 0..result.0.size {
    if is_shut_in(grid, mesh, at) {
      every received in result.0[at] { received == Received {} }
    }
  }

  sun_lux = parallel.map(mesh.patches, patch => if design.sun is some(sun) {
    sunlight(grid, sun, patch)
  } else {
    0.0
  })

  sky_lux = sight.sky_shares.map(share => share * F64(design.sky))
  channels = parallel.map(
    Channel.all,
    channel => solve_channel(channel, grid, mesh, sight, sun_lux, sky_lux),
  )
  prove every number in 0..3 {
    channels[number].received.size == mesh.patches.size and every at in 0..mesh.patches.size {
      if is_shut_in(grid, mesh, at) { channels[number].received[at] == Received {} }
    }
  }

  light = List.filled_by(mesh.patches.size, at => [
    channels[0].received[at],
    channels[1].received[at],
    channels[2].received[at],
  ])
  (light, channels.map(channel => channel.ledger))
}

data ChannelLight { received: List<Received>, ledger: Ledger }

fn solve_channel(
  channel: Channel,
  grid: Grid,
  mesh: Mesh,
  sight: Sight,
  sun_lux: [F64],
  sky_lux: [F64],
) -> ChannelLight {
  proved require sight.keeps_seals(grid, mesh)
  proved require every at in 0..sun_lux.size {
    if is_shut_in(grid, mesh, at) { sun_lux[at] == 0.0 }
  }

  proved require every at in 0..sky_lux.size {
    if is_shut_in(grid, mesh, at) { sky_lux[at] == 0.0 }
  }

  claim result.received.size == mesh.patches.size
  claim every at in 0..result.received.size {
    if is_shut_in(grid, mesh, at) { result.received[at] == Received {} }
  }

  var received = List.filled_by(mesh.patches.size, at => Received {
    sun: to_flux(sun_lux[at] * channel.sun_tint, mesh.patches[at].area()),
    sky: to_flux(sky_lux[at] * channel.sky_tint, mesh.patches[at].area()),
  })

  reflectances = mesh.patches.map(patch => reflectance(grid.color_of(patch.face), channel))
  direct: List<Flux> = received.map(light => light.sun + light.sky)
  spec dark = mesh.patches.map(patch => is_sealed(grid, patch.face.cell))
  prove every at in 0..received.size {
    if is_shut_in(grid, mesh, at) { received[at] == Received {} }
  }

  prove is_cut_off(dark, sight.outlooks, direct)
  exchange = settle(sight.outlooks, reflectances, direct)
  for at, bounced in exchange.bounced { received[at].bounced = bounced }
  ChannelLight { received, ledger: exchange.ledger }
}
