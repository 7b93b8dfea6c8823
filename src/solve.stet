// Solves the light in a structure, from its blocks to what each patch receives.
import parallel
import ./account { Account }
import ./design { Design }
import ./exchange { is_cut_off, settle }
import ./grid { Grid }
import ./light { Channel, Flux, PatchLight, Received, reflectance, to_flux }
import ./mesh { Mesh }
import ./patch { Patch, tile }
import ./sealed { is_sealed, is_vault }
import ./sight { Rays, Sight, is_shut_in, survey }
import ./skylight { sky_share }
import ./space { Cell }
import ./splitting { Splits, make_patches }
import ./sunlight { sunlight }

pub data Solution { design: Design, grid: Grid, mesh: Mesh, light: List<PatchLight> }
  where light.size == mesh.patches.size

// Every patch faces air, and has no light if that air is sealed.
pub spec fn Solution.is_black_where_sealed(self) -> Bool {
  every at, patch in @mesh.patches {
    @grid.has_air_at(patch.face.cell)
      and (@is_black_at(at) or not is_sealed(@grid, patch.face.cell))
  }
}

pub spec fn Solution.is_black_at(self, position: Int) -> Bool {
  0 <= position < @light.size
    and every received in @light[position] { received == Received { sun: 0, sky: 0, bounced: 0 } }
}

spec fn in_channel(light: [PatchLight], channel: Channel) -> [Received] {
  light.map(patch => patch[Int(channel)])
}

pub data Quality { rays: Rays, splits: Splits }

pub const max_links = 400_000_000  // These take a few gigabytes.

// Also returns an account for each channel.
pub fn solve(design: Design, quality: Quality) -> (Solution, List<Account>) {
  claim if succeeds { result.0.design == design and result.0.grid == Grid(design) }

  // A fully sealed chamber stays exactly black.
  claim if succeeds { result.0.is_black_where_sealed() }

  // Splitting has kept each exposed face's area exactly.
  claim if succeeds { tile(result.0.mesh.patches, result.0.grid) }

  // No patch gives out more light than it receives, and all that came in is accounted for.
  claim if succeeds {
    every channel: Channel {
      (solution, accounts) = result
      received = in_channel(solution.light, channel)
      accounts[Int(channel)].explains(solution.grid, solution.mesh, channel, received)
    }
  }

  grid = Grid(design)
  mesh = Mesh(make_patches(grid, design, quality.splits))
  sight = survey(grid, mesh, quality.rays, max_links)
  (light, accounts) = illuminate(design, grid, mesh, sight, quality.rays)
  (Solution { design, grid, mesh, light }, accounts)
}

// Wherever the water level is, a chamber that stone seals is full of sealed air, and has no light.
pub proof fn a_vault_is_dry_and_black(design: Design, quality: Quality, room: Set<Cell>) {
  claim if solve(design, quality) returns (solved, _) and is_vault(solved.grid, room) {
    is_dry = every cell in room {
      solved.grid.has_air_at(cell) and is_sealed(solved.grid, cell)
    }

    is_dry and every at, patch in solved.mesh.patches {
      if room.has(patch.face.cell) { solved.is_black_at(at) }
    }
  }
}

fn illuminate(
  design: Design,
  grid: Grid,
  mesh: Mesh,
  sight: Sight,
  rays: Rays,
) -> (List<PatchLight>, List<Account>) {
  proved require every outlook in sight.outlooks { outlook.weight > 0 }
  proved require sight.keeps_seals(grid, mesh)

  claim result.0.size == mesh.patches.size
  claim every at in 0..result.0.size {
    if is_shut_in(grid, mesh, at) {
      every received in result.0[at] { received == Received {} }
    }
  }

  claim result.1.size == 3
  claim every channel: Channel {
    result.1[Int(channel)].explains(grid, mesh, channel, in_channel(result.0, channel))
  }

  sun_lux = parallel.map(mesh.patches, patch => if design.sun is some(sun) {
    sunlight(grid, sun, patch)
  } else {
    0.0
  })

  sky_lux = parallel.filled_by(mesh.patches.size, at => {
    if design.sky == 0 { return 0.0 }
    sky_share(grid, mesh.patches[at], sight.sky_estimates[at], rays, at) * F64(design.sky)
  })

  channels = parallel.map(
    Channel.all,
    channel => solve_channel(channel, grid, mesh, sight, sun_lux, sky_lux),
  )
  prove every number in 0..3 {
    channels[number].received.size == mesh.patches.size and every at in 0..mesh.patches.size {
      if is_shut_in(grid, mesh, at) { channels[number].received[at] == Received {} }
    }
  }

  light = List.filled_by(mesh.patches.size, at => [
    channels[0].received[at],
    channels[1].received[at],
    channels[2].received[at],
  ])
  prove every channel: Channel {
    in_channel(light, channel) == channels[Int(channel)].received
  }

  prove every channel: Channel {
    channels[Int(channel)].account.explains(grid, mesh, channel, channels[Int(channel)].received)
  }

  (light, channels.map(channel => channel.account))
}

data ChannelLight { received: List<Received>, account: Account }

fn solve_channel(
  channel: Channel,
  grid: Grid,
  mesh: Mesh,
  sight: Sight,
  sun_lux: [F64],
  sky_lux: [F64],
) -> ChannelLight {
  proved require every outlook in sight.outlooks { outlook.weight > 0 }
  proved require sight.keeps_seals(grid, mesh)
  proved require every at in 0..sun_lux.size {
    if is_shut_in(grid, mesh, at) { sun_lux[at] == 0.0 }
  }

  proved require every at in 0..sky_lux.size {
    if is_shut_in(grid, mesh, at) { sky_lux[at] == 0.0 }
  }

  claim result.received.size == mesh.patches.size
  claim result.account.explains(grid, mesh, channel, result.received)
  claim every at in 0..result.received.size {
    if is_shut_in(grid, mesh, at) { result.received[at] == Received {} }
  }

  var received = List.filled_by(
    mesh.patches.size,
    at => daylight_on(mesh.patches[at], channel, sun_lux[at], sky_lux[at]),
  )
  reflectances = List.filled_by(
    mesh.patches.size,
    at => reflectance(grid.color_of(mesh.patches[at].face), channel),
  )
  direct: List<Flux> = received.map(light => light.sun + light.sky)
  spec dark = mesh.patches.map(patch => is_sealed(grid, patch.face.cell))
  prove every at in 0..received.size {
    if is_shut_in(grid, mesh, at) { received[at] == Received {} }
  }

  prove is_cut_off(dark, sight.outlooks, direct)
  exchange = settle(sight.outlooks, reflectances, direct)
  for at, bounced in exchange.bounced { received[at].bounced = bounced }
  prove received.map(light => light.sun + light.sky) == direct
  prove received.map(light => light.bounced) == exchange.bounced
  account = Account {
    ledger: exchange.ledger,
    given: proof_only(exchange.given),
    waiting: proof_only(exchange.waiting),
  }

  prove account.balances(received)
  ChannelLight { received, account }
}

fn daylight_on(patch: Patch, channel: Channel, sun_lux: F64, sky_lux: F64) -> Received {
  claim if sun_lux == 0.0 and sky_lux == 0.0 { result == Received {} }

  Received {
    sun: to_flux(sun_lux * channel.sun_tint, patch.area()),
    sky: to_flux(sky_lux * channel.sky_tint, patch.area()),
  }
}
