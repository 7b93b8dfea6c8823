// What it means for the light in a solution to be accounted for.
import ./exchange { Ledger }
import ./grid { Grid }
import ./light { Channel, Flux, Received, reflectance }
import ./mesh { Mesh }

// What became of one channel's light. `given` and `waiting` are as in an Exchange.
pub data Account { ledger: Ledger, given: ProofOnly<List<Flux>>, waiting: ProofOnly<List<Flux>> }

pub spec fn Account.explains(
  self,
  grid: Grid,
  mesh: Mesh,
  channel: Channel,
  light: [Received],
) -> Bool {
  opaque
  light.size == mesh.patches.size
    and @given.size == light.size
    and @waiting.size == light.size
    and @balances(light)
    and every at in 0..light.size {
      color = grid.color_of(mesh.patches[at].face)
      is_fair_gift(@given[at], light[at], @waiting[at], reflectance(color, channel))
    }
}

// A patch gives no more than it received, and no more than its stone reflects. It gives that much
// of the light that came in time, but for up to 200 units that are lost to rounding.
spec fn is_fair_gift(given: Int, light: Received, waiting: Int, thousandths: Int) -> Bool {
  received = light.sun + light.sky + light.bounced
  given <= received
    and 1000 * given <= thousandths * received
    and 1000 * (given + 200) >= thousandths * (received - waiting)
}

// The ledger's figures are the totals of the patches' own, and at most a billionth remains.
pub spec fn Account.balances(self, light: [Received]) -> Bool {
  @ledger.entered == light.sum(patch => patch.sun + patch.sky)
    and @given.sum() == light.sum(patch => patch.bounced) + @ledger.escaped
    and @ledger.absorbed + @ledger.escaped + @ledger.remaining == @ledger.entered
    and @ledger.remaining == @waiting.sum()
    and @ledger.remaining * 1_000_000_000 <= @ledger.entered
}
