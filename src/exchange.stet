// Passes one channel's light among the patches. It knows nothing of geometry but who sees whom.
import ./light { Flux, Reflectance }

// A line of sight that carries light to a patch. Its weight is its share of what the sender gives.
pub data Link { to: u32, weight: u8 }

// Where a patch's light goes: along its links, and by the weight `outside` out of the structure.
pub data Outlook { links: List<Link> = [], outside: Size = 0 }

// What has become of the light that entered.
pub data Ledger {
  entered: Flux,
  absorbed: Flux = 0,
  escaped: Flux = 0,
  remaining: Flux,  // still on its way when the passes ended
  passes: Size = 0,
}

pub data Exchange {
  bounced: List<Flux>,  // what each patch received from the others
  given: List<Flux>,    // what each patch gave to the others and to the outside
  ledger: Ledger,
}

// The passes end when only one part in this many of the light is still on its way.
const little = 100_000

// In each pass, every patch gives out part of what it received in the pass before.
pub fn settle(outlooks: [Outlook], reflectances: [Reflectance], direct: [Flux]) -> Exchange {
  require outlooks.size == direct.size, reflectances.size == direct.size

  count = direct.size
  var bounced = List.filled(count, Flux(0)), given = List.filled(count, Flux(0))
  var ledger = Ledger { entered: direct.sum(), remaining: direct.sum() }
  var waiting = copy direct
  while ledger.remaining > ledger.entered / little {
    pass = pass_once(outlooks, reflectances, waiting)
    add_each(edit bounced, pass.arrived)
    add_each(edit given, pass.given)
    ledger.absorbed += ledger.remaining - pass.given.sum()
    ledger.escaped += pass.escaped
    ledger.remaining = pass.arrived.sum()
    ledger.passes += 1
    waiting = pass.arrived
  }

  Exchange { bounced, given, ledger }
}

data Pass { arrived: List<Flux>, given: List<Flux>, escaped: Flux }

fn pass_once(outlooks: [Outlook], reflectances: [Reflectance], waiting: [Flux]) -> Pass {
  require outlooks.size == waiting.size, reflectances.size == waiting.size

  var arrived = List.filled(waiting.size, Flux(0)), given = List<Flux>(), escaped: Flux = 0
  for sender, light in waiting {
    gift = give_out(outlooks[sender], light * reflectances[sender] / 1000, edit arrived)
    given.push(gift.total)
    escaped += gift.escaped
  }

  Pass { arrived, given, escaped }
}

data Gift { total: Flux = 0, escaped: Flux = 0 }

// Shares are rounded down, and the patch absorbs what is left over.
fn give_out(outlook: Outlook, light: Flux, edit arrived: [Flux]) -> Gift {
  weight = outlook.outside + outlook.links.sum(link => Int(link.weight))
  if weight == 0 or light < weight { return Gift {} }

  share = light / weight
  for link in outlook.links { arrived[link.to] += share * link.weight }
  Gift { total: share * weight, escaped: share * outlook.outside }
}

fn add_each(edit totals: [Flux], amounts: [Flux]) {
  require totals.size == amounts.size

  for at, amount in amounts { totals[at] += amount }
}
