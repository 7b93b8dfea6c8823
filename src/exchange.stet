// Passes one channel's light among the patches. It knows nothing of geometry but who sees whom.
import ./light { Flux, Reflectance }

// A line of sight that carries light to a patch. Its weight is its share of what the sender gives.
pub data Link { to: u32, weight: u8 }

// Where a patch's light goes: along its links, and by the weight `outside` out of the structure.
pub type Outlook {
  pub readonly links: List<Link>,
  pub readonly outside: Size,
  pub readonly weight: Size,
}
  claim @weight == @outside + @links.sum(link => Int(link.weight))

pub fn Outlook.new() -> Outlook { Outlook { links: [], outside: 0, weight: 0 } }

pub fn Outlook.add_link(edit self, link: Link) {
  @links.push(link)
  @weight += link.weight
}

pub fn Outlook.add_outside(edit self, weight: Size) {
  @outside += weight
  @weight += weight
}

// What has become of the light that entered.
pub data Ledger {
  entered: Flux,
  absorbed: Flux = 0,
  escaped: Flux = 0,
  remaining: Flux,  // still on its way when the passes ended
  passes: Size = 0,
}

pub data Exchange {
  bounced: List<Flux>,  // what each patch received from the others
  given: List<Flux>,    // what each patch gave to the others and to the outside
  waiting: List<Flux>,  // what reached each patch in the last pass, too late to be given out
  ledger: Ledger,
}

// The passes end when only one part in this many of the light is still on its way. It has to be
// tiny, because nearly all of the light falls on open ground and is gone after the first pass.
const little = 1_000_000_000

// The patches marked `dark` have no light, and no link leads to one from any other patch.
pub spec fn is_cut_off(dark: [Bool], outlooks: [Outlook], light: [Flux]) -> Bool {
  is_unlit(dark, light) and every sender in 0..outlooks.size {
    dark.get(sender) == true or avoids(outlooks[sender], dark)
  }
}

pub spec fn is_unlit(dark: [Bool], light: [Flux]) -> Bool {
  every at in 0..light.size {
    if dark.get(at) == true { light[at] == 0 }
  }
}

pub spec fn avoids(outlook: Outlook, dark: [Bool]) -> Bool {
  every link in outlook.links { dark.get(link.to) != true }
}

// In each pass, every patch gives out part of what it received in the pass before.
pub fn settle(outlooks: [Outlook], reflectances: [Reflectance], direct: [Flux]) -> Exchange {
  require outlooks.size == direct.size, reflectances.size == direct.size

  claim result.bounced.size == direct.size and result.given.size == direct.size

  // No patch gives out more light than it receives, or more of it than its stone reflects.
  claim every at in 0..direct.size { result.given[at] <= direct[at] + result.bounced[at] }
  claim every at in 0..direct.size {
    1000 * result.given[at] <= reflectances[at] * (direct[at] + result.bounced[at])
  }

  // Rounding is all that keeps it from giving that much, and costs it under one unit in each pass.
  claim result.waiting.size == direct.size and result.waiting.sum() == result.ledger.remaining
  claim every at in 0..direct.size {
    outlooks[at].weight == 0
      or 1000 * (result.given[at] + result.ledger.passes)
        >= reflectances[at] * (direct[at] + result.bounced[at] - result.waiting[at])
  }

  // What the patches gave is exactly what arrived or escaped, so no other light was handed out.
  claim result.given.sum() == result.bounced.sum() + result.ledger.escaped

  // The passes end with little light left, and all that entered is accounted for.
  claim terminates
  claim result.ledger.passes <= 200
  claim result.ledger.entered == direct.sum()
    and result.ledger.remaining * 1_000_000_000 <= direct.sum()
  claim result.ledger.absorbed + result.ledger.escaped + result.ledger.remaining == direct.sum()

  // Light travels only along links.
  claim every dark: List<Bool> {
    if is_cut_off(dark, outlooks, direct) { is_unlit(dark, result.bounced) }
  }

  count = direct.size
  var bounced = List.filled(count, Flux(0)), given = List.filled(count, Flux(0))
  var ledger = Ledger { entered: direct.sum(), remaining: direct.sum() }
  var waiting = copy direct
  while ledger.remaining > ledger.entered / little {
    // The books balance after every pass, and not just at the end.
    invariant ledger.absorbed + ledger.escaped + ledger.remaining == ledger.entered
    invariant ledger.entered == direct.sum() and ledger.remaining == waiting.sum()
    invariant every at in 0..count {
      1000 * given[at] <= reflectances[at] * (direct[at] + bounced[at] - waiting[at])
    }

    invariant every dark: List<Bool> {
      if is_cut_off(dark, outlooks, direct) { is_unlit(dark, bounced) and is_unlit(dark, waiting) }
    }

    // Each pass absorbs at least a tenth of what remains.
    invariant has_faded(ledger.entered, ledger.remaining, ledger.passes) and ledger.passes <= 200
    decreases ledger.remaining

    pass = pass_once(outlooks, reflectances, waiting)
    proof fades(ledger.entered, ledger.remaining, pass.arrived.sum(), ledger.passes)
    add_each(edit bounced, pass.arrived)
    add_each(edit given, pass.given)
    ledger.absorbed += ledger.remaining - pass.given.sum()
    ledger.escaped += pass.escaped
    ledger.remaining = pass.arrived.sum()
    ledger.passes += 1
    waiting = pass.arrived
  }

  Exchange { bounced, given, waiting, ledger }
}

// The most that can be left of 2^40 parts of light after some passes, rounded up.
spec fn parts_left(passes: Int) -> Int {
  if passes <= 0 { 1 << 40 } else { parts_left(passes - 1) * 9 / 10 + 1 }
}

spec fn has_faded(entered: Int, remaining: Int, passes: Int) -> Bool {
  opaque
  remaining * (1 << 40) <= entered * parts_left(passes)
}

proof fn fades(entered: Int, remaining: Int, next: Int, passes: Int) {
  require entered >= 0,
    passes >= 0,
    has_faded(entered, remaining, passes),
    10 * next <= 9 * remaining

  claim has_faded(entered, next, passes + 1)
  claim if passes == 200 { remaining * little <= entered }

  prove 9 * entered * parts_left(passes) <= 10 * entered * parts_left(passes + 1)

  // That is under a billionth of the 2^40 parts.
  prove parts_left(200) <= 1000 by { unfold parts_left(200) 201 }
}

data Pass { arrived: List<Flux>, given: List<Flux>, escaped: Flux }

fn pass_once(outlooks: [Outlook], reflectances: [Reflectance], waiting: [Flux]) -> Pass {
  require outlooks.size == waiting.size, reflectances.size == waiting.size

  claim result.arrived.size == waiting.size and result.given.size == waiting.size
  claim every at in 0..waiting.size { 1000 * result.given[at] <= reflectances[at] * waiting[at] }
  claim every at in 0..waiting.size {
    outlooks[at].weight == 0 or 1000 * (result.given[at] + 1) > reflectances[at] * waiting[at]
  }

  claim result.given.sum() == result.arrived.sum() + result.escaped
  claim 10 * result.given.sum() <= 9 * waiting.sum()
  claim every dark: List<Bool> {
    if is_cut_off(dark, outlooks, waiting) { is_unlit(dark, result.arrived) }
  }

  var arrived = List.filled(waiting.size, Flux(0)), given = List<Flux>(), escaped: Flux = 0
  for sender, light in waiting {
    invariant every at in 0..sender { 1000 * given[at] <= reflectances[at] * waiting[at] }
    invariant every at in 0..sender {
      outlooks[at].weight == 0 or 1000 * (given[at] + 1) > reflectances[at] * waiting[at]
    }

    gift = give_out(outlooks[sender], light * reflectances[sender] / 1000, edit arrived)
    given.push(gift.total)
    escaped += gift.escaped
  }

  Pass { arrived, given, escaped }
}

data Gift { total: Flux = 0, escaped: Flux = 0 }

fn give_out(outlook: Outlook, light: Flux, edit arrived: [Flux]) -> Gift {
  // Rounding loses none of the light, however many rays it's shared among.
  claim result.total == if outlook.weight == 0 { 0 } else { light }
  claim result.total == arrived.sum() - (old arrived).sum() + result.escaped

  // Nor is any passed off as escaped: the outside gets its exact share, to within one unit.
  claim if outlook.weight > 0 {
    (result.escaped * outlook.weight - light * outlook.outside).abs() < outlook.weight
  }

  claim every to in 0..arrived.size {
    if light == 0 or outlook.links.all(link => link.to != to) { arrived[to] == (old arrived)[to] }
  }

  if outlook.weight == 0 or light == 0 { return Gift {} }

  // What one link's share has over a whole unit is carried to the next link.
  rate = Rate(light, outlook.weight)
  var carry: Grains = 0, left = light
  spec var done = 0
  for at, link in outlook.links {
    invariant done == outlook.links[..at].sum(earlier => Int(earlier.weight))
    invariant 0 <= carry < grains and (light - left) * grains + carry == rate.in_grains() * done

    owed = carry + rate.fraction * link.weight
    amount = rate.whole * link.weight + (owed >> grain_bits)
    carry = owed & (grains - 1)
    arrived[link.to] += amount
    left -= amount
    spec done += link.weight
  }

  proof is_close(light, outlook.weight, rate.in_grains(), done, light - left)
  Gift { total: light, escaped: left }
}

// The parts into which a unit of light is divided while it's shared. It's far more than the weight
// of all the rays that a survey allows.
const grains = 1 << grain_bits
const grain_bits = 40

// The light for each unit of weight, in whole units and in grains.
data Rate { whole: Flux, fraction: Grains }
type Grains = Int where 0 <= it <= grains

spec fn Rate.in_grains(self) -> Int { @whole * grains + @fraction }

// Rounds up, by too little to add a unit to all the shares together.
fn Rate.new(light: Flux, weight: Int) -> Rate {
  require 0 < weight <= grains

  claim light * grains <= result.in_grains() * weight < light * grains + weight

  fraction = (light % weight).mul_div(grains, weight, :ceiling) else never
  Rate { whole: light / weight, fraction }
}

// At a rate that was rounded up, a part of the weight gets its exact share, to within one unit.
proof fn is_close(light: Int, weight: Int, rate: Int, part: Int, shared: Int) {
  require 0 < weight <= grains, 0 <= part <= weight, light >= 0
  require light * grains <= rate * weight < light * grains + weight
  require shared * grains <= rate * part < (shared + 1) * grains

  claim (shared * weight - light * part).abs() < weight and shared <= light

  prove shared * grains * weight <= rate * part * weight
}

fn add_each(edit totals: [Flux], amounts: [Flux]) {
  require totals.size == amounts.size

  claim every at in 0..totals.size { totals[at] == (old totals)[at] + amounts[at] }
  claim totals.sum() == (old totals).sum() + amounts.sum()

  for at, amount in amounts { totals[at] += amount }
}
