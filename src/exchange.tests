fn outlook_of(links: [Link], outside: Size = 0) -> Outlook {
  var outlook = Outlook()
  for link in links { outlook.add_link(link) }
  outlook.add_outside(outside)
  outlook
}

fn looking_at(patch: u32) -> Outlook { outlook_of([Link { to: patch, weight: 1 }]) }

test "light is shared by weight, and the outside takes its share" {
  sender = outlook_of([Link { to: 1, weight: 1 }, Link { to: 2, weight: 3 }], outside: 6)
  expect settle([sender, Outlook(), Outlook()], [500, 500, 500], [2010, 0, 0]) == Exchange {
    bounced: [0, 100, 302],
    given: [1005, 0, 0],
    waiting: [0, 0, 0],
    ledger: Ledger { entered: 2010, absorbed: 1407, escaped: 603, remaining: 0, passes: 2 },
  }
}

test "light that is less than a unit for each ray is still shared out, and evenly" {
  links = List.filled_by(3000, at => Link { to: u32(at / 1000), weight: 16 })
  var arrived = List.filled(3, Flux(0))
  expect give_out(outlook_of(links, outside: 16_000), 40, edit arrived)
    == Gift { total: 40, escaped: 10 }
  expect arrived == [10, 10, 10]
}

test "two facing patches settle at the sum of the geometric series" {
  exchange = settle([looking_at(1), looking_at(0)], [500, 500], [30_000_000_000, 0])
  expect 9_999_999_970 <= exchange.bounced[0] <= 10_000_000_000
  expect 19_999_999_970 <= exchange.bounced[1] <= 20_000_000_000
  expect exchange.ledger.passes == 30
}

test "a wide, bright ground doesn't cut short the passes in a narrow shaft" {
  outlooks = [looking_at(1), looking_at(0), outlook_of([], outside: 1)]
  exchange = settle(outlooks, [500, 500, 500], [3_000_000, 0, 300_000_000_000])
  expect 1_999_000 <= exchange.bounced[1] <= 2_000_000
}

test "with no light there are no passes" {
  expect settle([looking_at(0)], [900], [0]).ledger == Ledger { entered: 0, remaining: 0 }
  expect settle([], [], []).bounced.is_empty()
}

type Party = Int where 0 <= it < 4
type Weight = u8 where 1 <= it <= 16

// Compares `settle` with a plain exchange in floats, which never rounds a share.
fn agrees_with_floats(
  lines: [(Party, Party, Weight)],
  outsides: [Weight; 4],
  reflectances: [Reflectance; 4],
  direct: [u16; 4],
) -> Bool {
  var outlooks = outsides.map(outside => outlook_of([], outside))
  var weights = outsides.map(outside => F64(outside))
  for (from, to, weight) in lines {
    outlooks[from].add_link(Link { to: u32(to), weight })
    weights[from] += F64(weight)
  }

  var bounced = [0.0; 4]
  for _ in 0..400 {
    var next = [0.0; 4]
    for (from, to, weight) in lines {
      given = (F64(direct[from]) + bounced[from]) * F64(reflectances[from]) / 1000.0
      next[to] += given * F64(weight) / weights[from]
    }

    bounced = next
  }

  // The units are so fine that their rounding can't be seen. The light that is left at the end
  // could still have arrived nine times over.
  scaled = direct.map(light => Flux(Int(light) * 10_000_000_000))
  exchange = settle(outlooks, reflectances, scaled)
  unspent = 9.0 * F64(exchange.ledger.remaining) / 1e10
  [0, 1, 2, 3].all(at => -1e-5 < bounced[at] - F64(exchange.bounced[at]) / 1e10 < unspent + 1e-5)
}

test "the exchange agrees with a plain one" (
  lines: List<(Party, Party, Weight)>,
  outsides: [Weight; 4],
  reflectances: [Reflectance; 4],
  direct: [u16; 4],
) {
  expect agrees_with_floats(lines, outsides, reflectances, direct)
}

test "it agrees in a nearly closed white room, where every error is bounced many times" {
  var lines: List<(Party, Party, Weight)> = [(3, 3, 3)]
  for _ in 0..30 { lines.push((3, 3, 5)) }
  expect agrees_with_floats(lines, [1, 1, 1, 1], [0, 0, 0, 891], [0, 0, 0, 64_337])
}
