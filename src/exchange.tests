fn outlook_of(links: [Link], outside: Size = 0) -> Outlook {
  var outlook = Outlook()
  for link in links { outlook.add_link(link) }
  outlook.add_outside(outside)
  outlook
}

fn looking_at(patch: u32) -> Outlook { outlook_of([Link { to: patch, weight: 1 }]) }

test "light is shared by weight, and the outside takes its share" {
  sender = outlook_of([Link { to: 1, weight: 1 }, Link { to: 2, weight: 3 }], outside: 6)
  expect settle([sender, Outlook(), Outlook()], [500, 500, 500], [2010, 0, 0]) == Exchange {
    bounced: [0, 100, 302],
    given: [1005, 0, 0],
    waiting: [0, 0, 0],
    ledger: Ledger { entered: 2010, absorbed: 1407, escaped: 603, remaining: 0, passes: 2 },
  }
}

test "light that is less than a unit for each ray is still shared out, and evenly" {
  links = List.filled_by(3000, at => Link { to: u32(at / 1000), weight: 16 })
  var arrived = List.filled(3, Flux(0))
  expect give_out(outlook_of(links, outside: 16_000), 40, edit arrived)
    == Gift { total: 40, escaped: 10 }
  expect arrived == [10, 10, 10]
}

test "two facing patches settle at the sum of the geometric series" {
  exchange = settle([looking_at(1), looking_at(0)], [500, 500], [30_000_000_000, 0])
  expect 9_999_999_970 <= exchange.bounced[0] <= 10_000_000_000
  expect 19_999_999_970 <= exchange.bounced[1] <= 20_000_000_000
  expect exchange.ledger.passes == 30
}

test "a wide, bright ground doesn't cut short the passes in a narrow shaft" {
  outlooks = [looking_at(1), looking_at(0), outlook_of([], outside: 1)]
  exchange = settle(outlooks, [500, 500, 500], [3_000_000, 0, 300_000_000_000])
  expect 1_999_000 <= exchange.bounced[1] <= 2_000_000
}

test "with no light there are no passes" {
  expect settle([looking_at(0)], [900], [0]).ledger == Ledger { entered: 0, remaining: 0 }
  expect settle([], [], []).bounced.is_empty()
}

type Party = Int where 0 <= it < 4
type Weight = u8 where 1 <= it <= 16

test "the exchange agrees with a plain one in floats, which never rounds a share" (
  lines: List<(Party, Party, Weight)>,
  outsides: [Weight; 4],
  reflectances: [Reflectance; 4],
  direct: [u16; 4],
) {
  var outlooks = outsides.map(outside => outlook_of([], outside))
  var weights = outsides.map(outside => F64(outside))
  for (from, to, weight) in lines {
    outlooks[from].add_link(Link { to: u32(to), weight })
    weights[from] += F64(weight)
  }

  var bounced = [0.0; 4]
  for _ in 0..400 {
    var next = [0.0; 4]
    for (from, to, weight) in lines {
      given = (F64(direct[from]) + bounced[from]) * F64(reflectances[from]) / 1000.0
      next[to] += given * F64(weight) / weights[from]
    }

    bounced = next
  }

  exchange = settle(outlooks, reflectances, direct.map(light => Flux(Int(light) * 1_000_000)))
  for at in 0..4 {
    expect (F64(exchange.bounced[at]) / 1e6 - bounced[at]).abs() < 0.002
  }
}
