fn looking_at(patch: u32) -> Outlook { Outlook { links: [Link { to: patch, weight: 1 }] } }

test "light is shared by weight, and the outside takes its share" {
  sender = Outlook { links: [Link { to: 1, weight: 1 }, Link { to: 2, weight: 3 }], outside: 6 }
  expect settle([sender, Outlook {}, Outlook {}], [500, 500, 500], [2010, 0, 0]) == Exchange {
    bounced: [0, 100, 300],
    given: [1000, 0, 0],
    ledger: Ledger { entered: 2010, absorbed: 1410, escaped: 600, remaining: 0, passes: 2 },
  }
}

test "two facing patches settle at the sum of the geometric series" {
  exchange = settle([looking_at(1), looking_at(0)], [500, 500], [30_000_000_000, 0])
  expect 9_999_999_970 <= exchange.bounced[0] <= 10_000_000_000
  expect 19_999_999_970 <= exchange.bounced[1] <= 20_000_000_000
  expect exchange.ledger.passes == 30
}

test "a wide, bright ground doesn't cut short the passes in a narrow shaft" {
  outlooks = [looking_at(1), looking_at(0), Outlook { outside: 1 }]
  exchange = settle(outlooks, [500, 500, 500], [3_000_000, 0, 300_000_000_000])
  expect 1_999_000 <= exchange.bounced[1] <= 2_000_000
}

test "with no light there are no passes" {
  expect settle([looking_at(0)], [900], [0]).ledger == Ledger { entered: 0, remaining: 0 }
  expect settle([], [], []).bounced.is_empty()
}
