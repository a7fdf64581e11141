import ./samples { family, sibling }

fn cash_of(shares: Shares) -> List<Money> { shares.siblings.map(share => share.cash) }

test "the parent's money goes first, and only as far as it's needed" {
  home = family([sibling("Ann", 500, 0)], [], parent_money: 300)
  expect divide(home, 120, [0]).parent == 120
  expect cash_of(divide(home, 120, [0])) == [0]
  expect divide(home, 420.01, [0]).parent == 300
  expect cash_of(divide(home, 420.01, [0])) == [120.01]
}

test "five hours at 20.00 stand for 100.00 of cash" {
  home = family([sibling("Ann", 400, 10), sibling("Ben", 600, 0)], [])
  shares = divide(home, 300, [5, 0])
  expect shares.siblings[0]
    == Share { name: "Ann", cash: 100, hours: 5, time_credit: 100, capacity: 600 }
  expect shares.siblings[1].cash == 200
}

test "time is valued to the nearest cent, even at the limits" {
  expect value_of(0.25, 17.50) == 4.38
  expect value_of(0.01, 0.49) == 0
  home = Household { ..family([sibling("Ann", 1_000_000_000, 744)], []), hour_value: 1_000_000_000 }
  expect divide(home, 1_000_000_000, [744]).siblings[0].burden() == 745_000_000_000
}
