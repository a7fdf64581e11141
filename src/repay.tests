// The siblings are named "0", "1" and so on.
fn standings_of(amounts: [Money], money_left: Amount = 1_000_000_000) -> List<Standing> {
  List.filled_by(amounts.size, at => Standing { name: "{at}", ahead: amounts[at], money_left })
}

fn Repaid.lines(self) -> List<Text> {
  @payments.map(payment => "{payment.from} repays {payment.to} {payment.amount}")
}

test "the limit is for each sibling, and those who are ahead share the total in proportion" {
  repaid = in_cash(standings_of([-30, 100, 0, -370, 300]), 50)
  expect repaid.lines() == ["0 repays 1 20.00", "0 repays 4 10.00", "3 repays 4 50.00"]
  expect repaid.carried == [0, 80, 0, -320, 240]
}

test "nobody repays more than the money that they have left" {
  repaid = in_cash(
    [
      Standing { name: "Ann", ahead: 600, money_left: 0 },
      Standing { name: "Ben", ahead: -300, money_left: 25.50 },
      Standing { name: "Cy", ahead: -300, money_left: 0 },
    ],
    1000,
  )

  expect repaid.lines() == ["Ben repays Ann 25.50"]
  expect repaid.carried == [574.50, -274.50, -300]
}

test "odd cents fall as they do for cash" {
  expect in_cash(standings_of([5, 5, 5, -15]), 1.01).carried == [4.66, 4.66, 4.67, -13.99]
  expect in_cash(standings_of([100, 200, -300]), 0.01).lines() == ["2 repays 1 0.01"]
}

test "nothing is repaid if the limit is 0, or nobody is behind" {
  expect in_cash(standings_of([7, -7]), 0) == Repaid { payments: [], carried: [7, -7] }
  expect in_cash(standings_of([0, 0]), 5) == Repaid { payments: [], carried: [0, 0] }
  expect in_cash([], 5) == Repaid { payments: [], carried: [] }
}

test "the furthest that siblings can be ahead is repaid up to the largest limit" {
  furthest: Money = 746_000_000_000
  expect in_cash(standings_of([furthest, furthest, -furthest * 2]), 1_000_000_000).carried
    == [745_500_000_000, 745_500_000_000, -1_491_000_000_000]
}

test "with enough money and a high enough limit, everyone ends up even" (others: List<i16>) {
  var amounts = others.map(cents => Money.units(cents))
  amounts.push(-amounts.sum())
  expect in_cash(standings_of(amounts), 1_000_000_000).carried.all(amount => amount == 0)
}
