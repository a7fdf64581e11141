// Plans as a whole. cover.tests has what's covered, balance.tests who does it, and hiring.tests
// what's hired.
import random
import ./household { Mistake }
import ./random_families { small_family, small_need }
import ./samples { bill, carrying, family, sibling, task }

test "a family with no siblings or no needs has a plan" {
  expect make(family([], [])).coverage.is_empty()
  expect make(family([], [bill("Rent", 5), bill("Gas", 5)], parent_money: 7)).parent_cash == 5
  expect make(family([sibling("Ann", 0, 0)], [task("Visit", 1, 0)])).uncovered().is_empty()
}

test "a mistaken name is refused" {
  expect make(family([], [bill("Rent", 5, paid_by: "Bo")])) fails Mistake.unknown_payer(
    "Rent",
    "Bo",
  )
}

test "an optional visit may move an essential one, which stays covered" {
  call = task("Call", 2, only: ["Ann"])
  made = make(family([sibling("Ann", 0, 2), sibling("Ben", 0, 2)], [task("Shop", 2)], [call]))
  expect made.coverage.map(row => row.turns) == [[0, 1], [1, 0]]
}

test "siblings repay whoever the bills are charged to" {
  made = make(
    family(
      [sibling("Ann", 500, 0), sibling("Ben", 500, 0)],
      [bill("Rent", 300), bill("Pills", 200, paid_by: "Ann"), bill("Roof", 9000, paid_by: "Ben")],
      parent_money: 200,
    )
  )

  expect made.payments == [
    Payment { from: "Ben", to: "Mom", amount: 100 },
    Payment { from: "Ben", to: "Ann", amount: 50 },
  ]
}

test "the parent repays a sibling who paid for hired help" {
  lawn = task("Lawn", 1, 2, hire: 30, paid_by: "Ann")
  made = make(family([sibling("Ann", 0, 0)], [lawn], parent_money: 100))
  expect made.payments == [Payment { from: "Mom", to: "Ann", amount: 60 }]
}

test "whoever is behind pays more, within their offer, and nobody is paid what they carried" {
  home = family([sibling("Ann", 300, 0), sibling("Ben", 300, 0)], [bill("Rent", 400)])
  expect make(carrying(home, [50, -50])).shares.map(share => share.cash) == [150, 250]
  expect make(carrying(home, [500, -500])).shares.map(share => share.cash) == [100, 300]
  expect make(carrying(Household { ..home, essential: [] }, [500, -500])).payments.is_empty()
  expect make(carrying(home, [50, -49.99])) fails Mistake.unbalanced_carry(0.01)
}

// `make` checks its answer, and panics at a wrong one. These families are too large for the model.
test "a sound household gets a plan, however soon the search gives up" (seed: u32) {
  var rng = random.new(seed)
  for _ in 0..10 {
    home = small_family(edit rng)
    names = home.siblings.map(person => person.name)
    busy = Household {
      ..home,
      siblings: home.siblings.map(
        person => sibling(person.name, person.money * 3, person.hours * 3, person.travel_hours)
      ),
      essential: List.filled_by(rng.below(12), _ => small_need(edit rng, names)),
      optional: List.filled_by(rng.below(8), _ => small_need(edit rng, names)),
    }

    expect make(busy, rng.below(1 << rng.below(14))) succeeds
  }
}

test "optional needs never change what's essential, even when the search gives up" {
  var rng = random.new(2)
  for _ in 0..2000 {
    home = small_family(edit rng)
    effort = rng.below(300)
    whole = make(home, effort)
    for i, row in make(Household { ..home, optional: [] }, effort).coverage {
      expect whole.coverage[i].uncovered == row.uncovered
    }
  }
}
