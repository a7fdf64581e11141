// Draws the households that the tests of plans are tried on.
import random
import ./household { Amount, Household, Hours, Money, Name, Need }
import ./samples { bill, family, sibling, task }

// A small family whose money and hours are often just enough, or just too little.
pub fn small_family(edit rng: random.Rng) -> Household {
  names: List<Name> = ["Ann", "Ben", "Cy"]
  count = rng.below(4)
  siblings = List.filled_by(
    count,
    at => sibling(
      names[at],
      Money.units(rng.below(4) * rng.below(3000)),
      Hours.units(50 * rng.below(14)),
      travel: Hours.units(50 * rng.below(3)),
    ),
  )

  essential = List.filled_by(rng.below(5), _ => small_need(edit rng, names[..count]))
  optional = List.filled_by(rng.below(3), _ => small_need(edit rng, names[..count]))
  home = family(siblings, essential, optional, Money.units(rng.below(2) * rng.below(5000)))
  Household { ..home, hour_value: Money.units(rng.below(4) * 1111) }
}

pub fn small_need(edit rng: random.Rng, names: [Name]) -> Need {
  price: Amount = Money.units(rng.below(8) * 499)
  paid_by = if rng.chance(0.5) { rng.choice(names) } else { none }
  if rng.chance(0.3) { return bill("Bill", price, paid_by) }

  hours = Hours.units(50 + 50 * rng.below(5))
  times = rng.below(4)
  remote = rng.chance(0.2)
  only = if rng.chance(0.3) { some(names.filter(_ => rng.chance(0.5))) } else { none }
  hire = if rng.chance(0.6) { some(price) } else { none }
  task("Task", hours, times, hire, only, remote, paid_by)
}

// A month with a long stay and many short errands, which the siblings may have to travel for.
pub fn mixed_family(edit rng: random.Rng) -> Household {
  names: List<Name> = ["Ann", "Ben", "Cy"]
  siblings = List.filled_by(
    rng.between(2, 3),
    at => sibling(
      names[at],
      Money.units(rng.below(3) * 5000),
      Hours.units(100 * rng.between(8, 24)),
      travel: Hours.units(50 * rng.below(4)),
    ),
  )

  var needs = [
    mixed_task(edit rng, quarters: rng.between(24, 48), times: rng.between(1, 2)),
    mixed_task(edit rng, quarters: rng.between(1, 4), times: rng.between(4, 10)),
    mixed_task(edit rng, quarters: rng.between(1, 8), times: rng.below(5)),
    bill("Bill", Money.units(rng.below(3) * 3000)),
  ]

  rng.shuffle(edit needs)
  cut = rng.between(2, 4)
  family(siblings, needs[..cut], needs[cut..], Money.units(rng.below(3) * 10_000))
}

fn mixed_task(edit rng: random.Rng, quarters: Int, times: Int) -> Need {
  price: Amount = Money.units(quarters * rng.between(400, 1000))
  remote = rng.chance(0.2)
  hire = if rng.chance(0.4) { some(price) } else { none }
  task("Task", Hours.units(25 * quarters), times, hire, remote: remote)
}

// The amounts run from cents to far more than anyone offers.
pub fn with_random_carry(edit rng: random.Rng, take home: Household) -> Household {
  most = Int(10).pow(rng.between(2, 9))
  for at in 1..home.siblings.size {
    amount = Money.units(rng.between(-most, most))
    home.siblings[at].carried += amount
    home.siblings[at - 1].carried -= amount
  }

  home
}
