import random
import ./household { Hours, Money }
import ./random_families { mixed_family, with_random_carry }

test "whatever is carried, another hour or another 10.00 never lowers the strain" {
  var rng = random.new(9)
  for _ in 0..3000 {
    home = with_random_carry(edit rng, mixed_family(edit rng))
    given = Given {
      hours: home.siblings.map(person => Hours.units(rng.below(person.hours.units + 1))),
      money: Money.units(rng.below(home.funds().units + 1)),
    }

    for at, person in home.siblings {
      var longer = copy given
      longer.hours[at] += 1
      if longer.hours[at] <= person.hours { expect of(longer, home) > of(given, home) }
    }

    dearer = Given { ..given, money: given.money + 10 }
    if dearer.money <= home.funds() { expect of(dearer, home) > of(given, home) }
  }
}
