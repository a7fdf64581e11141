// What's hired, in whole plans: worked examples first, and then drawn families.
import random
import ./balance_model
import ./cover_model { model }
import ./coverage { total_cost }
import ./household { Amount, Carried }
import ./plan { default_effort, make }
import ./random_families { mixed_family, small_family, with_random_carry }
import ./readings { all_given, burdens_for, burdens_of, turns_of }
import ./samples { at_25_an_hour, bill, carrying, family, sibling, task }

test "help is hired when it costs less than the time that it saves" {
  ann = sibling("Ann", 500, 20, travel: 1)
  expect turns_of(family([ann], [task("Lawn", 1, 4, hire: 39)])) == [[0]]
  expect turns_of(family([ann], [task("Lawn", 1, 4, hire: 41)])) == [[4]]
}

test "the parent's spare money hires cheap help, but not help at any price" {
  ann = sibling("Ann", 0, 4)
  expect turns_of(family([ann], [task("Lawn", 2, hire: 40)], parent_money: 1000)) == [[0]]
  expect turns_of(family([ann], [task("Lawn", 2, hire: 900)], parent_money: 1000)) == [[1]]
}

test "help isn't hired for convenience while a bill is unpaid" {
  expect turns_of(family([sibling("Ann", 500, 20)], [task("Lawn", 2, hire: 1), bill("Rent", 600)]))
    == [[1], [0]]
}

// Each trip takes time that's worth 100.00.
fn dialysis(parent_money: Amount, price: Amount = 60) -> Household {
  family(
    [sibling("Ann", 1000, 60), sibling("Ben", 1000, 60)],
    [bill("Rent", 900), task("Dialysis", 5, 12, hire: price)],
    parent_money: parent_money,
  )
}

test "cheap help is hired however much the parent offers" {
  offers: List<Amount> = [900, 940, 1000, 2000, 3000]
  plans = offers.map(offer => make(dialysis(offer)))
  expect plans.map(made => made.coverage[1].paid) == [12, 12, 12, 12, 12]
  expect plans.map(made => burdens_of(made)) == [[360, 360], [340, 340], [310, 310], [0, 0], [0, 0]]
  expect plans.map(made => made.parent_cash) == [900, 940, 1000, 1620, 1620]
}

test "the last of the parent's money goes toward cheap help, though it pays for only a part" {
  expect burdens_of(make(dialysis(1400))) == [110, 110]
}

test "the parent's unspent money doesn't hire dear help, or cheap help while money is held" {
  expect turns_of(dialysis(3000, price: 150))[1] == [6, 6]

  var home = dialysis(1000)
  home.essential.push(bill("Roof", 5000))
  expect turns_of(home)[1] == [6, 6]
}

test "help that's only cheap beside a long trip isn't hired to spare a sibling who lives nearby" {
  home = family(
    [
      sibling("Near", 50, 21),
      sibling("Far", 50, 16, travel: 1.5),
      sibling("Cy", 100, 17, travel: 1),
    ],
    [task("Errand", 1, 10, hire: 22.40), task("Stay", 6.5, hire: 115.44)],
    parent_money: 200,
  )

  expect turns_of(home) == [[10, 0, 0], [0, 0, 0]]
}

test "cheap help is hired in whatever order the siblings are listed" {
  people = [sibling("Ann", 500, 70), sibling("Ben", 500, 70), sibling("Cy", 500, 70, travel: 1)]
  order = each([0, 1, 2], [0, 2, 1], [1, 0, 2], [1, 2, 0], [2, 0, 1], [2, 1, 0])
  needs = [bill("Rent", 800), task("Pills", 0.25, 40), task("Weekend", 48, 2, hire: 600)]
  home = family(order.map(at => people[at]), needs, parent_money: 1200)
  made = make(Household { ..home, hour_value: 25 })
  expect made.coverage[2].paid == 2 and made.parent_cash == 1200
  expect burdens_of(made) == [350, 350, 350]
}

test "being behind doesn't make a sibling hire dear help in place of their own time" {
  people = [sibling("Ann", 0, 10), sibling("Ben", 1000, 10)]
  expect turns_of(at_25_an_hour(people, [task("Lawn", 1, hire: 900)], [1000, -1000])) == [[0, 1]]
}

test "a sibling who offers a lot of money doesn't pay more than their own free hour is worth" {
  (money, price) = each((Amount(10_000), Amount(22)), (Amount(1_000_000), Amount(100)))
  amount: Carried = each(100, 0)
  lawn = task("Lawn", 1, hire: price, only: ["Ben"])
  home = family([sibling("Ann", 400, 10), sibling("Ben", money, 1)], [lawn])
  made = make(carrying(home, [amount, -amount]))
  expect made.coverage[0].turns == [0, 1] and total_cost(made.coverage) == 0
  expect burdens_of(made) == [0, 20]
}

// The claim covers help that the parent can pay for in full. Here the siblings may pay the rest.
test "cheap help that would relieve the siblings is never passed over while the parent has money" {
  var rng = random.new(10), hiring = 0
  for _ in 0..3000 {
    var home = mixed_family(edit rng)
    home.parent.money = Money.units(rng.below(40_000))
    if rng.chance(0.5) { home = with_random_carry(edit rng, home) }
    made = make(home)
    if made.coverage.any(row => row.need is :task(_) and row.paid > 0) { hiring += 1 }
    if made.parent_cash == home.parent.money or model(home).held is not none { continue }

    for row in made.coverage {
      price = row.need.price() else continue
      for at, person in home.siblings {
        if row.turns[at] == 0 or not balance_model.is_cheap(row.need, person, home) { continue }

        var hired = all_given(made)
        hired.hours[at] -= row.need.hours_for(person) else panic("they have a turn")
        hired.money += price
        if hired.money > home.funds() { continue }
        expect not readings.is_lighter(
          burdens_for(hired, home)[..home.siblings.size],
          burdens_of(made),
        )
      }
    }
  }

  expect hiring > 1000
}

test "where all help is cheap, the siblings are no worse off if the parent offers more" {
  var rng = random.new(11)
  for _ in 0..3000 {
    var home = Household { ..mixed_family(edit rng), hour_value: 41 }
    home.parent.money = Money.units(rng.below(40_000))
    made = make(home)
    home.parent.money += Money.units(rng.below(20_000))
    richer = make(home)
    if made.uncovered().is_empty() {
      expect not readings.is_lighter(burdens_of(made), burdens_of(richer))
    }
  }
}

test "nothing is hired that a sibling could do, lowering someone's burden and raising nobody's" {
  var rng = random.new(13), compared = 0
  for _ in 0..4000 {
    var home = if rng.chance(0.7) { mixed_family(edit rng) } else { small_family(edit rng) }
    for edit person in home.siblings { person.money *= Int(10).pow(rng.below(7)) }
    home.parent.money *= Int(10).pow(rng.below(2) * rng.below(7))
    if rng.chance(0.5) { home = with_random_carry(edit rng, home) }

    made = make(home, effort: if rng.chance(0.8) { default_effort } else { rng.below(1000) })
    for row in made.coverage {
      if row.paid == 0 { continue }
      for at, person in home.siblings {
        var done = all_given(made)
        done.hours[at] += row.need.hours_for(person) else continue
        done.money -= row.need.price() else panic("it was hired")
        if done.hours[at] > person.hours { continue }

        expect not readings.is_lighter(burdens_for(done, home), burdens_for(all_given(made), home))
        compared += 1
      }
    }
  }

  expect compared > 2000
}
