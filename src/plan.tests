import random
import ./balance_model { has_nothing_to_save, is_cheap, least_strain }
import ./cover_model { after_one, all_offered, model }
import ./household { Amount, Carried, Hours, Mistake, Need, Sibling, Times }
import ./random_families { mixed_family, small_family, small_need, with_random_carry }
import ./readings { all_given, burdens_for, burdens_of, is_lighter, turns_of }
import ./rota { Given }
import ./samples { bill, carrying, family, sibling, task }
import ./strain

test "a family with no siblings or no needs has a plan" {
  expect make(family([], [])).coverage.is_empty()
  expect make(family([], [bill("Rent", 5), bill("Gas", 5)], parent_money: 7)).parent_cash == 5
  expect make(family([sibling("Ann", 0, 0)], [task("Visit", 1, 0)])).uncovered().is_empty()
}

test "a mistaken name is refused" {
  expect make(family([], [bill("Rent", 5, paid_by: "Bo")])) fails Mistake.unknown_payer(
    "Rent",
    "Bo",
  )
}

test "an optional visit may move an essential one, which stays covered" {
  call = task("Call", 2, only: ["Ann"])
  made = make(family([sibling("Ann", 0, 2), sibling("Ben", 0, 2)], [task("Shop", 2)], [call]))
  expect made.coverage.map(row => row.turns) == [[0, 1], [1, 0]]
}

test "siblings repay whoever the bills are charged to" {
  made = make(
    family(
      [sibling("Ann", 500, 0), sibling("Ben", 500, 0)],
      [bill("Rent", 300), bill("Pills", 200, paid_by: "Ann"), bill("Roof", 9000, paid_by: "Ben")],
      parent_money: 200,
    )
  )

  expect made.payments == [
    Payment { from: "Ben", to: "Mom", amount: 100 },
    Payment { from: "Ben", to: "Ann", amount: 50 },
  ]
}

test "the parent repays a sibling who paid for hired help" {
  lawn = task("Lawn", 1, 2, hire: 30, paid_by: "Ann")
  made = make(family([sibling("Ann", 0, 0)], [lawn], parent_money: 100))
  expect made.payments == [Payment { from: "Mom", to: "Ann", amount: 60 }]
}

test "whoever is behind pays more, within their offer, and nobody is paid what they carried" {
  home = family([sibling("Ann", 300, 0), sibling("Ben", 300, 0)], [bill("Rent", 400)])
  expect make(carrying(home, [50, -50])).shares.map(share => share.cash) == [150, 250]
  expect make(carrying(home, [500, -500])).shares.map(share => share.cash) == [100, 300]
  expect make(carrying(Household { ..home, essential: [] }, [500, -500])).payments.is_empty()
  expect make(carrying(home, [50, -49.99])) fails Mistake.unbalanced_carry(0.01)
}

test "visits are shared by what each can spare" {
  expect turns_of(family([sibling("Ann", 0, 30), sibling("Ben", 0, 10)], [task("Visit", 1, 8)]))
    == [[6, 2]]
}

test "equal siblings share the visits, even where cash could make up for them" {
  home = family(
    [sibling("Ann", 900, 9), sibling("Ben", 900, 9)],
    [bill("Rent", 800), task("Visit", 1, 8)],
  )
  expect turns_of(home)[1] == [4, 4]
}

test "the sibling who lives far away pays, and the one nearby visits" {
  made = make(
    family(
      [sibling("Far", 400, 20, travel: 4), sibling("Near", 400, 20)],
      [bill("Rent", 400), task("Visit", 2, 4)],
    )
  )

  expect made.shares.map(share => (share.cash, Hours(share.hours))) == [(280, 0), (120, 8)]
}

test "help is hired when it costs less than the time that it saves" {
  ann = sibling("Ann", 500, 20, travel: 1)
  expect turns_of(family([ann], [task("Lawn", 1, 4, hire: 39)])) == [[0]]
  expect turns_of(family([ann], [task("Lawn", 1, 4, hire: 41)])) == [[4]]
}

test "the parent's spare money hires cheap help, but not help at any price" {
  ann = sibling("Ann", 0, 4)
  expect turns_of(family([ann], [task("Lawn", 2, hire: 40)], parent_money: 1000)) == [[0]]
  expect turns_of(family([ann], [task("Lawn", 2, hire: 900)], parent_money: 1000)) == [[1]]
}

test "help isn't hired for convenience while a bill is unpaid" {
  expect turns_of(family([sibling("Ann", 500, 20)], [task("Lawn", 2, hire: 1), bill("Rent", 600)]))
    == [[1], [0]]
}

// Each trip takes time that's worth 100.00.
fn dialysis(parent_money: Amount, price: Amount = 60) -> Household {
  family(
    [sibling("Ann", 1000, 60), sibling("Ben", 1000, 60)],
    [bill("Rent", 900), task("Dialysis", 5, 12, hire: price)],
    parent_money: parent_money,
  )
}

test "cheap help is hired however much the parent offers" {
  offers: List<Amount> = [900, 940, 1000, 2000, 3000]
  plans = offers.map(offer => make(dialysis(offer)))
  expect plans.map(made => made.coverage[1].paid) == [12, 12, 12, 12, 12]
  expect plans.map(made => burdens_of(made)) == [[360, 360], [340, 340], [310, 310], [0, 0], [0, 0]]
  expect plans.map(made => made.parent_cash) == [900, 940, 1000, 1620, 1620]
}

test "the last of the parent's money goes toward cheap help, though it pays for only a part" {
  expect burdens_of(make(dialysis(1400))) == [110, 110]
}

test "dear help isn't hired in the same way, and nor is cheap help while money is held" {
  expect turns_of(dialysis(3000, price: 150))[1] == [6, 6]

  var home = dialysis(1000)
  home.essential.push(bill("Roof", 5000))
  expect turns_of(home)[1] == [6, 6]
}

test "help that's only cheap beside a long trip isn't hired to spare a sibling who lives nearby" {
  home = family(
    [
      sibling("Near", 50, 21),
      sibling("Far", 50, 16, travel: 1.5),
      sibling("Cy", 100, 17, travel: 1),
    ],
    [task("Errand", 1, 10, hire: 22.40), task("Stay", 6.5, hire: 115.44)],
    parent_money: 200,
  )

  expect turns_of(home) == [[10, 0, 0], [0, 0, 0]]
}

test "cheap help is hired in whatever order the siblings are listed" {
  people = [sibling("Ann", 500, 70), sibling("Ben", 500, 70), sibling("Cy", 500, 70, travel: 1)]
  order = each([0, 1, 2], [0, 2, 1], [1, 0, 2], [1, 2, 0], [2, 0, 1], [2, 1, 0])
  needs = [bill("Rent", 800), task("Pills", 0.25, 40), task("Weekend", 48, 2, hire: 600)]
  home = family(order.map(at => people[at]), needs, parent_money: 1200)
  made = make(Household { ..home, hour_value: 25 })
  expect made.coverage[2].paid == 2 and made.parent_cash == 1200
  expect burdens_of(made) == [350, 350, 350]
}

test "two siblings trade tasks when neither has room to take one first" {
  call = task("Call", 3, remote: true)
  home = family([sibling("Far", 0, 4, travel: 2), sibling("Near", 0, 3)], [task("Shop", 2), call])
  expect turns_of(home) == [[0, 1], [1, 0]]
}

test "a long stay is traded for many short errands, whoever is listed first" {
  near = sibling("Near", 0, 25)
  far = sibling("Far", 0, 40, travel: 3)
  needs = [task("Weekend", 24), task("Errand", 1, 10)]
  expect turns_of(family([far, near], needs)) == [[1, 0], [0, 10]]
  expect turns_of(family([near, far], needs)) == [[0, 1], [10, 0]]
}

test "such a trade is made even if it adds a little to one sibling, and may take several tasks" {
  home = family(
    [sibling("Near", 0, 10), sibling("Far", 0, 9, travel: 1)],
    [task("Hospital", 8), task("Pills", 0.25, 7), task("Mail", 0.25, 7)],
  )

  expect turns_of(home) == [[0, 1], [7, 0], [7, 0]]
}

test "hours and money are saved even where no chain of shifts or trade leads there" {
  taxes = task("Taxes", 2, 2, hire: 52, remote: true)
  home = Household {
    ..family(
      [sibling("Ann", 0, 9), sibling("Ben", 130, 6, travel: 0.5), sibling("Cy", 140, 8, travel: 3)],
      [
        task("Bath", 1.5, 8),
        task("Pills", 0.25, 22, hire: 12),
        task("Mail", 0.25, 4, hire: 14),
        taxes,
        bill("Rent", 200),
      ],
      parent_money: 160,
    ),
    hour_value: 25,
  }

  expect all_given(make(home)) == Given { hours: [9, 6, 6.5], money: 420 }
}

fn at_25_an_hour(siblings: List<Sibling>, needs: List<Need>, carried: [Carried]) -> Household {
  carrying(Household { ..family(siblings, needs), hour_value: 25 }, carried)
}

test "whoever is behind does more of the tasks" {
  people = [sibling("Ann", 0, 10), sibling("Ben", 0, 10)]
  visits = [task("Visit", 1, 4)]
  expect turns_of(at_25_an_hour(people, visits, [25, -25])) == [[1, 3]]
  expect turns_of(at_25_an_hour(people, visits, [1000, -1000])) == [[0, 4]]
  expect turns_of(at_25_an_hour(people, visits, [-1_000_000_000, 1_000_000_000])) == [[4, 0]]
}

test "two siblings who stay behind are evened out with each other" {
  people = [sibling("Ann", 0, 10), sibling("Ben", 0, 10), sibling("Cy", 0, 10)]
  carried: List<Carried> = each([1000, -475, -525], [1_000_000_000, -499_999_975, -500_000_025])
  expect turns_of(at_25_an_hour(people, [task("Visit", 1, 4)], carried)) == [[0, 1, 3]]
}

test "being behind doesn't send a sibling on a trip that could be saved" {
  ann = sibling("Ann", 0, 10)
  ben = sibling("Ben", 0, 4, travel: 3)
  times: Times = each(1, 3)
  needs = [task("Errand", 1), task("Paperwork", 1, times, remote: true)]
  expect turns_of(at_25_an_hour([ann, ben], needs, [1000, -1000])) == [[1, 0], [0, times]]
  expect turns_of(at_25_an_hour([ben, ann], needs, [-1000, 1000])) == [[0, 1], [times, 0]]
}

test "being behind doesn't make a sibling hire dear help in place of their own time" {
  people = [sibling("Ann", 0, 10), sibling("Ben", 1000, 10)]
  expect turns_of(at_25_an_hour(people, [task("Lawn", 1, hire: 900)], [1000, -1000])) == [[0, 1]]
}

test "a sibling who offers a lot of money doesn't pay more than their own free hour is worth" {
  (money, price) = each((Amount(10_000), Amount(22)), (Amount(1_000_000), Amount(100)))
  amount: Carried = each(100, 0)
  lawn = task("Lawn", 1, hire: price, only: ["Ben"])
  home = family([sibling("Ann", 400, 10), sibling("Ben", money, 1)], [lawn])
  made = make(carrying(home, [amount, -amount]))
  expect made.coverage[0].turns == [0, 1] and total_cost(made.coverage) == 0
  expect burdens_of(made) == [0, 20]
}

test "a sibling who is far behind and can spare little doesn't upset the others' balance" {
  cy = sibling("Cy", each(0, 0.01, 10), 0)
  people = [sibling("Ann", 0, 20), sibling("Ben", 0, 20, travel: 0.5), cy]
  expect turns_of(at_25_an_hour(people, [task("Visit", 2, 8)], [150, 150, -300])) == [[5, 3, 0]]
}

test "siblings who carry a little still share the visits, even where cash could make up for them" {
  home = family(
    [sibling("Ann", 900, 12), sibling("Ben", 900, 12)],
    [bill("Rent", 1200), task("Visit", 1.25, 8)],
  )

  hour_value: Amount = each(20, 17.50, 17.33)
  expect turns_of(carrying(Household { ..home, hour_value }, [100, -100]))[1] == [4, 4]
}

test "carrying doesn't give less to the sibling who's behind and more to the one who's ahead" {
  ann = sibling("Ann", 1000, 6, travel: 2)
  ben = sibling("Ben", 0, 6)
  needs = [task("Doctor", 2), task("Shopping", 1.5, 8, hire: 77)]
  amount: Carried = each(0, 100, 300, 1000)

  made = make(carrying(family([ben, ann], needs), [-amount, amount]))
  expect made.coverage.map(row => (row.turns, row.paid)) == [([0, 1], 0), ([4, 0], 4)]
  expect burdens_of(made) == [120, 388] and made.shares[1].cash == 308
  expect burdens_of(make(carrying(family([ann, ben], needs), [amount, -amount]))) == [388, 120]
}

// With no effort, the search gives up on whatever doesn't fit at once. Ann is given both trips to
// the shop, and is only relieved of one when the loads are balanced.
fn busy_ann(essential: List<Need>, optional: List<Need> = []) -> Household {
  family([sibling("Ann", 100, 4), sibling("Ben", 0, 4)], [task("Shop", 2, 2)] + essential, optional)
}

test "a need that the search gave up on gets the hours that balancing frees" {
  taxes = task("Taxes", 2, only: ["Ann"])
  made = make(each(busy_ann([taxes]), busy_ann([], [taxes])), effort: 0)
  expect made.coverage.map(row => row.turns) == [[1, 1], [1, 0]]
  expect made.coverage[1].reason is none
}

test "a bill that the search gave up on gets the money that's freed, and nothing stays held back" {
  bath = task("Bath", 2, hire: 90, only: ["Ann"])
  made = make(busy_ann([bath, bill("Pills", 70)], [bill("Cable", 30)]), effort: 0)
  expect made.uncovered().is_empty()
}

test "the loads are balanced again once such a need is covered" {
  people = [sibling("Ann", 0, 2), sibling("Ben", 0, 2), sibling("Cy", 0, 100)]
  shop = task("Shop", 2, 2)
  calls = task("Call", 1, 2, only: ["Ann", "Ben"])
  home = each(family(people, [shop, calls]), family(people, [shop], [calls]))
  expect make(home, effort: 0).coverage.map(row => row.turns) == [[0, 0, 2], [1, 1, 0]]
}

test "a need is uncovered only if no arrangement fits it in beside the needs before it" {
  var rng = random.new(1), short = 0
  for _ in 0..3000 {
    home = small_family(edit rng)
    made = make(home)
    expect made.coverage.map(row => Int(row.uncovered)) == model(home).uncovered
    for row in made.coverage { expect (row.reason is none) == (row.uncovered == 0) }
    if not made.uncovered().is_empty() { short += 1 }
  }

  expect 1000 < short < 2500  // Both kinds of month are well represented.
}

test "while an essential need with a price is uncovered, the least is spent and the rest is held" {
  var rng = random.new(4), holding = 0
  for _ in 0..3000 {
    home = small_family(edit rng)
    made = make(home)
    held = model(home).held
    if held is some(money) {
      expect all_offered(home).money - total_cost(made.coverage) == money
      holding += 1
    }

    for i, row in made.coverage {
      if row.uncovered == 0 { continue }
      is_held = i >= home.essential.size and held is not none and row.need.price() is not none
      expect row.reason == if is_held { :held_back } else { :no_room }
    }
  }

  expect 500 < holding < 2500
}

test "a search with little effort never says that there's no room for a need that fits" {
  var rng = random.new(5), given_up = 0
  for _ in 0..6000 {
    home = small_family(edit rng).without_optional()
    var states = Set.of([all_offered(home)])
    for row in make(home, rng.below(100)).coverage {
      for _ in 0..row.need.times() - row.uncovered {
        states = after_one(row.need, home, states, true)
      }

      expect not states.is_empty() and row.reason != :held_back
      if row.reason == :no_room { expect after_one(row.need, home, states, true).is_empty() }
      if row.reason == :search_limit { given_up += 1 }
    }
  }

  expect given_up > 100
}

// `make` checks its answer, and panics at a wrong one. These families are too large for the model.
test "a sound household gets a plan, however soon the search gives up" (seed: u32) {
  var rng = random.new(seed)
  for _ in 0..10 {
    home = small_family(edit rng)
    names = home.siblings.map(person => person.name)
    busy = Household {
      ..home,
      siblings: home.siblings.map(
        person => sibling(person.name, person.money * 3, person.hours * 3, person.travel_hours)
      ),
      essential: List.filled_by(rng.below(12), _ => small_need(edit rng, names)),
      optional: List.filled_by(rng.below(8), _ => small_need(edit rng, names)),
    }

    expect make(busy, rng.below(1 << rng.below(14))) succeeds
  }
}

test "optional needs never change what's essential, even when the search gives up" {
  var rng = random.new(2)
  for _ in 0..2000 {
    home = small_family(edit rng)
    effort = rng.below(300)
    whole = make(home, effort)
    for i, row in make(Household { ..home, optional: [] }, effort).coverage {
      expect whole.coverage[i].uncovered == row.uncovered
    }
  }
}

test "balancing nearly always finds the best arrangement for a small family" {
  var rng = random.new(3), tried = 0, missed = 0
  while tried < 1000 {
    home = small_family(edit rng)
    made = make(home)
    occasions = made.coverage.flat_map(row => List.filled(row.need.times(), row.need))
    if home.siblings.size < 2 or occasions.size < 4 or not made.uncovered().is_empty() { continue }

    tried += 1
    if strain.of(all_given(made), home) > least_strain(made, home) * 1.001 { missed += 1 }
  }

  // In these three, the better arrangement takes several shifts at once that don't form a chain.
  expect missed <= 3
}

test "no hours or money could be saved without adding to someone's hours or to the spending" {
  var rng = random.new(6)
  for _ in 0..3000 {
    home = if rng.chance(0.8) { mixed_family(edit rng) } else { small_family(edit rng) }
    made = make(home)
    expect has_nothing_to_save(made, home)
  }
}

// Of 1,000 families whose needs are all covered, how many have 5% more strain than they need to.
fn count_misses(is_carrying: Bool) -> Int {
  var rng = random.new(7), tried = 0, missed = 0
  while tried < 1000 {
    var home = mixed_family(edit rng)
    if is_carrying { home = with_random_carry(edit rng, home) }
    made = make(home)
    if not made.uncovered().is_empty() { continue }

    tried += 1
    if strain.of(all_given(made), home) > least_strain(made, home) * 1.05 { missed += 1 }
  }

  missed
}

test "with long and short tasks, 99 plans in 100 come within 5% of the least strain" {
  expect count_misses(is_carrying: false) <= 10
}

test "so they do with amounts carried" { expect count_misses(is_carrying: true) <= 10 }

test "whatever is carried, the same needs are covered, and nothing could be saved for free" {
  var rng = random.new(8), steered = 0
  for _ in 0..2000 {
    even = if rng.chance(0.5) { mixed_family(edit rng) } else { small_family(edit rng) }
    home = with_random_carry(edit rng, even)
    made = make(home)
    usual = make(even)
    expect made.uncovered().map(row => (row.need, row.uncovered, row.reason))
      == usual.uncovered().map(row => (row.need, row.uncovered, row.reason))

    expect has_nothing_to_save(made, home)
    if made.coverage != usual.coverage { steered += 1 }
  }

  expect steered > 500
}

test "whatever is carried, another hour or another 10.00 never lowers the strain" {
  var rng = random.new(9)
  for _ in 0..3000 {
    home = with_random_carry(edit rng, mixed_family(edit rng))
    given = Given {
      hours: home.siblings.map(person => Hours.units(rng.below(person.hours.units + 1))),
      money: Money.units(rng.below(home.funds().units + 1)),
    }

    for at, person in home.siblings {
      var longer = copy given
      longer.hours[at] += 1
      if longer.hours[at] <= person.hours {
        expect strain.of(longer, home) > strain.of(given, home)
      }
    }

    dearer = Given { ..given, money: given.money + 10 }
    if dearer.money <= home.funds() { expect strain.of(dearer, home) > strain.of(given, home) }
  }
}

test "with amounts carried, a plan does as well as leaving the tasks where they'd be with none" {
  var rng = random.new(12)
  for _ in 0..4000 {
    even = if rng.chance(0.8) { mixed_family(edit rng) } else { small_family(edit rng) }
    home = with_random_carry(edit rng, even)
    made = make(home)
    usual = make(even)
    expect strain.of(all_given(made), home) <= strain.of(all_given(usual), home)
    expect not is_lighter(burdens_for(all_given(usual), home), burdens_for(all_given(made), home))
  }
}

// The claim covers help that the parent can pay for in full. Here the siblings may pay the rest.
test "cheap help that would relieve the siblings is never passed over while the parent has money" {
  var rng = random.new(10), hiring = 0
  for _ in 0..3000 {
    var home = mixed_family(edit rng)
    home.parent.money = Money.units(rng.below(40_000))
    if rng.chance(0.5) { home = with_random_carry(edit rng, home) }
    made = make(home)
    if made.coverage.any(row => row.need is :task(_) and row.paid > 0) { hiring += 1 }
    if made.parent_cash == home.parent.money or model(home).held is not none { continue }

    for row in made.coverage {
      price = row.need.price() else continue
      for at, person in home.siblings {
        if row.turns[at] == 0 or not is_cheap(row.need, person, home) { continue }

        var hired = all_given(made)
        hired.hours[at] -= row.need.hours_for(person) else panic("they have a turn")
        hired.money += price
        if hired.money > home.funds() { continue }
        expect not is_lighter(burdens_for(hired, home)[..home.siblings.size], burdens_of(made))
      }
    }
  }

  expect hiring > 1000
}

test "where all help is cheap, the siblings are no worse off if the parent offers more" {
  var rng = random.new(11)
  for _ in 0..3000 {
    var home = Household { ..mixed_family(edit rng), hour_value: 41 }
    home.parent.money = Money.units(rng.below(40_000))
    made = make(home)
    home.parent.money += Money.units(rng.below(20_000))
    richer = make(home)
    if made.uncovered().is_empty() { expect not is_lighter(burdens_of(made), burdens_of(richer)) }
  }
}

test "nothing is hired that a sibling could do, lowering someone's burden and raising nobody's" {
  var rng = random.new(13), compared = 0
  for _ in 0..4000 {
    var home = if rng.chance(0.7) { mixed_family(edit rng) } else { small_family(edit rng) }
    for edit person in home.siblings { person.money *= Int(10).pow(rng.below(7)) }
    home.parent.money *= Int(10).pow(rng.below(2) * rng.below(7))
    if rng.chance(0.5) { home = with_random_carry(edit rng, home) }

    made = make(home, effort: if rng.chance(0.8) { default_effort } else { rng.below(1000) })
    for row in made.coverage {
      if row.paid == 0 { continue }
      for at, person in home.siblings {
        var done = all_given(made)
        done.hours[at] += row.need.hours_for(person) else continue
        done.money -= row.need.price() else panic("it was hired")
        if done.hours[at] > person.hours { continue }

        expect not is_lighter(burdens_for(done, home), burdens_for(all_given(made), home))
        compared += 1
      }
    }
  }

  expect compared > 2000
}
