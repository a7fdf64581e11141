import random
import ./household { Amount, Bill, Carried, Hours, Mistake, Name, Need, Sibling, Task, Times }
import ./samples { bill, carrying, family, sibling, task }
import ./rota { Given }
import ./strain

test "a family with no siblings or no needs has a plan" {
  expect make(family([], [])).coverage.is_empty()
  expect make(family([], [bill("Rent", 5), bill("Gas", 5)], parent_money: 7)).parent_cash == 5
  expect make(family([sibling("Ann", 0, 0)], [task("Visit", 1, 0)])).uncovered().is_empty()
}

test "a mistaken name is refused" {
  expect make(family([], [bill("Rent", 5, paid_by: "Bo")])) fails Mistake.unknown_payer(
    "Rent",
    "Bo",
  )
}

test "an optional visit may move an essential one, which stays covered" {
  call = task("Call", 2, only: ["Ann"])
  made = make(family([sibling("Ann", 0, 2), sibling("Ben", 0, 2)], [task("Shop", 2)], [call]))
  expect made.coverage.map(row => row.turns) == [[0, 1], [1, 0]]
}

test "siblings repay whoever the bills are charged to" {
  made = make(
    family(
      [sibling("Ann", 500, 0), sibling("Ben", 500, 0)],
      [bill("Rent", 300), bill("Pills", 200, paid_by: "Ann"), bill("Roof", 9000, paid_by: "Ben")],
      parent_money: 200,
    )
  )

  expect made.payments == [
    Payment { from: "Ben", to: "Mom", amount: 100 },
    Payment { from: "Ben", to: "Ann", amount: 50 },
  ]
}

test "the parent repays a sibling who paid for hired help" {
  lawn = task("Lawn", 1, 2, hire: 30, paid_by: "Ann")
  made = make(family([sibling("Ann", 0, 0)], [lawn], parent_money: 100))
  expect made.payments == [Payment { from: "Mom", to: "Ann", amount: 60 }]
}

test "whoever is behind pays more, within their offer, and nobody is paid what they carried" {
  home = family([sibling("Ann", 300, 0), sibling("Ben", 300, 0)], [bill("Rent", 400)])
  expect make(carrying(home, [50, -50])).shares.map(share => share.cash) == [150, 250]
  expect make(carrying(home, [500, -500])).shares.map(share => share.cash) == [100, 300]
  expect make(carrying(Household { ..home, essential: [] }, [500, -500])).payments.is_empty()
  expect make(carrying(home, [50, -49.99])) fails Mistake.unbalanced_carry(0.01)
}

fn turns_of(home: Household) -> List<List<Int>> {
  make(home).coverage.map(row => row.turns.map(times => Int(times)))
}

fn burdens_of(made: Plan) -> List<Money> { made.shares.map(share => share.burden()) }

test "visits are shared by what each can spare" {
  expect turns_of(family([sibling("Ann", 0, 30), sibling("Ben", 0, 10)], [task("Visit", 1, 8)]))
    == [[6, 2]]
}

test "equal siblings share the visits, even where cash could make up for them" {
  home = family(
    [sibling("Ann", 900, 9), sibling("Ben", 900, 9)],
    [bill("Rent", 800), task("Visit", 1, 8)],
  )
  expect turns_of(home)[1] == [4, 4]
}

test "the sibling who lives far away pays, and the one nearby visits" {
  made = make(
    family(
      [sibling("Far", 400, 20, travel: 4), sibling("Near", 400, 20)],
      [bill("Rent", 400), task("Visit", 2, 4)],
    )
  )

  expect made.shares.map(share => (share.cash, Hours(share.hours))) == [(280, 0), (120, 8)]
}

test "help is hired when it costs less than the time that it saves" {
  ann = sibling("Ann", 500, 20, travel: 1)
  expect turns_of(family([ann], [task("Lawn", 1, 4, hire: 39)])) == [[0]]
  expect turns_of(family([ann], [task("Lawn", 1, 4, hire: 41)])) == [[4]]
}

test "the parent's spare money hires cheap help, but not help at any price" {
  ann = sibling("Ann", 0, 4)
  expect turns_of(family([ann], [task("Lawn", 2, hire: 40)], parent_money: 1000)) == [[0]]
  expect turns_of(family([ann], [task("Lawn", 2, hire: 900)], parent_money: 1000)) == [[1]]
}

test "help isn't hired for convenience while a bill is unpaid" {
  expect turns_of(family([sibling("Ann", 500, 20)], [task("Lawn", 2, hire: 1), bill("Rent", 600)]))
    == [[1], [0]]
}

// Each trip takes time that's worth 100.00.
fn dialysis(parent_money: Amount, price: Amount = 60) -> Household {
  family(
    [sibling("Ann", 1000, 60), sibling("Ben", 1000, 60)],
    [bill("Rent", 900), task("Dialysis", 5, 12, hire: price)],
    parent_money: parent_money,
  )
}

test "cheap help is hired however much the parent offers" {
  offers: List<Amount> = [900, 940, 1000, 2000, 3000]
  plans = offers.map(offer => make(dialysis(offer)))
  expect plans.map(made => made.coverage[1].paid) == [12, 12, 12, 12, 12]
  expect plans.map(made => burdens_of(made)) == [[360, 360], [340, 340], [310, 310], [0, 0], [0, 0]]
  expect plans.map(made => made.parent_cash) == [900, 940, 1000, 1620, 1620]
}

test "the last of the parent's money goes toward cheap help, though it pays for only a part" {
  expect burdens_of(make(dialysis(1400))) == [110, 110]
}

test "dear help isn't hired in the same way, and nor is cheap help while money is held" {
  expect turns_of(dialysis(3000, price: 150))[1] == [6, 6]

  var home = dialysis(1000)
  home.essential.push(bill("Roof", 5000))
  expect turns_of(home)[1] == [6, 6]
}

test "help that's only cheap beside a long trip isn't hired to spare a sibling who lives nearby" {
  home = family(
    [
      sibling("Near", 50, 21),
      sibling("Far", 50, 16, travel: 1.5),
      sibling("Cy", 100, 17, travel: 1),
    ],
    [task("Errand", 1, 10, hire: 22.40), task("Stay", 6.5, hire: 115.44)],
    parent_money: 200,
  )

  expect turns_of(home) == [[10, 0, 0], [0, 0, 0]]
}

test "cheap help is hired in whatever order the siblings are listed" {
  people = [sibling("Ann", 500, 70), sibling("Ben", 500, 70), sibling("Cy", 500, 70, travel: 1)]
  order = each([0, 1, 2], [0, 2, 1], [1, 0, 2], [1, 2, 0], [2, 0, 1], [2, 1, 0])
  needs = [bill("Rent", 800), task("Pills", 0.25, 40), task("Weekend", 48, 2, hire: 600)]
  home = family(order.map(at => people[at]), needs, parent_money: 1200)
  made = make(Household { ..home, hour_value: 25 })
  expect made.coverage[2].paid == 2 and made.parent_cash == 1200
  expect burdens_of(made) == [350, 350, 350]
}

test "two siblings trade tasks when neither has room to take one first" {
  call = task("Call", 3, remote: true)
  home = family([sibling("Far", 0, 4, travel: 2), sibling("Near", 0, 3)], [task("Shop", 2), call])
  expect turns_of(home) == [[0, 1], [1, 0]]
}

test "a long stay is traded for many short errands, whoever is listed first" {
  near = sibling("Near", 0, 25)
  far = sibling("Far", 0, 40, travel: 3)
  needs = [task("Weekend", 24), task("Errand", 1, 10)]
  expect turns_of(family([far, near], needs)) == [[1, 0], [0, 10]]
  expect turns_of(family([near, far], needs)) == [[0, 1], [10, 0]]
}

test "such a trade is made even if it adds a little to one sibling, and may take several tasks" {
  home = family(
    [sibling("Near", 0, 10), sibling("Far", 0, 9, travel: 1)],
    [task("Hospital", 8), task("Pills", 0.25, 7), task("Mail", 0.25, 7)],
  )

  expect turns_of(home) == [[0, 1], [7, 0], [7, 0]]
}

test "hours and money are saved even where no chain of shifts or trade leads there" {
  taxes = task("Taxes", 2, 2, hire: 52, remote: true)
  home = Household {
    ..family(
      [sibling("Ann", 0, 9), sibling("Ben", 130, 6, travel: 0.5), sibling("Cy", 140, 8, travel: 3)],
      [
        task("Bath", 1.5, 8),
        task("Pills", 0.25, 22, hire: 12),
        task("Mail", 0.25, 4, hire: 14),
        taxes,
        bill("Rent", 200),
      ],
      parent_money: 160,
    ),
    hour_value: 25,
  }

  expect all_given(make(home)) == Given { hours: [9, 6, 6.5], money: 420 }
}

fn at_25_an_hour(siblings: List<Sibling>, needs: List<Need>, carried: [Carried]) -> Household {
  carrying(Household { ..family(siblings, needs), hour_value: 25 }, carried)
}

test "whoever is behind does more of the tasks" {
  people = [sibling("Ann", 0, 10), sibling("Ben", 0, 10)]
  visits = [task("Visit", 1, 4)]
  expect turns_of(at_25_an_hour(people, visits, [25, -25])) == [[1, 3]]
  expect turns_of(at_25_an_hour(people, visits, [1000, -1000])) == [[0, 4]]
  expect turns_of(at_25_an_hour(people, visits, [-1_000_000_000, 1_000_000_000])) == [[4, 0]]
}

test "two siblings who stay behind are evened out with each other" {
  people = [sibling("Ann", 0, 10), sibling("Ben", 0, 10), sibling("Cy", 0, 10)]
  carried: List<Carried> = each([1000, -475, -525], [1_000_000_000, -499_999_975, -500_000_025])
  expect turns_of(at_25_an_hour(people, [task("Visit", 1, 4)], carried)) == [[0, 1, 3]]
}

test "being behind doesn't send a sibling on a trip that could be saved" {
  ann = sibling("Ann", 0, 10)
  ben = sibling("Ben", 0, 4, travel: 3)
  times: Times = each(1, 3)
  needs = [task("Errand", 1), task("Paperwork", 1, times, remote: true)]
  expect turns_of(at_25_an_hour([ann, ben], needs, [1000, -1000])) == [[1, 0], [0, times]]
  expect turns_of(at_25_an_hour([ben, ann], needs, [-1000, 1000])) == [[0, 1], [times, 0]]
}

test "being behind doesn't make a sibling hire dear help in place of their own time" {
  people = [sibling("Ann", 0, 10), sibling("Ben", 1000, 10)]
  expect turns_of(at_25_an_hour(people, [task("Lawn", 1, hire: 900)], [1000, -1000])) == [[0, 1]]
}

test "a sibling who offers a lot of money doesn't pay more than their own free hour is worth" {
  (money, price) = each((Amount(10_000), Amount(22)), (Amount(1_000_000), Amount(100)))
  amount: Carried = each(100, 0)
  lawn = task("Lawn", 1, hire: price, only: ["Ben"])
  home = family([sibling("Ann", 400, 10), sibling("Ben", money, 1)], [lawn])
  made = make(carrying(home, [amount, -amount]))
  expect made.coverage[0].turns == [0, 1] and total_cost(made.coverage) == 0
  expect burdens_of(made) == [0, 20]
}

test "a sibling who is far behind and can spare little doesn't upset the others' balance" {
  cy = sibling("Cy", each(0, 0.01, 10), 0)
  people = [sibling("Ann", 0, 20), sibling("Ben", 0, 20, travel: 0.5), cy]
  expect turns_of(at_25_an_hour(people, [task("Visit", 2, 8)], [150, 150, -300])) == [[5, 3, 0]]
}

test "siblings who carry a little still share the visits, even where cash could make up for them" {
  home = family(
    [sibling("Ann", 900, 12), sibling("Ben", 900, 12)],
    [bill("Rent", 1200), task("Visit", 1.25, 8)],
  )

  hour_value: Amount = each(20, 17.50, 17.33)
  expect turns_of(carrying(Household { ..home, hour_value }, [100, -100]))[1] == [4, 4]
}

test "carrying doesn't give less to the sibling who's behind and more to the one who's ahead" {
  ann = sibling("Ann", 1000, 6, travel: 2)
  ben = sibling("Ben", 0, 6)
  needs = [task("Doctor", 2), task("Shopping", 1.5, 8, hire: 77)]
  amount: Carried = each(0, 100, 300, 1000)

  made = make(carrying(family([ben, ann], needs), [-amount, amount]))
  expect made.coverage.map(row => (row.turns, row.paid)) == [([0, 1], 0), ([4, 0], 4)]
  expect burdens_of(made) == [120, 388] and made.shares[1].cash == 308
  expect burdens_of(make(carrying(family([ann, ben], needs), [amount, -amount]))) == [388, 120]
}

// With no effort, the search gives up on whatever doesn't fit at once. Ann is given both trips to
// the shop, and is only relieved of one when the loads are balanced.
fn busy_ann(essential: List<Need>, optional: List<Need> = []) -> Household {
  family([sibling("Ann", 100, 4), sibling("Ben", 0, 4)], [task("Shop", 2, 2)] + essential, optional)
}

test "a need that the search gave up on gets the hours that balancing frees" {
  taxes = task("Taxes", 2, only: ["Ann"])
  made = make(each(busy_ann([taxes]), busy_ann([], [taxes])), effort: 0)
  expect made.coverage.map(row => row.turns) == [[1, 1], [1, 0]]
  expect made.coverage[1].reason is none
}

test "a bill that the search gave up on gets the money that's freed, and nothing stays held back" {
  bath = task("Bath", 2, hire: 90, only: ["Ann"])
  made = make(busy_ann([bath, bill("Pills", 70)], [bill("Cable", 30)]), effort: 0)
  expect made.uncovered().is_empty()
}

test "the loads are balanced again once such a need is covered" {
  people = [sibling("Ann", 0, 2), sibling("Ben", 0, 2), sibling("Cy", 0, 100)]
  shop = task("Shop", 2, 2)
  calls = task("Call", 1, 2, only: ["Ann", "Ben"])
  home = each(family(people, [shop, calls]), family(people, [shop], [calls]))
  expect make(home, effort: 0).coverage.map(row => row.turns) == [[0, 0, 2], [1, 1, 0]]
}

// A small family whose money and hours are often just enough, or just too little.
fn small_family(edit rng: random.Rng) -> Household {
  names: List<Name> = ["Ann", "Ben", "Cy"]
  count = rng.below(4)
  siblings = List.filled_by(
    count,
    at => sibling(
      names[at],
      Money.units(rng.below(4) * rng.below(3000)),
      Hours.units(50 * rng.below(14)),
      travel: Hours.units(50 * rng.below(3)),
    ),
  )

  essential = List.filled_by(rng.below(5), _ => small_need(edit rng, names[..count]))
  optional = List.filled_by(rng.below(3), _ => small_need(edit rng, names[..count]))
  home = family(siblings, essential, optional, Money.units(rng.below(2) * rng.below(5000)))
  Household { ..home, hour_value: Money.units(rng.below(4) * 1111) }
}

fn small_need(edit rng: random.Rng, names: [Name]) -> Need {
  price: Amount = Money.units(rng.below(8) * 499)
  paid_by = if rng.chance(0.5) { rng.choice(names) } else { none }
  if rng.chance(0.3) { return bill("Bill", price, paid_by) }

  hours = Hours.units(50 + 50 * rng.below(5))
  times = rng.below(4)
  remote = rng.chance(0.2)
  only = if rng.chance(0.3) { some(names.filter(_ => rng.chance(0.5))) } else { none }
  hire = if rng.chance(0.6) { some(price) } else { none }
  task("Task", hours, times, hire, only, remote, paid_by)
}

// The model keeps every state that the needs so far could leave, and calls none of the planner.
data Left { hours: List<Hours>, money: Money }

fn after_one(need: Need, home: Household, states: Set<Left>, may_spend: Bool) -> Set<Left> {
  price = match need {
    :bill(owed) => some(owed.amount)
    :task(chore) => chore.hire_price
  }

  var next = Set<Left>()
  for left in states {
    if price is some(amount) and amount <= left.money and (may_spend or amount == 0) {
      _ = next.add(Left { ..left, money: left.money - amount })
    }

    :task(chore) = need else continue
    for at, person in home.siblings {
      if chore.only is some(names) and not names.has(person.name) { continue }
      var after = left
      after.hours[at] -= chore.hours
      if not chore.remote { after.hours[at] -= person.travel_hours }
      if after.hours[at] >= 0 { _ = next.add(after) }
    }
  }

  next
}

// Covers what it can of a need, and returns how many occasions are left uncovered.
fn model_cover(need: Need, home: Household, edit states: Set<Left>, may_spend: Bool) -> Int {
  var uncovered = if need is :task(chore) { Int(chore.times) } else { 1 }
  while uncovered > 0 {
    next = after_one(need, home, states, may_spend)
    if next.is_empty() { break }
    states = next
    uncovered -= 1
  }

  uncovered
}

fn all_offered(home: Household) -> Left {
  var money: Money = home.parent.money
  for person in home.siblings { money += person.money }
  Left { hours: home.siblings.map(person => Hours(person.hours)), money }
}

// `held` is the money that's kept for an uncovered essential need, if one has a price.
data Expected { uncovered: List<Int>, held: Money? }

fn model(home: Household) -> Expected {
  var states = Set.of([all_offered(home)])
  var uncovered = List<Int>(), may_spend = true
  for need in home.essential {
    short = model_cover(need, home, edit states, true)
    uncovered.push(short)
    if short > 0 and (need is :bill(_) or need is :task(Task { hire_price: some(_), .. })) {
      may_spend = false
    }
  }

  // Money that's held is the most that could be left over, and none of it can be touched.
  var held: Money? = none
  if not may_spend {
    most = states.map(left => left.money).max() else panic("there's always a state")
    states.retain(left => left.money == most)
    held = most
  }

  for need in home.optional {
    uncovered.push(model_cover(need, home, edit states, may_spend))
  }

  Expected { uncovered, held }
}

test "a need is uncovered only if no arrangement fits it in beside the needs before it" {
  var rng = random.new(1), short = 0
  for _ in 0..3000 {
    home = small_family(edit rng)
    made = make(home)
    expect made.coverage.map(row => Int(row.uncovered)) == model(home).uncovered
    for row in made.coverage { expect (row.reason is none) == (row.uncovered == 0) }
    if not made.uncovered().is_empty() { short += 1 }
  }

  expect 1000 < short < 2500  // Both kinds of month are well represented.
}

test "while an essential need with a price is uncovered, the least is spent and the rest is held" {
  var rng = random.new(4), holding = 0
  for _ in 0..3000 {
    home = small_family(edit rng)
    made = make(home)
    held = model(home).held
    if held is some(money) {
      expect all_offered(home).money - total_cost(made.coverage) == money
      holding += 1
    }

    for i, row in made.coverage {
      if row.uncovered == 0 { continue }
      is_held = i >= home.essential.size and held is not none and row.need.price() is not none
      expect row.reason == if is_held { :held_back } else { :no_room }
    }
  }

  expect 500 < holding < 2500
}

test "a search with little effort never says that there's no room for a need that fits" {
  var rng = random.new(5), given_up = 0
  for _ in 0..6000 {
    home = small_family(edit rng).without_optional()
    var states = Set.of([all_offered(home)])
    for row in make(home, rng.below(100)).coverage {
      for _ in 0..row.need.times() - row.uncovered {
        states = after_one(row.need, home, states, true)
      }

      expect not states.is_empty() and row.reason != :held_back
      if row.reason == :no_room { expect after_one(row.need, home, states, true).is_empty() }
      if row.reason == :search_limit { given_up += 1 }
    }
  }

  expect given_up > 100
}

// `make` checks its answer, and panics at a wrong one. These families are too large for the model.
test "a sound household gets a plan, however soon the search gives up" (seed: u32) {
  var rng = random.new(seed)
  for _ in 0..10 {
    home = small_family(edit rng)
    names = home.siblings.map(person => person.name)
    busy = Household {
      ..home,
      siblings: home.siblings.map(
        person => sibling(person.name, person.money * 3, person.hours * 3, person.travel_hours)
      ),
      essential: List.filled_by(rng.below(12), _ => small_need(edit rng, names)),
      optional: List.filled_by(rng.below(8), _ => small_need(edit rng, names)),
    }

    expect make(busy, rng.below(1 << rng.below(14))) succeeds
  }
}

test "optional needs never change what's essential, even when the search gives up" {
  var rng = random.new(2)
  for _ in 0..2000 {
    home = small_family(edit rng)
    effort = rng.below(300)
    whole = make(home, effort)
    for i, row in make(Household { ..home, optional: [] }, effort).coverage {
      expect whole.coverage[i].uncovered == row.uncovered
    }
  }
}

// What an arrangement leaves, and the price of all the cheap help that it passes over.
data Arranged { left: Left, passed_over: Money = 0 }

// The least strain of any way to cover every need, by trying them all. One that leaves the parent
// money only counts if it passes over no more cheap help than the plan does. Nor does one count if
// it leaves a saving unmade, since a plan has to make that even if it then has to hire cheap help.
fn least_strain(made: Plan, home: Household) -> F64 {
  var states = Set.of([Arranged { left: all_offered(home) }]), allowed: Money = 0
  for row in made.coverage {
    for at, person in home.siblings {
      allowed += cheap_price(row.need, person, home) * row.turns[at]
    }

    for _ in 0..row.need.times() {
      states = Set.of(states.keys().flat_map(state => arranged_with(row.need, home, state)))
    }
  }

  var least = F64.infinity()
  for state in states {
    has_parent_money = home.funds() - state.left.money < home.parent.money
    if has_parent_money and state.passed_over > allowed { continue }

    measured = strain.of(given_leaving(state.left, home), home)
    if measured < least and not states.any(other => leaves_more(other.left, state.left)) {
      least = measured
    }
  }

  least
}

fn given_leaving(left: Left, home: Household) -> Given {
  Given {
    hours: List.filled_by(left.hours.size, at => home.siblings[at].hours - left.hours[at]),
    money: home.funds() - left.money,
  }
}

fn leaves_more(one: Left, other: Left) -> Bool {
  one != other
    and one.money >= other.money
    and every at in 0..one.hours.size { one.hours[at] >= other.hours[at] }
}

fn arranged_with(need: Need, home: Household, state: Arranged) -> List<Arranged> {
  after_one(need, home, Set.of([state.left]), true).map(left => {
    var passed_over = state.passed_over
    for at, person in home.siblings {
      if left.hours[at] < state.left.hours[at] { passed_over += cheap_price(need, person, home) }
    }

    Arranged { left, passed_over }
  })
}

// The price of one occasion if the help is cheap beside this sibling's time, or else 0.
fn cheap_price(need: Need, person: Sibling, home: Household) -> Money {
  if need.price() is some(price) and is_cheap(need, person, home) { price } else { 0 }
}

test "balancing nearly always finds the best arrangement for a small family" {
  var rng = random.new(3), tried = 0, missed = 0
  while tried < 1000 {
    home = small_family(edit rng)
    made = make(home)
    occasions = made.coverage.flat_map(row => List.filled(row.need.times(), row.need))
    if home.siblings.size < 2 or occasions.size < 4 or not made.uncovered().is_empty() { continue }

    tried += 1
    if strain.of(all_given(made), home) > least_strain(made, home) * 1.001 { missed += 1 }
  }

  // In these three, the better arrangement takes several shifts at once that don't form a chain.
  expect missed <= 3
}

// A month with a long stay and many short errands, which the siblings may have to travel for.
fn mixed_family(edit rng: random.Rng) -> Household {
  names: List<Name> = ["Ann", "Ben", "Cy"]
  siblings = List.filled_by(
    rng.between(2, 3),
    at => sibling(
      names[at],
      Money.units(rng.below(3) * 5000),
      Hours.units(100 * rng.between(8, 24)),
      travel: Hours.units(50 * rng.below(4)),
    ),
  )

  var needs = [
    mixed_task(edit rng, quarters: rng.between(24, 48), times: rng.between(1, 2)),
    mixed_task(edit rng, quarters: rng.between(1, 4), times: rng.between(4, 10)),
    mixed_task(edit rng, quarters: rng.between(1, 8), times: rng.below(5)),
    bill("Bill", Money.units(rng.below(3) * 3000)),
  ]

  rng.shuffle(edit needs)
  cut = rng.between(2, 4)
  family(siblings, needs[..cut], needs[cut..], Money.units(rng.below(3) * 10_000))
}

fn mixed_task(edit rng: random.Rng, quarters: Int, times: Int) -> Need {
  price: Amount = Money.units(quarters * rng.between(400, 1000))
  remote = rng.chance(0.2)
  hire = if rng.chance(0.4) { some(price) } else { none }
  task("Task", Hours.units(25 * quarters), times, hire, remote: remote)
}

// Whether the plan's needs can be covered with just what it has the family give, and with no less.
fn has_nothing_to_save(made: Plan, home: Household) -> Bool {
  given = all_given(made)
  var states = Set.of([Left { hours: given.hours, money: given.money }])
  for row in made.coverage {
    for _ in 0..row.need.times() - row.uncovered {
      states = after_one(row.need, home, states, true)
    }
  }

  states.keys() == [Left { hours: home.siblings.map(_ => Hours.units(0)), money: 0 }]
}

fn all_given(made: Plan) -> Given {
  Given { hours: made.shares.map(share => Hours(share.hours)), money: total_cost(made.coverage) }
}

test "no hours or money could be saved without adding to someone's hours or to the spending" {
  var rng = random.new(6)
  for _ in 0..3000 {
    home = if rng.chance(0.8) { mixed_family(edit rng) } else { small_family(edit rng) }
    made = make(home)
    expect has_nothing_to_save(made, home)
  }
}

// Of 1,000 families whose needs are all covered, how many have 5% more strain than they need to.
fn count_misses(is_carrying: Bool) -> Int {
  var rng = random.new(7), tried = 0, missed = 0
  while tried < 1000 {
    var home = mixed_family(edit rng)
    if is_carrying { home = with_random_carry(edit rng, home) }
    made = make(home)
    if not made.uncovered().is_empty() { continue }

    tried += 1
    if strain.of(all_given(made), home) > least_strain(made, home) * 1.05 { missed += 1 }
  }

  missed
}

test "with long and short tasks, 99 plans in 100 come within 5% of the least strain" {
  expect count_misses(is_carrying: false) <= 10
}

test "so they do with amounts carried" { expect count_misses(is_carrying: true) <= 10 }

// The amounts run from cents to far more than anyone offers.
fn with_random_carry(edit rng: random.Rng, take home: Household) -> Household {
  most = Int(10).pow(rng.between(2, 9))
  for at in 1..home.siblings.size {
    amount = Money.units(rng.between(-most, most))
    home.siblings[at].carried += amount
    home.siblings[at - 1].carried -= amount
  }

  home
}

test "whatever is carried, the same needs are covered, and nothing could be saved for free" {
  var rng = random.new(8), steered = 0
  for _ in 0..2000 {
    even = if rng.chance(0.5) { mixed_family(edit rng) } else { small_family(edit rng) }
    home = with_random_carry(edit rng, even)
    made = make(home)
    usual = make(even)
    expect made.uncovered().map(row => (row.need, row.uncovered, row.reason))
      == usual.uncovered().map(row => (row.need, row.uncovered, row.reason))

    expect has_nothing_to_save(made, home)
    if made.coverage != usual.coverage { steered += 1 }
  }

  expect steered > 500
}

test "whatever is carried, another hour or another 10.00 never lowers the strain" {
  var rng = random.new(9)
  for _ in 0..3000 {
    home = with_random_carry(edit rng, mixed_family(edit rng))
    given = Given {
      hours: home.siblings.map(person => Hours.units(rng.below(person.hours.units + 1))),
      money: Money.units(rng.below(home.funds().units + 1)),
    }

    for at, person in home.siblings {
      var longer = copy given
      longer.hours[at] += 1
      if longer.hours[at] <= person.hours {
        expect strain.of(longer, home) > strain.of(given, home)
      }
    }

    dearer = Given { ..given, money: given.money + 10 }
    if dearer.money <= home.funds() { expect strain.of(dearer, home) > strain.of(given, home) }
  }
}

// Each sibling's burden and then the parent's cash, for these hours and this spending.
fn burdens_for(given: Given, home: Household) -> List<Money> {
  divided = shares.divide(home, given.money, given.hours)
  divided.siblings.map(share => share.burden()) + [divided.parent]
}

// Whether some burden is lower in `one`, and none is higher.
fn is_lighter(one: [Money], other: [Money]) -> Bool {
  one != other and every at in 0..one.size { one[at] <= other[at] }
}

test "with amounts carried, a plan does as well as leaving the tasks where they'd be with none" {
  var rng = random.new(12)
  for _ in 0..4000 {
    even = if rng.chance(0.8) { mixed_family(edit rng) } else { small_family(edit rng) }
    home = with_random_carry(edit rng, even)
    made = make(home)
    usual = make(even)
    expect strain.of(all_given(made), home) <= strain.of(all_given(usual), home)
    expect not is_lighter(burdens_for(all_given(usual), home), burdens_for(all_given(made), home))
  }
}

fn is_cheap(need: Need, person: Sibling, home: Household) -> Bool {
  price = need.price() else return false
  hours = need.hours_for(person) else return false
  price.units * 100 < hours.units * home.hour_value.units
}

// The claim covers help that the parent can pay for in full. Here the siblings may pay the rest.
test "cheap help that would relieve the siblings is never passed over while the parent has money" {
  var rng = random.new(10), hiring = 0
  for _ in 0..3000 {
    var home = mixed_family(edit rng)
    home.parent.money = Money.units(rng.below(40_000))
    if rng.chance(0.5) { home = with_random_carry(edit rng, home) }
    made = make(home)
    if made.coverage.any(row => row.need is :task(_) and row.paid > 0) { hiring += 1 }
    if made.parent_cash == home.parent.money or model(home).held is not none { continue }

    for row in made.coverage {
      price = row.need.price() else continue
      for at, person in home.siblings {
        if row.turns[at] == 0 or not is_cheap(row.need, person, home) { continue }

        var hired = all_given(made)
        hired.hours[at] -= row.need.hours_for(person) else panic("they have a turn")
        hired.money += price
        if hired.money > home.funds() { continue }
        expect not is_lighter(burdens_for(hired, home)[..home.siblings.size], burdens_of(made))
      }
    }
  }

  expect hiring > 1000
}

test "where all help is cheap, the siblings are no worse off if the parent offers more" {
  var rng = random.new(11)
  for _ in 0..3000 {
    var home = Household { ..mixed_family(edit rng), hour_value: 41 }
    home.parent.money = Money.units(rng.below(40_000))
    made = make(home)
    home.parent.money += Money.units(rng.below(20_000))
    richer = make(home)
    if made.uncovered().is_empty() { expect not is_lighter(burdens_of(made), burdens_of(richer)) }
  }
}

test "nothing is hired that a sibling could do, lowering someone's burden and raising nobody's" {
  var rng = random.new(13), compared = 0
  for _ in 0..4000 {
    var home = if rng.chance(0.7) { mixed_family(edit rng) } else { small_family(edit rng) }
    for edit person in home.siblings { person.money *= Int(10).pow(rng.below(7)) }
    home.parent.money *= Int(10).pow(rng.below(2) * rng.below(7))
    if rng.chance(0.5) { home = with_random_carry(edit rng, home) }

    made = make(home, effort: if rng.chance(0.8) { default_effort } else { rng.below(1000) })
    for row in made.coverage {
      if row.paid == 0 { continue }
      for at, person in home.siblings {
        var done = all_given(made)
        done.hours[at] += row.need.hours_for(person) else continue
        done.money -= row.need.price() else panic("it was hired")
        if done.hours[at] > person.hours { continue }

        expect not is_lighter(burdens_for(done, home), burdens_for(all_given(made), home))
        compared += 1
      }
    }
  }

  expect compared > 2000
}
