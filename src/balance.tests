// Who does which task, in whole plans: worked examples first, and then drawn families.
import random
import ./balance_model { has_nothing_to_save, least_strain }
import ./household { Amount, Carried, Hours, Times }
import ./plan { make }
import ./random_families { mixed_family, small_family, with_random_carry }
import ./readings { all_given, burdens_for, burdens_of, is_lighter, turns_of }
import ./samples { at_25_an_hour, bill, carrying, family, sibling, task }

test "visits are shared by what each can spare" {
  expect turns_of(family([sibling("Ann", 0, 30), sibling("Ben", 0, 10)], [task("Visit", 1, 8)]))
    == [[6, 2]]
}

test "equal siblings share the visits, even where cash could make up for them" {
  home = family(
    [sibling("Ann", 900, 9), sibling("Ben", 900, 9)],
    [bill("Rent", 800), task("Visit", 1, 8)],
  )
  expect turns_of(home)[1] == [4, 4]
}

test "the sibling who lives far away pays, and the one nearby visits" {
  made = make(
    family(
      [sibling("Far", 400, 20, travel: 4), sibling("Near", 400, 20)],
      [bill("Rent", 400), task("Visit", 2, 4)],
    )
  )

  expect made.shares.map(share => (share.cash, Hours(share.hours))) == [(280, 0), (120, 8)]
}

test "two siblings trade tasks when neither has room to take one first" {
  call = task("Call", 3, remote: true)
  home = family([sibling("Far", 0, 4, travel: 2), sibling("Near", 0, 3)], [task("Shop", 2), call])
  expect turns_of(home) == [[0, 1], [1, 0]]
}

test "a long stay is traded for many short errands, whoever is listed first" {
  near = sibling("Near", 0, 25)
  far = sibling("Far", 0, 40, travel: 3)
  needs = [task("Weekend", 24), task("Errand", 1, 10)]
  expect turns_of(family([far, near], needs)) == [[1, 0], [0, 10]]
  expect turns_of(family([near, far], needs)) == [[0, 1], [10, 0]]
}

test "a long stay is traded for several kinds of errand, though one sibling gives a little more" {
  home = family(
    [sibling("Near", 0, 10), sibling("Far", 0, 9, travel: 1)],
    [task("Hospital", 8), task("Pills", 0.25, 7), task("Mail", 0.25, 7)],
  )

  expect turns_of(home) == [[0, 1], [7, 0], [7, 0]]
}

test "hours and money are saved even where no chain of shifts or trade leads there" {
  taxes = task("Taxes", 2, 2, hire: 52, remote: true)
  home = Household {
    ..family(
      [sibling("Ann", 0, 9), sibling("Ben", 130, 6, travel: 0.5), sibling("Cy", 140, 8, travel: 3)],
      [
        task("Bath", 1.5, 8),
        task("Pills", 0.25, 22, hire: 12),
        task("Mail", 0.25, 4, hire: 14),
        taxes,
        bill("Rent", 200),
      ],
      parent_money: 160,
    ),
    hour_value: 25,
  }

  expect all_given(make(home)) == Given { hours: [9, 6, 6.5], money: 420 }
}

test "whoever is behind does more of the tasks" {
  people = [sibling("Ann", 0, 10), sibling("Ben", 0, 10)]
  visits = [task("Visit", 1, 4)]
  expect turns_of(at_25_an_hour(people, visits, [25, -25])) == [[1, 3]]
  expect turns_of(at_25_an_hour(people, visits, [1000, -1000])) == [[0, 4]]
  expect turns_of(at_25_an_hour(people, visits, [-1_000_000_000, 1_000_000_000])) == [[4, 0]]
}

test "two siblings who stay behind are evened out with each other" {
  people = [sibling("Ann", 0, 10), sibling("Ben", 0, 10), sibling("Cy", 0, 10)]
  carried: List<Carried> = each([1000, -475, -525], [1_000_000_000, -499_999_975, -500_000_025])
  expect turns_of(at_25_an_hour(people, [task("Visit", 1, 4)], carried)) == [[0, 1, 3]]
}

test "being behind doesn't send a sibling on a trip that could be saved" {
  ann = sibling("Ann", 0, 10)
  ben = sibling("Ben", 0, 4, travel: 3)
  times: Times = each(1, 3)
  needs = [task("Errand", 1), task("Paperwork", 1, times, remote: true)]
  expect turns_of(at_25_an_hour([ann, ben], needs, [1000, -1000])) == [[1, 0], [0, times]]
  expect turns_of(at_25_an_hour([ben, ann], needs, [-1000, 1000])) == [[0, 1], [times, 0]]
}

test "a sibling who is far behind and can spare little doesn't upset the others' balance" {
  cy = sibling("Cy", each(0, 0.01, 10), 0)
  people = [sibling("Ann", 0, 20), sibling("Ben", 0, 20, travel: 0.5), cy]
  expect turns_of(at_25_an_hour(people, [task("Visit", 2, 8)], [150, 150, -300])) == [[5, 3, 0]]
}

test "siblings who carry a little still share the visits, even where cash could make up for them" {
  home = family(
    [sibling("Ann", 900, 12), sibling("Ben", 900, 12)],
    [bill("Rent", 1200), task("Visit", 1.25, 8)],
  )

  hour_value: Amount = each(20, 17.50, 17.33)
  expect turns_of(carrying(Household { ..home, hour_value }, [100, -100]))[1] == [4, 4]
}

test "carrying doesn't give less to the sibling who's behind and more to the one who's ahead" {
  ann = sibling("Ann", 1000, 6, travel: 2)
  ben = sibling("Ben", 0, 6)
  needs = [task("Doctor", 2), task("Shopping", 1.5, 8, hire: 77)]
  amount: Carried = each(0, 100, 300, 1000)

  made = make(carrying(family([ben, ann], needs), [-amount, amount]))
  expect made.coverage.map(row => (row.turns, row.paid)) == [([0, 1], 0), ([4, 0], 4)]
  expect burdens_of(made) == [120, 388] and made.shares[1].cash == 308
  expect burdens_of(make(carrying(family([ann, ben], needs), [amount, -amount]))) == [388, 120]
}

test "balancing nearly always finds the best arrangement for a small family" {
  var rng = random.new(3), tried = 0, missed = 0
  while tried < 1000 {
    home = small_family(edit rng)
    made = make(home)
    occasions = made.coverage.flat_map(row => List.filled(row.need.times(), row.need))
    if home.siblings.size < 2 or occasions.size < 4 or not made.uncovered().is_empty() { continue }

    tried += 1
    if strain.of(all_given(made), home) > least_strain(made, home) * 1.001 { missed += 1 }
  }

  // In these three, the better arrangement takes several shifts at once that don't form a chain.
  expect missed <= 3
}

test "no hours or money could be saved without adding to someone's hours or to the spending" {
  var rng = random.new(6)
  for _ in 0..3000 {
    home = if rng.chance(0.8) { mixed_family(edit rng) } else { small_family(edit rng) }
    made = make(home)
    expect has_nothing_to_save(made, home)
  }
}

// Of 1,000 families whose needs are all covered, how many have 5% more strain than they need to.
fn count_misses(is_carrying: Bool) -> Int {
  var rng = random.new(7), tried = 0, missed = 0
  while tried < 1000 {
    var home = mixed_family(edit rng)
    if is_carrying { home = with_random_carry(edit rng, home) }
    made = make(home)
    if not made.uncovered().is_empty() { continue }

    tried += 1
    if strain.of(all_given(made), home) > least_strain(made, home) * 1.05 { missed += 1 }
  }

  missed
}

test "with long and short tasks, 99 plans in 100 come within 5% of the least strain" {
  expect count_misses(is_carrying: false) <= 10
}

test "with amounts carried, 99 plans in 100 come within 5% of the least strain" {
  expect count_misses(is_carrying: true) <= 10
}

test "whatever is carried, the same needs are covered, and nothing could be saved for free" {
  var rng = random.new(8), steered = 0
  for _ in 0..2000 {
    even = if rng.chance(0.5) { mixed_family(edit rng) } else { small_family(edit rng) }
    home = with_random_carry(edit rng, even)
    made = make(home)
    usual = make(even)
    expect made.uncovered().map(row => (row.need, row.uncovered, row.reason))
      == usual.uncovered().map(row => (row.need, row.uncovered, row.reason))

    expect has_nothing_to_save(made, home)
    if made.coverage != usual.coverage { steered += 1 }
  }

  expect steered > 500
}

test "with amounts carried, a plan does as well as leaving the tasks where they'd be with none" {
  var rng = random.new(12)
  for _ in 0..4000 {
    even = if rng.chance(0.8) { mixed_family(edit rng) } else { small_family(edit rng) }
    home = with_random_carry(edit rng, even)
    made = make(home)
    usual = make(even)
    expect strain.of(all_given(made), home) <= strain.of(all_given(usual), home)
    expect not is_lighter(burdens_for(all_given(usual), home), burdens_for(all_given(made), home))
  }
}
