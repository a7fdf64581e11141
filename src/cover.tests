import random
import ./cover_model { after_one, all_offered, model }
import ./coverage { total_cost }
import ./plan { make }
import ./random_families { small_family }
import ./samples { bill, family, sibling, task }

fn cover_of(home: Household, effort: Int = 1_000_000) -> Cover {
  var cover = essentials(home.without_optional(), effort)
  cover.add_optional(home, effort)
  cover
}

fn Cover.times(self) -> List<Int> { @rota.jobs.map(job => Int(job.times)) }

test "needs are covered in their order, and one that's too large doesn't block the next" {
  cover = cover_of(
    family([sibling("Ann", 100, 0)], [bill("Rent", 70), bill("Gas", 40), bill("Pills", 30)])
  )

  expect cover.times() == [1, 0, 1]
  expect cover.reasons == [none, :no_room, none]
}

test "as many visits as fit are covered, by time and then by hired help" {
  cover = cover_of(family([sibling("Ann", 100, 10, travel: 1)], [task("Visit", 2, 30, hire: 45)]))
  expect cover.rota.counts == [[3, 2]]
  expect cover.reasons == [:no_room]
}

test "a task is hired out to free the only sibling who can do a later one" {
  taxes = task("Taxes", 4, only: ["Ann"])
  cover = cover_of(
    family([sibling("Ann", 0, 4), sibling("Ben", 50, 0)], [task("Shop", 3, hire: 50), taxes])
  )

  expect cover.rota.counts == [[0, 0, 1], [1, 0, 0]]
}

test "hours go to the task that's dearer to hire, if that pays for a bill" {
  cover = cover_of(
    family(
      [sibling("Ann", 100, 2)],
      [task("Lawn", 2, hire: 30), task("Bath", 2, hire: 90), bill("Pills", 70)],
    )
  )

  expect cover.rota.counts == [[0, 1], [1, 0], [0, 1]]
}

test "while a bill is unpaid, optional needs get spare time but no money" {
  cover = cover_of(
    family(
      [sibling("Ann", 100, 3)],
      [bill("Rent", 101)],
      [bill("Cable", 10), task("Walk", 1, 2), task("Outing", 2, hire: 5)],
    )
  )

  expect cover.times() == [0, 0, 2, 0]
  expect cover.reasons == [:no_room, :held_back, none, :held_back]
}

test "while a bill is unpaid, an optional need gets free help, but not a single cent" {
  cover = cover_of(
    family(
      [sibling("Ann", 100, 2)],
      [task("Lawn", 2, hire: 30), bill("Rent", 101)],
      [bill("Stamp", 0.01), task("Ride", 3, hire: 0)],
    )
  )

  expect cover.reasons == [none, :no_room, :held_back, none]
}

test "while a bill is unpaid, as little as possible goes on hired help" {
  cover = cover_of(
    family(
      [sibling("Ann", 200, 2)],
      [task("Lawn", 2, hire: 30), task("Bath", 2, hire: 90), bill("Rent", 500)],
      [task("Walk", 2)],
    )
  )

  expect cover.rota.counts == [[0, 1], [1, 0], [0, 0], [0, 0]]
}

test "money isn't held for an essential need that money can't buy" {
  cover = cover_of(family([sibling("Ann", 100, 0)], [task("Visit", 1)], [bill("Cable", 10)]))
  expect cover.reasons == [:no_room, none]
}

test "nothing optional is covered if the search gave up on an essential need" {
  home = family(
    [sibling("Ann", 10, 7), sibling("Ben", 0, 7)],
    [task("Doctor", 3, 2), task("Shop", 2, 4)],
    [bill("Cable", 10), task("Call", 0.5)],
  )

  expect cover_of(home).reasons == [none, none, none, :no_room]
  expect cover_of(home, effort: 0).reasons == [none, :search_limit, :held_back, :held_back]
}

// With no effort, the search gives up on whatever doesn't fit at once. Ann is given both trips to
// the shop, and is only relieved of one when the loads are balanced.
fn busy_ann(essential: List<Need>, optional: List<Need> = []) -> Household {
  family([sibling("Ann", 100, 4), sibling("Ben", 0, 4)], [task("Shop", 2, 2)] + essential, optional)
}

test "a need that the search gave up on gets the hours that balancing frees" {
  taxes = task("Taxes", 2, only: ["Ann"])
  made = make(each(busy_ann([taxes]), busy_ann([], [taxes])), effort: 0)
  expect made.coverage.map(row => row.turns) == [[1, 1], [1, 0]]
  expect made.coverage[1].reason is none
}

test "a bill that the search gave up on gets the money that's freed, and nothing stays held back" {
  bath = task("Bath", 2, hire: 90, only: ["Ann"])
  made = make(busy_ann([bath, bill("Pills", 70)], [bill("Cable", 30)]), effort: 0)
  expect made.uncovered().is_empty()
}

test "the loads are balanced again once a need that the search gave up on is covered" {
  people = [sibling("Ann", 0, 2), sibling("Ben", 0, 2), sibling("Cy", 0, 100)]
  shop = task("Shop", 2, 2)
  calls = task("Call", 1, 2, only: ["Ann", "Ben"])
  home = each(family(people, [shop, calls]), family(people, [shop], [calls]))
  expect make(home, effort: 0).coverage.map(row => row.turns) == [[0, 0, 2], [1, 1, 0]]
}

test "a need is uncovered only if no arrangement fits it in beside the needs before it" {
  var rng = random.new(1), short = 0
  for _ in 0..3000 {
    home = small_family(edit rng)
    made = make(home)
    expect made.coverage.map(row => Int(row.uncovered)) == model(home).uncovered
    for row in made.coverage { expect (row.reason is none) == (row.uncovered == 0) }
    if not made.uncovered().is_empty() { short += 1 }
  }

  expect 1000 < short < 2500  // Both kinds of month are well represented.
}

test "while an essential need with a price is uncovered, the least is spent and the rest is held" {
  var rng = random.new(4), holding = 0
  for _ in 0..3000 {
    home = small_family(edit rng)
    made = make(home)
    held = model(home).held
    if held is some(money) {
      expect all_offered(home).money - total_cost(made.coverage) == money
      holding += 1
    }

    for i, row in made.coverage {
      if row.uncovered == 0 { continue }
      is_held = i >= home.essential.size and held is not none and row.need.price() is not none
      expect row.reason == if is_held { :held_back } else { :no_room }
    }
  }

  expect 500 < holding < 2500
}

test "a search with little effort never says that there's no room for a need that fits" {
  var rng = random.new(5), given_up = 0
  for _ in 0..6000 {
    home = small_family(edit rng).without_optional()
    var states = Set.of([all_offered(home)])
    for row in make(home, rng.below(100)).coverage {
      for _ in 0..row.need.times() - row.uncovered {
        states = after_one(row.need, home, states, true)
      }

      expect not states.is_empty() and row.reason != :held_back
      if row.reason == :no_room { expect after_one(row.need, home, states, true).is_empty() }
      if row.reason == :search_limit { given_up += 1 }
    }
  }

  expect given_up > 100
}
