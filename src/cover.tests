import ./samples { bill, family, sibling, task }

fn cover_of(home: Household, effort: Int = 1_000_000) -> Cover {
  var cover = essentials(home.without_optional(), effort)
  cover.add_optional(home, effort)
  cover
}

fn Cover.times(self) -> List<Int> { @rota.jobs.map(job => Int(job.times)) }

test "needs are covered in their order, and one that's too large doesn't block the next" {
  cover = cover_of(
    family([sibling("Ann", 100, 0)], [bill("Rent", 70), bill("Gas", 40), bill("Pills", 30)])
  )

  expect cover.times() == [1, 0, 1]
  expect cover.reasons == [none, :no_room, none]
}

test "as many visits as fit are covered, by time and then by hired help" {
  cover = cover_of(family([sibling("Ann", 100, 10, travel: 1)], [task("Visit", 2, 30, hire: 45)]))
  expect cover.rota.counts == [[3, 2]]
  expect cover.reasons == [:no_room]
}

test "a task is hired out to free the only sibling who can do a later one" {
  taxes = task("Taxes", 4, only: ["Ann"])
  cover = cover_of(
    family([sibling("Ann", 0, 4), sibling("Ben", 50, 0)], [task("Shop", 3, hire: 50), taxes])
  )

  expect cover.rota.counts == [[0, 0, 1], [1, 0, 0]]
}

test "hours go to the task that's dearer to hire, if that pays for a bill" {
  cover = cover_of(
    family(
      [sibling("Ann", 100, 2)],
      [task("Lawn", 2, hire: 30), task("Bath", 2, hire: 90), bill("Pills", 70)],
    )
  )

  expect cover.rota.counts == [[0, 1], [1, 0], [0, 1]]
}

test "while a bill is unpaid, optional needs get spare time but no money" {
  cover = cover_of(
    family(
      [sibling("Ann", 100, 3)],
      [bill("Rent", 101)],
      [bill("Cable", 10), task("Walk", 1, 2), task("Outing", 2, hire: 5)],
    )
  )

  expect cover.times() == [0, 0, 2, 0]
  expect cover.reasons == [:no_room, :held_back, none, :held_back]
}

test "while a bill is unpaid, an optional need gets free help, but not a single cent" {
  cover = cover_of(
    family(
      [sibling("Ann", 100, 2)],
      [task("Lawn", 2, hire: 30), bill("Rent", 101)],
      [bill("Stamp", 0.01), task("Ride", 3, hire: 0)],
    )
  )

  expect cover.reasons == [none, :no_room, :held_back, none]
}

test "while a bill is unpaid, as little as possible goes on hired help" {
  cover = cover_of(
    family(
      [sibling("Ann", 200, 2)],
      [task("Lawn", 2, hire: 30), task("Bath", 2, hire: 90), bill("Rent", 500)],
      [task("Walk", 2)],
    )
  )

  expect cover.rota.counts == [[0, 1], [1, 0], [0, 0], [0, 0]]
}

test "money isn't held for an essential need that money can't buy" {
  cover = cover_of(family([sibling("Ann", 100, 0)], [task("Visit", 1)], [bill("Cable", 10)]))
  expect cover.reasons == [:no_room, none]
}

test "nothing optional is covered if the search gave up on an essential need" {
  home = family(
    [sibling("Ann", 10, 7), sibling("Ben", 0, 7)],
    [task("Doctor", 3, 2), task("Shop", 2, 4)],
    [bill("Cable", 10), task("Call", 0.5)],
  )

  expect cover_of(home).reasons == [none, none, none, :no_room]
  expect cover_of(home, effort: 0).reasons == [none, :search_limit, :held_back, :held_back]
}
