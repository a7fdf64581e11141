// The search never gives a wrong answer in a test, so the checks are tried on rows made by hand.
import ./cover { Reason }
import ./household { Need, Task, Times }
import ./samples { bill, family, sibling, task }

// The family has one sibling, who takes `turns`.
fn row(need: Need, turns: Times = 0, paid: Times = 0, why: Reason = :no_room) -> Coverage {
  uncovered = need.times() - turns - paid
  Coverage { need, turns: [turns], paid, uncovered, reason: if uncovered > 0 { why } else { none } }
}

test "money for an optional need is refused while an essential one with a price is uncovered" {
  spending = each(row(bill("Cable", 0.01), paid: 1), row(task("Outing", 1, 3, hire: 5), paid: 1))
  expect not is_held_back([row(bill("Rent", 100))], [spending])
  expect not is_held_back([row(task("Bath", 1, 2, hire: 9), turns: 1)], [spending])
  expect is_held_back([row(bill("Rent", 100), paid: 1), row(task("Visit", 1))], [spending])
}

test "spare time and free help are only refused once the search has given up" {
  unpaid = each(row(task("Walk", 1, 2), turns: 1), row(task("Ride", 1, hire: 0), paid: 1))
  expect is_held_back([row(bill("Rent", 100))], [unpaid])
  expect not is_held_back([row(task("Visit", 1), why: :search_limit)], [unpaid])
  expect is_held_back([row(task("Visit", 1), why: :search_limit)], [row(unpaid.need)])
}

// Ann offers 60.00 and 5 hours, and each visit takes her an hour of travel. Mom offers 40.00.
fn is_full_with(essential: List<Coverage>, optional: List<Coverage> = []) -> Bool {
  home = family(
    [sibling("Ann", 60, 5, travel: 1)],
    essential.map(given => given.need),
    optional.map(given => given.need),
    parent_money: 40,
  )

  is_full(essential + optional, home)
}

test "an uncovered need is refused if it fits, to the cent and the hundredth of an hour" {
  why = each(Reason.no_room, :held_back, :search_limit)
  expect not is_full_with([row(bill("Rent", 100), why: why)])
  expect is_full_with([row(bill("Rent", 100.01), why: why)])
  expect not is_full_with([row(task("Visit", 1.5, 2), turns: 1, why: why)])
  expect is_full_with([row(task("Visit", 1.51, 2), turns: 1, why: why)])
  expect is_full_with([row(:task(Task { name: "Taxes", hours: 1, only: [] }), why: why)])
}

test "an optional need can't be what leaves no room for an essential one" {
  expect not is_full_with([row(task("Doctor", 3))], [row(task("Walk", 3), turns: 1)])
  expect not is_full_with([row(bill("Rent", 70))], [row(bill("Cable", 70), paid: 1)])
}

test "an optional need that fits may only be uncovered if what it would use is held" {
  cable = row(bill("Cable", 10), why: :held_back)
  walk = row(task("Walk", 1), why: :held_back)
  expect not is_full_with([row(task("Visit", 9))], [cable])
  expect is_full_with([row(bill("Rent", 500))], [cable])
  expect not is_full_with([row(bill("Rent", 500))], [walk])
  expect is_full_with([row(task("Visit", 9), why: :search_limit)], [cable, walk])
}

test "a turn is refused if the parent's unspent money could hire it for less, to the cent" {
  // With travel, Ann's visit is worth 40.00.
  home = family([sibling("Ann", 60, 5, travel: 1)], [], parent_money: 50)
  cheap = row(task("Visit", 1, hire: 39.99), turns: 1)
  expect not is_cheap_help_hired([cheap, row(bill("Gas", 10.01), paid: 1)], home)
  expect is_cheap_help_hired([cheap, row(bill("Gas", 10.02), paid: 1)], home)
  expect is_cheap_help_hired([row(task("Visit", 1, hire: 40), turns: 1)], home)

  rent = bill("Rent", 500)
  expect is_cheap_help_hired([row(rent), cheap], Household { ..home, essential: [rent] })
}
