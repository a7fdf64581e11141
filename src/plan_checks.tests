// The search never gives a wrong answer in a test, so the checks are tried on rows made by hand.
import ./cover { Reason }
import ./household { Need, Times }
import ./samples { bill, family, sibling, task }

// The family has one sibling, who takes `turns`.
fn row(need: Need, turns: Times = 0, paid: Times = 0, why: Reason = :no_room) -> Coverage {
  uncovered = need.times() - turns - paid
  Coverage { need, turns: [turns], paid, uncovered, reason: if uncovered > 0 { why } else { none } }
}

fn holds_back(essential: [Coverage], optional: [Coverage]) -> Bool {
  holds_money_if_short(essential, optional) and holds_all_if_given_up(essential, optional)
}

test "money for an optional need is refused while an essential one with a price is uncovered" {
  spending = each(row(bill("Cable", 0.01), paid: 1), row(task("Outing", 1, 3, hire: 5), paid: 1))
  expect not holds_back([row(bill("Rent", 100))], [spending])
  expect not holds_back([row(task("Bath", 1, 2, hire: 9), turns: 1)], [spending])
  expect holds_back([row(bill("Rent", 100), paid: 1), row(task("Visit", 1))], [spending])
}

test "spare time and free help are only refused once the search has given up" {
  unpaid = each(row(task("Walk", 1, 2), turns: 1), row(task("Ride", 1, hire: 0), paid: 1))
  expect holds_back([row(bill("Rent", 100))], [unpaid])
  expect not holds_back([row(task("Visit", 1), why: :search_limit)], [unpaid])
  expect holds_back([row(task("Visit", 1), why: :search_limit)], [row(unpaid.need)])
}

// Ann offers 60.00 and 5 hours, and each visit takes her an hour of travel. Mom offers 40.00.
fn covers_what_fits(essential: List<Coverage>, optional: List<Coverage> = []) -> Bool {
  home = family(
    [sibling("Ann", 60, 5, travel: 1)],
    essential.map(given => given.need),
    optional.map(given => given.need),
    parent_money: 40,
  )

  covers_essentials_that_fit(essential, home)
    and covers_optionals_that_fit(essential + optional, home)
}

test "an uncovered need is refused if it fits, to the cent and the hundredth of an hour" {
  why = each(Reason.no_room, :held_back, :search_limit)
  expect not covers_what_fits([row(bill("Rent", 100), why: why)])
  expect covers_what_fits([row(bill("Rent", 100.01), why: why)])
  expect not covers_what_fits([row(task("Visit", 1.5, 2), turns: 1, why: why)])
  expect covers_what_fits([row(task("Visit", 1.51, 2), turns: 1, why: why)])
  expect covers_what_fits([row(task("Taxes", 1, only: []), why: why)])
}

test "an optional need can't be what leaves no room for an essential one" {
  expect not covers_what_fits([row(task("Doctor", 3))], [row(task("Walk", 3), turns: 1)])
  expect not covers_what_fits([row(bill("Rent", 70))], [row(bill("Cable", 70), paid: 1)])
}

test "an optional need that fits may only be uncovered if what it would use is held" {
  cable = row(bill("Cable", 10), why: :held_back)
  walk = row(task("Walk", 1), why: :held_back)
  expect not covers_what_fits([row(task("Visit", 9))], [cable])
  expect covers_what_fits([row(bill("Rent", 500))], [cable])
  expect not covers_what_fits([row(bill("Rent", 500))], [walk])
  expect covers_what_fits([row(task("Visit", 9), why: :search_limit)], [cable, walk])
}

test "a turn is refused if the parent's unspent money could hire it for less, to the cent" {
  // With travel, Ann's visit is worth 40.00.
  home = family([sibling("Ann", 60, 5, travel: 1)], [], parent_money: 50)
  cheap = row(task("Visit", 1, hire: 39.99), turns: 1)
  expect not hires_cheap_help([cheap, row(bill("Gas", 10.01), paid: 1)], home)
  expect hires_cheap_help([cheap, row(bill("Gas", 10.02), paid: 1)], home)
  expect hires_cheap_help([row(task("Visit", 1, hire: 40), turns: 1)], home)

  rent = bill("Rent", 500)
  expect hires_cheap_help([row(rent), cheap], Household { ..home, essential: [rent] })
}
