// The search never gives a wrong answer in a test, so the checks are tried on rows made by hand.
import ./cover { Reason }
import ./household { Need, Times }
import ./samples { bill, task }

// The family has one sibling, who takes `turns`.
fn row(need: Need, turns: Times = 0, paid: Times = 0, why: Reason = :no_room) -> Coverage {
  uncovered = need.times() - turns - paid
  Coverage { need, turns: [turns], paid, uncovered, reason: if uncovered > 0 { why } else { none } }
}

test "money for an optional need is refused while an essential one with a price is uncovered" {
  spending = each(row(bill("Cable", 0.01), paid: 1), row(task("Outing", 1, 3, hire: 5), paid: 1))
  expect not is_held_back([row(bill("Rent", 100))], [spending])
  expect not is_held_back([row(task("Bath", 1, 2, hire: 9), turns: 1)], [spending])
  expect is_held_back([row(bill("Rent", 100), paid: 1), row(task("Visit", 1))], [spending])
}

test "spare time and free help are only refused once the search has given up" {
  unpaid = each(row(task("Walk", 1, 2), turns: 1), row(task("Ride", 1, hire: 0), paid: 1))
  expect is_held_back([row(bill("Rent", 100))], [unpaid])
  expect not is_held_back([row(task("Visit", 1), why: :search_limit)], [unpaid])
  expect is_held_back([row(task("Visit", 1), why: :search_limit)], [row(unpaid.need)])
}
