// What became of each need, according to the month's record.
import ./coverage { occasions }
import ./household { Household, Money, Need, Times }
import ./record { Done, Mistake, Paid, Record }

// All that one person paid toward one need.
pub data Spending { by: Text, amount: Money }

// Each of a need's occasions was done by a sibling, paid for, or not recorded.
pub data Outcome {
  need: Need,
  turns: List<Times>,  // How many each sibling did, in the household's order.
  paid: Times,         // How many were hired out. For a bill that's paid, it's 1.
  uncovered: Times,
  spending: List<Spending>,  // One for each payer, in the order that the record first names them.
}

pub fn Outcome.cost(self) -> Money { @spending.sum(spent => spent.amount) }

// Whether the row counts just the occasions that are recorded, and has the rest as uncovered.
pub spec fn Outcome.accounts_for(self, need: Need, actual: Record) -> Bool {
  @need == need
    and @paid == actual.times_paid(need)
    and @uncovered == occasions(need) - actual.times_paid(need) - actual.times_done(need)
}

// Returns a row for each essential need, and then for each optional one. Fails if a task has more
// occasions recorded than it has, or one that earns both time and cash.
pub fn rows_of(actual: Record, family: Household) -> List<Outcome> fails Mistake {
  spec needs = family.essential + family.optional
  claim succeeds == every need in needs { actual.has_sound_occasions(need) }
  claim if succeeds {
    result.size == needs.size
      and every i in 0..needs.size { result[i].accounts_for(needs[i], actual) }
  }

  paid = actual.paid.group_by(entry => entry.need)
  done = actual.done.group_by(entry => entry.need)
  var rows = List<Outcome>()
  for at, need in family.needs() {
    invariant rows.size == at and every i in 0..at {
      actual.has_sound_occasions(needs[i]) and rows[i].accounts_for(needs[i], actual)
    }

    name = need.name()
    its_paid = paid.get(name) else []
    its_done = done.get(name) else []
    prove its_paid == actual.paid.filter(entry => entry.need == need.name())
    prove its_done == actual.done.filter(entry => entry.need == need.name())
    rows.push(row_of(need, its_paid, its_done, family))
  }

  rows
}

// The entries are those for this need.
fn row_of(need: Need, paid: [Paid], done: [Done], family: Household) -> Outcome {
  cost: Money = paid.sum(entry => entry.amount)
  bought = match need {
    :bill(bill) => if cost > 0 or (bill.amount == 0 and not paid.is_empty()) { 1 } else { 0 }
    :task(_) => paid.sum(entry => entry.times else 1)
  }

  made = done.sum(entry => entry.times)
  recorded = bought + made
  if recorded > need.times() {
    fail Mistake.too_many_times(need.name(), recorded, need.times())
  }

  // An entry with `times` of 0 adds hours or money to an occasion that another entry records.
  if cost > 0 and done.any(entry => entry.has_hours()) and (bought == 0 or made == 0) {
    fail Mistake.time_and_cash(need.name())
  }

  turns = family.siblings.map(sibling => Times(times_by(sibling.name, done)))
  var spending = paid
    .group_by(entry => entry.by)
    .map((payer, entries) => Spending { by: payer, amount: entries.sum(entry => entry.amount) })

  // An unpaid bill is treated as having no entries.
  if need is :bill(_) and bought == 0 { spending.clear() }
  Outcome { need, turns, paid: bought, uncovered: need.times() - recorded, spending }
}

fn times_by(name: Text, done: [Done]) -> Int {
  done.sum(entry => if entry.by == name { entry.times } else { 0 })
}
