// What became of each need, according to the month's record.
import ./coverage { occasions }
import ./household { Household, Money, Need, Sibling, Times }
import ./record { Done, Ledger, Paid, Record }

// All that one person paid toward one need.
pub data Spending { by: Text, amount: Money }

// Each of a need's occasions was done by a sibling, paid for, or not recorded.
pub data Outcome {
  need: Need,
  turns: List<Times>,  // How many each sibling did, in the household's order.
  paid: Times,         // How many were hired out. For a bill that's paid, it's 1.
  uncovered: Times,
  spending: List<Spending>,  // One for each payer, in the order that the record first names them.
}

pub fn Outcome.cost(self) -> Money { @spending.sum(spent => spent.amount) }

// Whether the row counts just the occasions that are recorded, and has the rest as uncovered.
pub spec fn Outcome.accounts_for(self, need: Need, actual: Record) -> Bool {
  @need == need
    and @paid == actual.times_paid(need)
    and @uncovered == occasions(need) - actual.times_paid(need) - actual.times_done(need)
}

// Returns a row for each essential need, and then for each optional one. The ledger is that of a
// record that was accepted.
pub fn rows_of(ledger: Ledger, family: Household) -> List<Outcome> {
  spec needs = family.essential + family.optional
  claim result.size == needs.size
  claim every i in 0..needs.size { result[i].accounts_for(needs[i], ledger.actual) }

  family.needs().map(need => row_of(need, ledger, family.siblings))
}

fn row_of(need: Need, ledger: Ledger, siblings: [Sibling]) -> Outcome {
  claim result.accounts_for(need, ledger.actual)

  tally = ledger.tally(need)
  paid = tally.times_paid()
  is_unpaid_bill = need is :bill(_) and paid == 0
  Outcome {
    need,
    turns: siblings.map(sibling => Times(times_by(sibling.name, tally.done))),
    paid,
    uncovered: need.times() - paid - tally.times_done(),
    spending: if is_unpaid_bill { [] } else { by_payer(tally.paid) },
  }
}

fn times_by(name: Text, done: [Done]) -> Int {
  done.sum(entry => if entry.by == name { entry.times } else { 0 })
}

fn by_payer(paid: [Paid]) -> List<Spending> {
  paid
    .group_by(entry => entry.by)
    .map((payer, entries) => Spending { by: payer, amount: entries.sum(entry => entry.amount) })
}
