// Closes a month from its record, and states the rules that every statement keeps.
import ./carry
import ./household { Household, Money }
import ./outcome { Outcome }
import ./record { Mistake, Record }
import ./settle { Debt, Payment }
import ./shares { Share, Shares }

pub data Statement {
  coverage: List<Outcome>,  // A row for each essential need, and then for each optional one.
  parent_cash: Money,
  shares: List<Share>,       // One for each sibling, in the household's order.
  payments: List<Payment>,   // These allow for what was already paid and sent.
  carried_out: List<Money>,  // Each sibling's `carried` for next month, in the household's order.
}

pub fn Statement.uncovered(self) -> List<Outcome> { @coverage.filter(row => row.uncovered > 0) }

// Fails with a `household.Mistake` as a plan does, or with a `record.Mistake`.
pub fn close(family: Household, actual: Record) -> Statement {
  family.check()
  actual.check_entries(family)
  rows = outcome.rows_of(actual, family)
  hours = actual.hours_given(family)
  spent: Money = actual.paid.sum(entry => entry.amount)
  if spent > family.funds() { fail Mistake.overspent(spent - family.funds()) }

  divided = shares.divide(family, spent, hours)
  payments = settle_up(family.parent.name, actual, divided)
  carried_out = carry.forward(divided.siblings)
  Statement {
    coverage: rows,
    parent_cash: divided.parent,
    shares: divided.siblings,
    payments,
    carried_out,
  }
}

fn settle_up(parent: Text, actual: Record, divided: Shares) -> List<Payment> {
  var debts = divided.siblings.map(share => Debt {
    name: share.name,
    owes: share.cash - actual.advanced_by(share.name),
  })

  debts.push(Debt { name: parent, owes: divided.parent - actual.advanced_by(parent) })
  settle.payments_for(debts)
}
