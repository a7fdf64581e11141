// Closes a month from its record, and states the rules that every statement keeps.
import ./carry
import ./household { Household, Money }
import ./outcome { Outcome }
import ./record { Record }
import ./repay { Standing }
import ./settle { Payment }
import ./shares { Share }

pub data Statement {
  coverage: List<Outcome>,  // A row for each essential need, and then for each optional one.
  parent_cash: Money,
  shares: List<Share>,        // One for each sibling, in the household's order.
  payments: List<Payment>,    // These allow for what was already paid and sent.
  repayments: List<Payment>,  // These are made on top of `payments`, and pay no bill.
  carried_out: List<Money>,   // Each sibling's `carried` for next month, in the household's order.
}

pub fn Statement.uncovered(self) -> List<Outcome> {
  claim every row in @coverage { result.has(row) == (row.uncovered > 0) }

  @coverage.filter(row => row.uncovered > 0)
}

// Fails with a `household.Mistake` as a plan does, or with a `record.Mistake`.
pub fn close(family: Household, actual: Record) -> Statement {
  claim succeeds == (family.is_sound() and actual.fits(family))

  claim if succeeds { result.shares_what_was_paid(actual, family) }
  claim if succeeds { result.gives_each_their_share(actual, family) }
  claim if succeeds { shares.is_even(result.shares, family.siblings) }

  claim if succeeds { result.accounts_for_every_need(actual, family) }
  claim if succeeds { result.covers_just_the_paid_bills(actual) }
  claim if succeeds { credits_no_visit_twice(actual, family) }

  claim if succeeds { result.settles_everyone(actual, family) }
  claim if succeeds { result.settles_directly() }

  claim if succeeds { carry.is_fair(result.shares, carry.forward(result.shares)) }
  claim if succeeds { result.carried_out.sum(amount => amount.units) == 0 }
  claim if succeeds {
    repay.follows_rules(
      standings(family, result.shares),
      actual.repay,
      result.repayments,
      result.carried_out,
    )
  }

  claim if succeeds { result.leaves_nobody_past_their_offer(actual, family) }

  family.check()
  totals = actual.check(family)
  proof fitting_credits_no_visit_twice(actual, family)
  divided = shares.divide(family, totals.spent, totals.hours)
  payments = divided.settle_up(family.parent.name, name => actual.advanced_by(name))
  repaid = repay.in_cash(standings(family, divided.siblings), actual.repay)
  Statement {
    coverage: outcome.rows_of(totals.ledger, family),
    parent_cash: divided.parent,
    shares: divided.siblings,
    payments,
    repayments: repaid.payments,
    carried_out: repaid.carried,
  }
}

// Repayments pay no bill, so `repay` changes nothing but them and what's carried out.
pub proof fn repaying_leaves_the_rest(family: Household, actual: Record) {
  claim if close(family, actual) returns repaid {
    if close(family, Record { ..actual, repay: 0 }) returns unpaid {
      repaid.parent_cash == unpaid.parent_cash
        and repaid.shares == unpaid.shares
        and repaid.payments == unpaid.payments
        and repaid.coverage == unpaid.coverage
    }
  }
}

// Where each sibling stands once the bills are divided, before any repayment.
fn standings(family: Household, siblings: [Share]) -> List<Standing> {
  claim result.size == siblings.size
  claim every at in 0..siblings.size {
    result[at].name == siblings[at].name
      and result[at].ahead == carry.forward(siblings)[at]
      and result[at].money_left.units == family.siblings[at].money.units - siblings[at].cash.units
  }

  ahead = carry.forward(siblings)
  List.filled_by(siblings.size, at => Standing {
    name: siblings[at].name,
    ahead: ahead[at],
    money_left: family.siblings[at].money - siblings[at].cash,
  })
}

// Whether contributions equal what was really paid, to the cent, and the parent's money goes first.
spec fn Statement.shares_what_was_paid(self, actual: Record, family: Household) -> Bool {
  cents_paid = actual.paid.sum(entry => entry.amount.units)
  @parent_cash.units + @shares.sum(share => share.cash.units) == cents_paid
    and @parent_cash.units == min(cents_paid, family.parent.money.units)
}

// Whether each sibling's cash is within their offer, and all of their recorded hours earn credit.
spec fn Statement.gives_each_their_share(self, actual: Record, family: Household) -> Bool {
  @shares.size == family.siblings.size and every at in 0..family.siblings.size {
    @shares[at].suits(family.siblings[at], family)
      and @shares[at].hours.units == actual.hundredths_given(family.siblings[at], family)
  }
}

// Whether each need has its row, in which whatever the record doesn't account for is uncovered.
spec fn Statement.accounts_for_every_need(self, actual: Record, family: Household) -> Bool {
  needs = family.essential + family.optional
  @coverage.size == needs.size
    and every i in 0..needs.size { @coverage[i].accounts_for(needs[i], actual) }
}

// Whether a bill that costs something is covered exactly when some money was paid for it.
spec fn Statement.covers_just_the_paid_bills(self, actual: Record) -> Bool {
  every row in @coverage {
    if row.need is :bill(bill) and bill.amount > 0 {
      (row.uncovered == 0) == (actual.cents_on(row.need) > 0)
    }
  }
}

// Whether a task earns both time and cash only if one occasion was done and another hired.
spec fn credits_no_visit_twice(actual: Record, family: Household) -> Bool {
  every need in family.essential + family.optional {
    every sibling in family.siblings {
      if actual.hundredths_on(need, sibling) > 0 and actual.cents_on(need) > 0 {
        actual.times_done(need) > 0 and actual.times_paid(need) > 0
      }
    }
  }
}

// This is far quicker to prove by itself than inside `close`.
proof fn fitting_credits_no_visit_twice(actual: Record, family: Household) {
  require actual.fits(family)
  claim credits_no_visit_twice(actual, family)
}

// Whether the settling payments leave everyone out of pocket by exactly their contribution.
spec fn Statement.settles_everyone(self, actual: Record, family: Household) -> Bool {
  out_of_pocket(family.parent.name, actual, @payments) == @parent_cash.units
    and every share in @shares {
      out_of_pocket(share.name, actual, @payments) == share.cash.units
    }
}

// Whether each settling payment is above zero, and nobody both sends and receives one.
spec fn Statement.settles_directly(self) -> Bool {
  settle.is_direct(@payments) and every payment in @payments { payment.amount > 0 }
}

// Whether, with every payment and repayment made, no sibling is out of pocket by more than they
// offered.
spec fn Statement.leaves_nobody_past_their_offer(self, actual: Record, family: Household) -> Bool {
  every sibling in family.siblings {
    out_of_pocket(sibling.name, actual, @payments) + settle.net_sent(@repayments, sibling.name)
      <= sibling.money.units
  }
}

// The cents that leave a person's account over the month, less those that come into it.
spec fn out_of_pocket(name: Text, actual: Record, payments: [Payment]) -> Int {
  actual.cents_advanced(name) + settle.net_sent(payments, name)
}
