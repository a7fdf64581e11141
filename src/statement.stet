// Closes a month from its record, and states the rules that every statement keeps.
import ./carry
import ./household { Household, Money }
import ./outcome { Outcome }
import ./record { Record }
import ./repay { Standing }
import ./settle { Payment }
import ./shares { Share }

pub data Statement {
  coverage: List<Outcome>,  // A row for each essential need, and then for each optional one.
  parent_cash: Money,
  shares: List<Share>,        // One for each sibling, in the household's order.
  payments: List<Payment>,    // These allow for what was already paid and sent.
  repayments: List<Payment>,  // These are made on top of `payments`, and pay no bill.
  carried_out: List<Money>,   // Each sibling's `carried` for next month, in the household's order.
}

pub fn Statement.uncovered(self) -> List<Outcome> {
  claim every row in @coverage { result.has(row) == (row.uncovered > 0) }

  @coverage.filter(row => row.uncovered > 0)
}

// Fails with a `household.Mistake` as a plan does, or with a `record.Mistake`.
pub fn close(family: Household, actual: Record) -> Statement {
  claim succeeds == (family.is_sound() and actual.fits(family))

  // Contributions equal what was really paid, to the cent, and the parent's money goes first.
  spec cents_paid = actual.paid.sum(entry => entry.amount.units)
  claim if succeeds {
    result.parent_cash.units + result.shares.sum(share => share.cash.units) == cents_paid
      and result.parent_cash.units == min(cents_paid, family.parent.money.units)
  }

  // Nobody contributes more money than they offered, and every recorded hour earns credit.
  claim if succeeds {
    result.shares.size == family.siblings.size and every at in 0..family.siblings.size {
      result.shares[at].suits(family.siblings[at], family)
        and result.shares[at].hours.units == actual.hundredths_given(family.siblings[at], family)
    }
  }

  claim if succeeds { shares.is_even(result.shares, family.siblings) }

  // Whatever the record doesn't account for is uncovered.
  spec needs = family.essential + family.optional
  claim if succeeds {
    result.coverage.size == needs.size
      and every i in 0..needs.size { result.coverage[i].accounts_for(needs[i], actual) }
  }

  claim if succeeds {
    every row in result.coverage { row.is_covered_by_payment(actual) }
  }

  // A task earns both time and cash only if one occasion was done and another hired.
  claim if succeeds {
    every need in needs {
      every sibling in family.siblings {
        if actual.hundredths_on(need, sibling) > 0 and actual.cents_on(need) > 0 {
          actual.times_done(need) > 0 and actual.times_paid(need) > 0
        }
      }
    }
  }

  // After the payments, everyone is out of pocket by exactly their contribution.
  claim if succeeds {
    out_of_pocket(family.parent.name, actual, result.payments) == result.parent_cash.units
      and every share in result.shares {
        out_of_pocket(share.name, actual, result.payments) == share.cash.units
      }
  }

  claim if succeeds { settle.is_direct(result.payments) }
  claim if succeeds {
    every payment in result.payments { payment.amount > 0 }
  }

  // Before any repayment, each amount to carry is measured from a fair part.
  claim if succeeds { carry.is_fair(result.shares, carry.forward(result.shares)) }

  // Each moves by exactly what that sibling repays or is repaid, and they still add up to zero.
  claim if succeeds {
    result.carried_out.size == result.shares.size and every at in 0..result.shares.size {
      result.carried_out[at].units
        == carry.forward(result.shares)[at].units
          + settle.net_sent(result.repayments, result.shares[at].name)
    }
  }

  claim if succeeds { result.carried_out.sum(amount => amount.units) == 0 }

  // Whoever is behind repays all that they can, and nobody's amount goes past zero.
  claim if succeeds {
    every at in 0..family.siblings.size {
      repay.is_repaid(
        carry.forward(result.shares)[at],
        result.carried_out[at],
        actual.repay.units,
        family.siblings[at].money.units - result.shares[at].cash.units,
      )
    }
  }

  claim if succeeds {
    every i in 0..result.shares.size {
      every j in 0..result.shares.size {
        repay.is_in_proportion(
          carry.forward(result.shares)[i],
          result.carried_out[i],
          carry.forward(result.shares)[j],
          result.carried_out[j],
        )
      }
    }
  }

  // Each repayment goes straight from a sibling who is behind to one who is ahead.
  claim if succeeds {
    every payment in result.repayments {
      payment.amount > 0
        and (any at in 0..result.shares.size {
          result.shares[at].name == payment.from and carry.forward(result.shares)[at] < 0
        })
        and (any at in 0..result.shares.size {
          result.shares[at].name == payment.to and carry.forward(result.shares)[at] > 0
        })
    }
  }

  // With every payment and repayment made, no sibling is out of pocket by more than they offered.
  claim if succeeds {
    every sibling in family.siblings {
      out_of_pocket(sibling.name, actual, result.payments)
          + settle.net_sent(result.repayments, sibling.name)
        <= sibling.money.units
    }
  }

  family.check()
  totals = actual.check(family)
  divided = shares.divide(family, totals.spent, totals.hours)
  payments = divided.settle_up(family.parent.name, name => actual.advanced_by(name))
  repaid = repay.in_cash(standings(family, divided.siblings), actual.repay)
  Statement {
    coverage: outcome.rows_of(totals.ledger, family),
    parent_cash: divided.parent,
    shares: divided.siblings,
    payments,
    repayments: repaid.payments,
    carried_out: repaid.carried,
  }
}

// Repayments pay no bill, so `repay` changes nothing but them and what's carried out.
pub proof fn repaying_leaves_the_rest(family: Household, actual: Record) {
  claim if close(family, actual) returns repaid {
    if close(family, Record { ..actual, repay: 0 }) returns unpaid {
      repaid.parent_cash == unpaid.parent_cash
        and repaid.shares == unpaid.shares
        and repaid.payments == unpaid.payments
        and repaid.coverage == unpaid.coverage
    }
  }
}

fn standings(family: Household, siblings: [Share]) -> List<Standing> {
  ahead = carry.forward(siblings)
  List.filled_by(siblings.size, at => Standing {
    name: siblings[at].name,
    ahead: ahead[at],
    money_left: family.siblings[at].money - siblings[at].cash,
  })
}

// The cents that leave a person's account over the month, less those that come into it.
spec fn out_of_pocket(name: Text, actual: Record, payments: [Payment]) -> Int {
  actual.cents_advanced(name) + settle.net_sent(payments, name)
}
