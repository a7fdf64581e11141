// Puts the month's plan together, and states the rules that every plan keeps.
import ./cover
import ./coverage { Coverage, rows_of, total_charged, total_cost, total_hours }
import ./household { Household, Money }
import ./plan_checks
import ./settle { Payment }
import ./shares { Share }

// The effort allowed for each search. This much takes a few tenths of a second.
pub const default_effort = 50_000_000

pub data Plan {
  coverage: List<Coverage>,  // A row for each essential need, and then for each optional one.
  parent_cash: Money,
  shares: List<Share>,      // One for each sibling, in the household's order.
  payments: List<Payment>,  // These leave everyone out of pocket by just their own cash share.
}

pub fn Plan.uncovered(self) -> List<Coverage> {
  claim every row in @coverage { result.has(row) == (row.uncovered > 0) }
  claim result.size == @coverage.count(row => row.uncovered > 0)

  @coverage.filter(row => row.uncovered > 0)
}

// Fails with a `household.Mistake` if a name doesn't stand for exactly one person, or what's
// carried doesn't add up to zero.
pub fn make(family: Household, effort: Size = default_effort) -> Plan {
  claim succeeds == family.is_sound()

  // Nobody is asked for more money or hours than they offered, and only turns earn time credit.
  claim if succeeds {
    0 <= result.parent_cash <= family.parent.money
      and result.shares.size == family.siblings.size
      and every at in 0..family.siblings.size {
        result.shares[at].suits(family.siblings[at], family)
          and result.shares[at].hours <= family.siblings[at].hours
          and result.shares[at].hours.units
            == result.coverage.sum(row => row.hundredths_taken(family.siblings[at], at))
      }
  }

  // Contributions equal the covered bills and hired help, to the cent.
  claim if succeeds {
    result.parent_cash.units + result.shares.sum(share => share.cash.units)
      == result.coverage.sum(row => row.cents_billed())
  }

  // No occasion is both done and paid for, goes missing, or goes to someone who can't do it.
  spec needs = family.essential + family.optional
  claim if succeeds {
    result.coverage.size == needs.size
      and every i in 0..needs.size { result.coverage[i].accounts_for(needs[i], family.siblings) }
  }

  // The parent's money goes first, and the rest is split as evenly as cash can split it.
  claim if succeeds {
    result.parent_cash.units
      == min(result.coverage.sum(row => row.cents_billed()), family.parent.money.units)
  }

  claim if succeeds { shares.is_even(result.shares, family.siblings) }

  // Each essential need is covered just as fully as it would be with no optional needs.
  claim if succeeds {
    every i in 0..family.essential.size {
      family.essential[i].times() - result.coverage[i].uncovered
        == cover.essentials(family.without_optional(), effort).rota.jobs[i].times
    }
  }

  // Optional needs get no money while an essential need with a price is uncovered, and nothing at
  // all once the search has given up on an essential need.
  spec cut = family.essential.size
  claim if succeeds {
    plan_checks.holds_money_if_short_spec(result.coverage[..cut], result.coverage[cut..])
  }

  claim if succeeds {
    plan_checks.holds_all_if_given_up_spec(result.coverage[..cut], result.coverage[cut..])
  }

  // Dropping every optional need wouldn't leave room for an uncovered essential one. Nor is an
  // optional need uncovered while there's room for it that isn't held back.
  claim if succeeds {
    plan_checks.covers_essentials_that_fit_spec(result.coverage[..cut], family)
  }

  claim if succeeds {
    plan_checks.covers_optionals_that_fit_spec(result.coverage, family)
  }

  // No sibling gives time that the parent's unspent money could buy for less, unless it's held.
  claim if succeeds { plan_checks.hires_cheap_help_spec(result.coverage, family) }

  // After the payments, everyone is out of pocket by exactly their contribution.
  claim if succeeds {
    out_of_pocket(family.parent.name, result.coverage, result.payments, family)
        == result.parent_cash.units
      and every share in result.shares {
        out_of_pocket(share.name, result.coverage, result.payments, family) == share.cash.units
      }
  }

  // Each payment is above zero, and goes from someone in the family who owes to someone who is
  // owed.
  claim if succeeds {
    every payment in result.payments {
      is_due(payment, result.coverage, result.parent_cash, result.shares, family.parent.name)
    }
  }

  // So nobody has to pass money on, or to send more than they offered while they wait for it.
  claim if succeeds { settle.is_direct(result.payments) }
  claim if succeeds {
    settle.sent(result.payments, family.parent.name) <= family.parent.money.units
      and every sibling in family.siblings {
        settle.sent(result.payments, sibling.name) <= sibling.money.units
      }
  }

  family.check()
  essential = cover.essentials(family.without_optional(), effort)
  var whole = copy essential
  whole.add_optional(family, effort)
  whole.balance(family, effort)

  rows = rows_of(whole, family.needs(), family.siblings)
  for i, need in family.essential {
    // Without this, the claim that it leads to takes a long search.
    invariant i <= essential.rota.jobs.size and every j in 0..i {
      family.essential[j].times() - rows[j].uncovered == essential.rota.jobs[j].times
    }

    if need.times() - rows[i].uncovered != essential.rota.jobs[i].times {
      panic("{need.name()} was displaced")
    }
  }

  essential_rows = rows[..family.essential.size]
  optional_rows = rows[family.essential.size..]
  holds_back = plan_checks.holds_money_if_short(essential_rows, optional_rows)
    and plan_checks.holds_all_if_given_up(essential_rows, optional_rows)
  if not holds_back {
    panic("an optional need was given what's held for an essential one")
  }

  covers_what_fits = plan_checks.covers_essentials_that_fit(essential_rows, family)
    and plan_checks.covers_optionals_that_fit(rows, family)
  if not covers_what_fits { panic("a need that fits was left uncovered") }
  if not plan_checks.hires_cheap_help(rows, family) { panic("cheap help was passed over") }

  hours = List.filled_by(family.siblings.size, at => total_hours(rows, family.siblings[at], at))
  for at, sibling in family.siblings {
    if hours[at] > sibling.hours {
      panic("{sibling.name} was given more hours than they offered")
    }
  }

  divided = shares.divide(family, total_cost(rows), hours)
  parent = family.parent.name
  payments = divided.settle_up(parent, name => total_charged(rows, name, parent))
  Plan { coverage: rows, parent_cash: divided.parent, shares: divided.siblings, payments }
}

// The cents that leave a person's account over the month, less those that come into it.
spec fn out_of_pocket(name: Text, rows: [Coverage], payments: [Payment], family: Household) -> Int {
  rows.sum(row => row.cents_charged(name, family.parent.name)) + settle.net_sent(payments, name)
}

// Whether a payment is above zero, from a person whose contribution is more than what's charged to
// their account, and to one whose contribution is less.
spec fn is_due(
  payment: Payment,
  rows: [Coverage],
  parent_cash: Money,
  siblings: [Share],
  parent: Text,
) -> Bool {
  from_charged = rows.sum(row => row.cents_charged(payment.from, parent))
  to_charged = rows.sum(row => row.cents_charged(payment.to, parent))
  sender_owes = (payment.from == parent and parent_cash.units > from_charged)
    or any share in siblings {
      share.name == payment.from and share.cash.units > from_charged
    }

  receiver_is_owed = (payment.to == parent and parent_cash.units < to_charged)
    or any share in siblings { share.name == payment.to and share.cash.units < to_charged }

  payment.amount > 0 and sender_owes and receiver_is_owed
}
