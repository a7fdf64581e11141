// Works out the cash that siblings who are behind repay to those who are ahead.
import ./cash { Stake }
import ./household { Amount, Money }
import ./settle { Debt, Payment }

// Where a sibling stands once the month's bills are divided.
pub data Standing {
  name: Text,
  ahead: Money,        // This is negative for someone who is behind.
  money_left: Amount,  // The money that they offered, less their contribution.
}

pub data Repaid {
  payments: List<Payment>,
  carried: List<Money>,  // How far ahead each sibling still is.
}

// Everyone who is behind repays what they can, up to `limit` each.
pub fn in_cash(standings: [Standing], limit: Amount) -> Repaid {
  require standings.sum(standing => standing.ahead.units) == 0
  claim result.carried.sum(amount => amount.units) == 0
  claim follows_rules(standings, limit, result.payments, result.carried)

  // Matching people up takes quadratic time, even if nobody owes anything.
  if limit == 0 {
    return Repaid { payments: [], carried: standings.map(standing => standing.ahead) }
  }

  debts = debts_for(standings, limit)
  Repaid {
    payments: in_order(settle.payments_for(debts), standings),
    carried: List.filled_by(standings.size, at => standings[at].ahead + debts[at].owes),
  }
}

// Whether these repayments, and the amounts that they leave to carry, keep all four rules below.
pub spec fn follows_rules(
  before: [Standing],
  limit: Amount,
  payments: [Payment],
  after: [Money],
) -> Bool {
  moves_by_the_payments(before, payments, after)
    and repays_all_that_is_due(before, limit, after)
    and shares_in_proportion(before, after)
    and goes_from_behind_to_ahead(before, payments)
}

spec fn moves_by_the_payments(before: [Standing], payments: [Payment], after: [Money]) -> Bool {
  after.size == before.size and every at in 0..before.size {
    after[at].units == before[at].ahead.units + settle.net_sent(payments, before[at].name)
  }
}

spec fn repays_all_that_is_due(before: [Standing], limit: Amount, after: [Money]) -> Bool {
  after.size == before.size and every at in 0..before.size {
    is_repaid(before[at].ahead, after[at], limit.units, before[at].money_left.units)
  }
}

spec fn shares_in_proportion(before: [Standing], after: [Money]) -> Bool {
  after.size == before.size and every i in 0..before.size {
    every j in 0..before.size {
      is_in_proportion(before[i].ahead, after[i], before[j].ahead, after[j])
    }
  }
}

spec fn goes_from_behind_to_ahead(before: [Standing], payments: [Payment]) -> Bool {
  every payment in payments {
    payment.amount > 0
      and before.any(standing => standing.name == payment.from and standing.ahead < 0)
      and before.any(standing => standing.name == payment.to and standing.ahead > 0)
  }
}

// Whether someone who was behind has repaid all that they could, or someone who wasn't has moved
// toward zero and not past it.
spec fn is_repaid(before: Money, after: Money, limit: Int, money_left: Int) -> Bool {
  if before >= 0 { return 0 <= after <= before }
  after.units - before.units == min(-before.units, min(limit, money_left))
}

// Whether the first of two siblings who were ahead got no more than their part, give or take a cent
// each.
spec fn is_in_proportion(before: Money, after: Money, other: Money, other_after: Money) -> Bool {
  before <= 0
    or other <= 0
    or (before.units - after.units - 1) * other.units
      <= (other.units - other_after.units + 1) * before.units
}

// What each sibling repays, or is repaid if it's negative.
fn debts_for(standings: [Standing], limit: Amount) -> List<Debt> {
  stakes = standings.map(standing => {
    lead = max(standing.ahead.units, 0)
    Stake { money: lead, credit: 0, capacity: lead }
  })

  received = cash.split(standings.sum(standing => standing.cents_due(limit)), stakes)
  List.filled_by(standings.size, at => Debt {
    name: standings[at].name,
    owes: Money.units(standings[at].cents_due(limit) - received[at]),
  })
}

// Nobody is asked for more money than they offered, however far behind they are.
fn Standing.cents_due(self, limit: Amount) -> Int {
  (-@ahead.units).clamp(0, min(limit.units, @money_left.units))
}

// Sorts by the place of whoever repays, and then of whoever is repaid.
fn in_order(payments: [Payment], standings: [Standing]) -> List<Payment> {
  var places = Map<Text, Size>()
  for at, standing in standings { places[standing.name] = at }
  payments.sorted_by(payment => (places[payment.from], places[payment.to]))
}
