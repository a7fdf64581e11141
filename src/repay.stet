// Works out the cash that siblings who are behind repay to those who are ahead.
import ./cash { Stake }
import ./household { Amount, Money }
import ./settle { Debt, Payment }

// Where a sibling stands once the month's bills are divided.
pub data Standing {
  name: Text,
  ahead: Money,        // This is negative for someone who is behind.
  money_left: Amount,  // The money that they offered, less their contribution.
}

pub data Repaid {
  payments: List<Payment>,
  carried: List<Money>,  // How far ahead each sibling still is.
}

// Everyone who is behind repays what they can, up to `limit` each.
pub fn in_cash(standings: [Standing], limit: Amount) -> Repaid {
  require standings.sum(standing => standing.ahead.units) == 0

  debts = debts_for(standings, limit)
  Repaid {
    payments: in_order(settle.payments_for(debts), standings),
    carried: List.filled_by(standings.size, at => standings[at].ahead + debts[at].owes),
  }
}

// What each sibling repays, or is repaid if it's negative.
fn debts_for(standings: [Standing], limit: Amount) -> List<Debt> {
  stakes = standings.map(standing => {
    lead = max(standing.ahead.units, 0)
    Stake { money: lead, credit: 0, capacity: lead }
  })

  received = cash.split(standings.sum(standing => standing.cents_due(limit)), stakes)
  List.filled_by(standings.size, at => Debt {
    name: standings[at].name,
    owes: Money.units(standings[at].cents_due(limit) - received[at]),
  })
}

// Nobody is asked for more money than they offered, however far behind they are.
fn Standing.cents_due(self, limit: Amount) -> Int {
  (-@ahead.units).clamp(0, min(limit.units, @money_left.units))
}

// Sorts by the place of whoever repays, and then of whoever is repaid.
fn in_order(payments: [Payment], standings: [Standing]) -> List<Payment> {
  var places = Map<Text, Size>()
  for at, standing in standings { places[standing.name] = at }
  payments.sorted_by(payment => (places[payment.from], places[payment.to]))
}
