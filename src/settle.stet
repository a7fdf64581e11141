// Finds the payments that clear what a group of people owe each other.
import ./household { Money }

// `owes` is negative for someone who is owed.
pub data Debt { name: Text, owes: Money }

pub data Payment { from: Text, to: Text, amount: Money }

// The cents that a person sends, less those that they receive.
pub spec fn net_sent(payments: [Payment], name: Text) -> Int {
  sent(payments, name) - payments.sum(p => if p.to == name { p.amount.units } else { 0 })
}

pub spec fn sent(payments: [Payment], name: Text) -> Int {
  payments.sum(p => if p.from == name { p.amount.units } else { 0 })
}

// Whether nobody both sends and receives.
pub spec fn is_direct(payments: [Payment]) -> Bool {
  every first in payments {
    every second in payments { first.to != second.from }
  }
}

// Each payment clears at least one person, so there are fewer payments than people.
pub fn payments_for(debts: [Debt]) -> List<Payment> {
  require debts.sum(debt => debt.owes.units) == 0
  require every i in 0..debts.size {
    every j in 0..i { debts[i].name != debts[j].name }
  }

  claim every debt in debts { net_sent(result, debt.name) == debt.owes.units }

  // Money only goes from someone who owes to someone who is owed, so nobody passes any on.
  claim every payment in result {
    payment.amount > 0
      and debts.any(debt => debt.name == payment.from and debt.owes > 0)
      and debts.any(debt => debt.name == payment.to and debt.owes < 0)
  }

  claim is_direct(result)
  claim every debt in debts { sent(result, debt.name) == max(debt.owes.units, 0) }

  var payments = List<Payment>(), left = debts.map(debt => debt.owes.units)
  loop {
    invariant left.size == debts.size and left.sum() == 0
    invariant every i in 0..debts.size {
      net_sent(payments, debts[i].name) + left[i] == debts[i].owes.units
    }

    invariant every i in 0..debts.size {
      min(debts[i].owes.units, 0) <= left[i] <= max(debts[i].owes.units, 0)
    }

    from = left.find_max_by(cents => cents) else break
    to = left.find_min_by(cents => cents) else break
    if left[from] <= 0 or left[to] >= 0 { break }

    cents = min(left[from], -left[to])
    payments.push(Payment {
      from: debts[from].name,
      to: debts[to].name,
      amount: Money.units(cents),
    })

    left[from] -= cents
    left[to] += cents
  }

  payments
}
