// Works out what each person gives, from the month's spending and each sibling's hours.
import ./cash { Stake }
import ./household { Carried, Household, Hours, Money, MonthHours, Sibling, month_hours, value_of }
import ./settle { Debt, Payment }

pub data Share {
  name: Text,
  cash: Money,
  hours: MonthHours,  // These include travel.
  time_credit: Money,
  capacity: Money,       // The worth of all the money and time that they offered.
  carried: Carried = 0,  // What they carried in, which is part of their load but not their burden.
}

// The siblings are in the household's order.
pub data Shares { parent: Money, siblings: List<Share> }

pub fn Share.burden(self) -> Money { @cash + @time_credit }

// Whether this share's cash is within the sibling's offer, and it values their time as agreed.
pub spec fn Share.suits(self, sibling: Sibling, family: Household) -> Bool {
  @name == sibling.name
    and 0 <= @cash <= sibling.money
    and @time_credit == value_of(@hours, family.hour_value)
    and @capacity == sibling.money + value_of(sibling.hours, family.hour_value)
    and @carried == sibling.carried
}

// Whether the load is no heavier than `other`'s, give or take a cent each.
pub spec fn Share.is_no_heavier_than(self, other: Share) -> Bool {
  (@cash.units + @time_credit.units + @carried.units - 1) * other.capacity.units
    <= (other.cash.units + other.time_credit.units + other.carried.units + 1) * @capacity.units
}

// Whether nobody pays cash while a sibling who has money left carries a lighter load.
pub spec fn is_even(shares: [Share], siblings: [Sibling]) -> Bool {
  shares.size == siblings.size and every i in 0..shares.size {
    every j in 0..shares.size {
      if shares[i].cash > 0 and shares[j].cash < siblings[j].money {
        shares[i].is_no_heavier_than(shares[j])
      }
    }
  }
}

// The hours may be more than were offered, as they can be in a month's record.
pub fn divide(family: Household, spent: Money, hours: [Hours]) -> Shares {
  require spent >= 0, hours.size == family.siblings.size
  require every i in 0..hours.size { 0 <= hours[i] <= month_hours }
  claim result.parent == min(spent, family.parent.money)
  claim result.parent + result.siblings.sum(share => share.cash) == spent
  claim result.siblings.size == hours.size
  claim every i in 0..hours.size {
    result.siblings[i].hours == hours[i] and result.siblings[i].suits(family.siblings[i], family)
  }

  claim is_even(result.siblings, family.siblings)

  stakes = stakes_for(family, hours)
  parent = min(spent, family.parent.money)
  cents = cash.split((spent - parent).units, stakes)
  siblings = List.filled_by(hours.size, i => Share {
    name: family.siblings[i].name,
    cash: Money.units(cents[i]),
    hours: hours[i],
    time_credit: value_of(hours[i], family.hour_value),
    capacity: Money.units(stakes[i].capacity),
    carried: family.siblings[i].carried,
  })

  Shares { parent, siblings }
}

// The payments that leave each person out of pocket by just their contribution. `advanced_by` gives
// what someone is out of pocket by before them.
pub fn Shares.settle_up(self, parent: Text, advanced_by: fn(Text) -> Money) -> List<Payment> {
  claim advanced_by(parent).units + settle.net_sent(result, parent) == @parent.units
  claim every share in @siblings {
    advanced_by(share.name).units + settle.net_sent(result, share.name) == share.cash.units
  }

  // Money goes straight to whoever is owed it, and nobody sends more than they owe.
  claim settle.is_direct(result)
  claim every payment in result {
    payment.amount > 0
      and @contributes_more(payment.from, advanced_by(payment.from), parent)
      and @contributes_less(payment.to, advanced_by(payment.to), parent)
  }

  claim settle.sent(result, parent) == max(@parent.units - advanced_by(parent).units, 0)
  claim every share in @siblings {
    settle.sent(result, share.name) == max(share.cash.units - advanced_by(share.name).units, 0)
  }

  var debts =
    @siblings.map(share => Debt { name: share.name, owes: share.cash - advanced_by(share.name) })

  debts.push(Debt { name: parent, owes: @parent - advanced_by(parent) })
  settle.payments_for(debts)
}

spec fn Shares.contributes_more(self, name: Text, advanced: Money, parent: Text) -> Bool {
  (name == parent and @parent > advanced)
    or any share in @siblings { share.name == name and share.cash > advanced }
}

spec fn Shares.contributes_less(self, name: Text, advanced: Money, parent: Text) -> Bool {
  (name == parent and @parent < advanced)
    or any share in @siblings { share.name == name and share.cash < advanced }
}

pub fn stakes_for(family: Household, hours: [Hours]) -> List<Stake> {
  List.filled_by(hours.size, i => Stake {
    money: family.siblings[i].money.units,
    credit: (value_of(hours[i], family.hour_value) + family.siblings[i].carried).units,
    capacity: family.siblings[i].capacity(family.hour_value).units,
  })
}
