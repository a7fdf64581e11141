// Works out how far ahead or behind each sibling is at the end of a month.
import ./cash { Stake }
import ./household { Money }
import ./shares { Share }

// What each sibling carried in, plus their burden, less their fair part of the total burden.
pub fn forward(shares: [Share]) -> List<Money> {
  claim result.size == shares.size
  claim result.sum(amount => amount.units) == shares.sum(share => share.carried.units)
  claim is_fair(shares, result)

  if shares.all(share => share.capacity == 0) { return shares.map(share => Money(share.carried)) }

  fair = fair_parts(shares.sum(share => share.burden().units), shares)
  List.filled_by(
    shares.size,
    at => shares[at].carried + shares[at].burden() - Money.units(fair[at]),
  )
}

// Whether the fair parts that these amounts imply are in proportion to the capacities, give or take
// a cent each. If nothing was offered, the amounts have to be those that were carried in.
pub spec fn is_fair(shares: [Share], carried_out: [Money]) -> Bool {
  if carried_out.size != shares.size { return false }
  if shares.all(share => share.capacity == 0) {
    return every i in 0..shares.size { carried_out[i] == shares[i].carried }
  }

  every i in 0..shares.size {
    part = implied_part(shares[i], carried_out[i])
    part >= 0 and (shares[i].capacity > 0 or part == 0) and every j in 0..shares.size {
      (part - 1) * shares[j].capacity.units
        <= (implied_part(shares[j], carried_out[j]) + 1) * shares[i].capacity.units
    }
  }
}

spec fn implied_part(share: Share, carried_out: Money) -> Int {
  share.carried.units + share.cash.units + share.time_credit.units - carried_out.units
}

// Divides these cents in proportion to the capacities, with the odd ones falling as they do for
// cash.
fn fair_parts(total: Int, shares: [Share]) -> List<Int> {
  require total >= 0
  claim result.size == shares.size and result.sum() == total
  claim every i in 0..shares.size {
    result[i] >= 0 and (shares[i].capacity > 0 or result[i] == 0)
  }

  claim every i in 0..shares.size {
    every j in 0..shares.size {
      (result[i] - 1) * shares[j].capacity.units <= (result[j] + 1) * shares[i].capacity.units
    }
  }

  stakes = shares.map(share => Stake {
    money: share.capacity.units,
    credit: 0,
    capacity: share.capacity.units,
  })

  offered = stakes.sum(stake => stake.money)

  // Recorded hours can be worth many times what was offered, and a split stays within the offers.
  rounds = total / offered
  rest = cash.split(total % offered, stakes)
  List.filled_by(shares.size, at => rounds * stakes[at].money + rest[at])
}
