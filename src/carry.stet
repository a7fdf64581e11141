// Works out how far ahead or behind each sibling is at the end of a month.
import ./cash { Stake }
import ./household { Money }
import ./shares { Share }

// What each sibling carried in, plus their burden, less their fair part of the total burden.
pub fn forward(shares: [Share]) -> List<Money> {
  if shares.all(share => share.capacity == 0) { return shares.map(share => Money(share.carried)) }

  fair = fair_parts(shares.sum(share => share.burden().units), shares)
  List.filled_by(
    shares.size,
    at => shares[at].carried + shares[at].burden() - Money.units(fair[at]),
  )
}

// Divides these cents in proportion to the capacities, with the odd ones falling as they do for
// cash.
fn fair_parts(total: Int, shares: [Share]) -> List<Int> {
  stakes = shares.map(share => Stake {
    money: share.capacity.units,
    credit: 0,
    capacity: share.capacity.units,
  })

  offered = stakes.sum(stake => stake.money)

  // Recorded hours can be worth many times what was offered, and a split stays within the offers.
  rounds = total / offered
  rest = cash.split(total % offered, stakes)
  List.filled_by(shares.size, at => rounds * stakes[at].money + rest[at])
}
