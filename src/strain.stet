// The measure that balancing lowers. Of two plans that cost the same, the more even one has less
// strain, and of two that are as even, the cheaper one has.
import ./cash { Stake }
import ./household { Household }
import ./rota { Given }
import ./shares

// Uneven hours count this many times less than uneven burdens, so they only settle near ties.
const hours_divisor = 100.0

// For each unit of lift, the burden that's above a load of zero is counted this many more times. So
// the lift itself adds less than one part in this many to how heavy such a load seems.
const above_zero_weight = 100.0

// The sum of each person's burden, weighted by their load.
pub fn of(
  given: Given,
  family: Household,
  with_parent: Bool = true,
  with_hours: Bool = true,
) -> F64 {
  stakes = shares.stakes_for(family, given.hours)
  from_parent = min(given.money.units, family.parent.money.units)
  lift = lift_for(family, stakes)

  // The parent counts too, or their spare money would buy help at any price.
  var total = 0.0
  if with_parent {
    total += strain_on(from_parent, family.parent.money.units, 0, lift)
  }

  for at, cents in cash.split(given.money.units - from_parent, stakes) {
    carried = family.siblings[at].carried.units
    total += strain_on(cents + stakes[at].credit - carried, stakes[at].capacity, carried, lift)

    // Where cash evens out the burdens either way, this small term spreads the hours as well.
    if with_hours {
      total += weighted(given.hours[at].units, family.siblings[at].hours.units) / hours_divisor
    }
  }

  total
}

// How far below zero the lowest load starts. It's 0 when nobody is behind.
fn lift_for(family: Household, stakes: [Stake]) -> F64 {
  var lift = 0.0
  for at, sibling in family.siblings {
    if sibling.carried < 0 and stakes[at].capacity > 0 {
      lift = max(lift, F64(-sibling.carried.units) / F64(stakes[at].capacity))
    }
  }

  lift
}

// Weighting by a negative load would reward needless travel and dear help, so every load is lifted
// alike until none is negative. By itself, a large lift would put saving ahead of evenness for the
// whole family, so the burden that's above a load of zero is counted again, far more heavily.
fn strain_on(burden: Int, capacity: Int, carried: Int, lift: F64) -> F64 {
  if burden == 0 { return 0.0 }

  start = F64(carried) / F64(capacity)
  above_zero = max(burden + min(carried, 0), 0)
  weighted(burden, capacity, start + lift)
    + lift * above_zero_weight * weighted(above_zero, capacity, max(start, 0.0))
}

// How much giving this adds to the square of a load that begins at `start`, times the offer.
fn weighted(given: Int, offered: Int, start: F64 = 0.0) -> F64 {
  if given == 0 { return 0.0 }
  F64(given) * F64(given) / F64(offered) + 2.0 * start * F64(given)
}
