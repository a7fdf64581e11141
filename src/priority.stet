// Checks on the finished rows that the essential needs came first, and that the parent's money came
// before dearer time, since the search isn't proved.
import ./coverage { Coverage, hundredths_for, is_able, price_in_cents, total_cost, total_hours }
import ./household { Household, Money, Need, Sibling }

// Whether the optional needs get no money while an essential need with a price is uncovered.
pub spec fn holds_money(essential: [Coverage], optional: [Coverage]) -> Bool {
  not is_short_of_money(essential) or every row in optional { row.cents_billed() == 0 }
}

// Whether the optional needs get nothing at all once the search has given up on an essential one.
pub spec fn holds_all(essential: [Coverage], optional: [Coverage]) -> Bool {
  not has_given_up(essential) or every row in optional {
    row.paid == 0 and every turns in row.turns { turns == 0 }
  }
}

// Whether no uncovered essential need would fit even if every optional need were dropped.
pub spec fn displaces_nothing(essential: [Coverage], family: Household) -> Bool {
  every row in essential {
    row.uncovered == 0 or not would_fit(row.need, essential, family, true)
  }
}

// Whether no uncovered optional need would fit in what the plan leaves and doesn't hold back.
pub spec fn wastes_nothing(rows: [Coverage], family: Household) -> Bool {
  cut = min(family.essential.size, rows.size)
  has_given_up(rows[..cut]) or every row in rows[cut..] {
    row.uncovered == 0 or not would_fit(row.need, rows, family, not is_short_of_money(rows[..cut]))
  }
}

// Whether, unless money is held, no sibling has an occasion that the parent's unspent money could
// hire for less than that sibling's time is worth.
pub spec fn hires_cheap_help(rows: [Coverage], family: Household) -> Bool {
  unspent = family.parent.money.units - rows.sum(row => row.cents_billed())
  is_short_of_money(rows[..min(family.essential.size, rows.size)])
    or every row in rows { not could_hire_for_less(row, max(unspent, 0), family) }
}

spec fn could_hire_for_less(row: Coverage, cents: Int, family: Household) -> Bool {
  price = price_in_cents(row.need) else return false
  price <= cents and any at in 0..min(row.turns.size, family.siblings.size) {
    row.turns[at] > 0
      and price * 100 < hundredths_for(family.siblings[at], row.need) * family.hour_value.units
  }
}

// Whether one more occasion of a need could be done or paid for, with these rows left as they are.
spec fn would_fit(need: Need, rows: [Coverage], family: Household, may_spend: Bool) -> Bool {
  offered = family.parent.money.units + family.siblings.sum(sibling => sibling.money.units)
  cents = if may_spend { offered - rows.sum(row => row.cents_billed()) } else { 0 }
  if price_in_cents(need) is some(price) and price <= cents { return true }

  any at in 0..family.siblings.size { has_time(need, rows, family.siblings[at], at) }
}

spec fn has_time(need: Need, rows: [Coverage], sibling: Sibling, at: Int) -> Bool {
  taken = rows.sum(row => row.hundredths_taken(sibling, at))
  is_able(sibling, need) and taken + hundredths_for(sibling, need) <= sibling.hours.units
}

spec fn is_short_of_money(essential: [Coverage]) -> Bool {
  any row in essential { row.uncovered > 0 and price_in_cents(row.need) is not none }
}

spec fn has_given_up(essential: [Coverage]) -> Bool {
  any row in essential { row.reason == :search_limit }
}

pub fn is_held_back(essential: [Coverage], optional: [Coverage]) -> Bool {
  claim result == (holds_money(essential, optional) and holds_all(essential, optional))

  is_short = lacks_money(essential)
  is_unsure = is_unfinished(essential)
  for row in optional {
    if is_short and row.cost() != 0 { return false }
    if is_unsure and (row.paid > 0 or row.turns.any(turns => turns > 0)) { return false }
  }

  true
}

// Whether everything that's uncovered is either held back or too large for what's left.
pub fn is_full(rows: [Coverage], family: Household) -> Bool {
  require rows.size >= family.essential.size
  claim result
    == (displaces_nothing(rows[..family.essential.size], family) and wastes_nothing(rows, family))

  essential = rows[..family.essential.size]
  optional = rows[family.essential.size..]
  not any_fits(essential, essential, family, may_spend: true)
    and (is_unfinished(essential)
      or not any_fits(optional, rows, family, may_spend: not lacks_money(essential)))
}

// Whether any of the `wanted` rows has an uncovered occasion that fits in what `rows` leave.
fn any_fits(wanted: [Coverage], rows: [Coverage], family: Household, may_spend: Bool) -> Bool {
  claim result == any row in wanted {
    row.uncovered > 0 and would_fit(row.need, rows, family, may_spend)
  }

  money: Money = if may_spend { family.funds() - total_cost(rows) } else { 0 }
  taken = List.filled_by(family.siblings.size, at => total_hours(rows, family.siblings[at], at))
  for done, row in wanted {
    invariant every earlier in wanted[..done] {
      earlier.uncovered == 0 or not would_fit(earlier.need, rows, family, may_spend)
    }

    if row.uncovered == 0 { continue }
    if row.need.price() is some(price) and price <= money { return true }
    for at, sibling in family.siblings {
      invariant every i in 0..at { not has_time(row.need, rows, family.siblings[i], i) }

      if row.need.hours_for(sibling) is some(hours) and taken[at] + hours <= sibling.hours {
        return true
      }
    }
  }

  false
}

pub fn is_cheap_help_hired(rows: [Coverage], family: Household) -> Bool {
  require rows.size >= family.essential.size
  claim result == hires_cheap_help(rows, family)

  if lacks_money(rows[..family.essential.size]) { return true }
  unspent = max((family.parent.money - total_cost(rows)).units, 0)
  not rows.any(row => is_passed_over(row, unspent, family))
}

fn is_passed_over(row: Coverage, cents: Int, family: Household) -> Bool {
  claim result == could_hire_for_less(row, cents, family)

  price = row.need.price() else return false
  if price.units > cents { return false }
  for at, sibling in family.siblings {
    if row.turns[at] == 0 { continue }
    hours = row.need.hours_for(sibling) else panic("a turn only goes to someone who can do it")
    if price.units * 100 < hours.units * family.hour_value.units { return true }
  }

  false
}

fn lacks_money(essential: [Coverage]) -> Bool {
  essential.any(row => row.uncovered > 0 and row.need.price() is not none)
}

fn is_unfinished(essential: [Coverage]) -> Bool {
  essential.any(row => row.reason == :search_limit)
}
