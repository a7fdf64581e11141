// Checks a finished plan's rows, since the search isn't proved: that the essential needs came
// first, that nothing which fits was left out, and that cheap help was hired.
//
// Everything here is written twice, on purpose. `x_spec` says what the plan's claims mean, from the
// household's own fields, and never runs. `x` runs on every plan, and is proved to agree with it.
// Don't merge a pair, or one slip would change both the rule and its check.
import ./coverage { Coverage, hundredths_for, is_able, price_in_cents, total_cost, total_hours }
import ./household { Household, Money, Need, Sibling }

// Whether the optional needs get no money while an essential need with a price is uncovered.
pub spec fn holds_money_if_short_spec(essential: [Coverage], optional: [Coverage]) -> Bool {
  not is_short_of_money_spec(essential) or every row in optional { row.cents_billed() == 0 }
}

pub fn holds_money_if_short(essential: [Coverage], optional: [Coverage]) -> Bool {
  claim result == holds_money_if_short_spec(essential, optional)

  not is_short_of_money(essential) or optional.all(row => row.cost() == 0)
}

// Whether the optional needs get nothing at all once the search has given up on an essential one.
pub spec fn holds_all_if_given_up_spec(essential: [Coverage], optional: [Coverage]) -> Bool {
  not has_given_up_spec(essential) or every row in optional {
    row.paid == 0 and every turns in row.turns { turns == 0 }
  }
}

pub fn holds_all_if_given_up(essential: [Coverage], optional: [Coverage]) -> Bool {
  claim result == holds_all_if_given_up_spec(essential, optional)

  not has_given_up(essential)
    or not optional.any(row => row.paid > 0 or row.turns.any(turns => turns > 0))
}

// Whether no uncovered essential need would fit even if every optional need were dropped.
pub spec fn covers_essentials_that_fit_spec(essential: [Coverage], family: Household) -> Bool {
  not any_would_fit_spec(essential, essential, family, true)
}

pub fn covers_essentials_that_fit(essential: [Coverage], family: Household) -> Bool {
  claim result == covers_essentials_that_fit_spec(essential, family)

  not any_would_fit(essential, essential, family, may_spend: true)
}

// Whether no uncovered optional need would fit in what the plan leaves and doesn't hold back.
pub spec fn covers_optionals_that_fit_spec(rows: [Coverage], family: Household) -> Bool {
  cut = min(family.essential.size, rows.size)
  has_given_up_spec(rows[..cut])
    or not any_would_fit_spec(rows[cut..], rows, family, not is_short_of_money_spec(rows[..cut]))
}

pub fn covers_optionals_that_fit(rows: [Coverage], family: Household) -> Bool {
  require rows.size >= family.essential.size
  claim result == covers_optionals_that_fit_spec(rows, family)

  essential = rows[..family.essential.size]
  optional = rows[family.essential.size..]
  has_given_up(essential)
    or not any_would_fit(optional, rows, family, may_spend: not is_short_of_money(essential))
}

// Whether, unless money is held, no sibling has an occasion that the parent's unspent money could
// hire for less than that sibling's time is worth.
pub spec fn hires_cheap_help_spec(rows: [Coverage], family: Household) -> Bool {
  unspent = family.parent.money.units - rows.sum(row => row.cents_billed())
  is_short_of_money_spec(rows[..min(family.essential.size, rows.size)])
    or every row in rows { not could_hire_for_less_spec(row, max(unspent, 0), family) }
}

pub fn hires_cheap_help(rows: [Coverage], family: Household) -> Bool {
  require rows.size >= family.essential.size
  claim result == hires_cheap_help_spec(rows, family)

  if is_short_of_money(rows[..family.essential.size]) { return true }
  unspent = max((family.parent.money - total_cost(rows)).units, 0)
  not rows.any(row => could_hire_for_less(row, unspent, family))
}

// Whether these cents could hire out one of the row's turns for less than its time is worth.
spec fn could_hire_for_less_spec(row: Coverage, cents: Int, family: Household) -> Bool {
  price = price_in_cents(row.need) else return false
  price <= cents and any at in 0..min(row.turns.size, family.siblings.size) {
    row.turns[at] > 0
      and price * 100 < hundredths_for(family.siblings[at], row.need) * family.hour_value.units
  }
}

fn could_hire_for_less(row: Coverage, cents: Int, family: Household) -> Bool {
  claim result == could_hire_for_less_spec(row, cents, family)

  price = row.need.price() else return false
  if price.units > cents { return false }
  for at, sibling in family.siblings {
    if row.turns[at] == 0 { continue }
    hours = row.need.hours_for(sibling) else panic("a turn only goes to someone who can do it")
    if price.units * 100 < hours.units * family.hour_value.units { return true }
  }

  false
}

// Whether any of the `wanted` rows has an uncovered occasion that fits in what `rows` leave.
spec fn any_would_fit_spec(
  wanted: [Coverage],
  rows: [Coverage],
  family: Household,
  may_spend: Bool,
) -> Bool {
  any row in wanted {
    row.uncovered > 0 and would_fit(row.need, rows, family, may_spend)
  }
}

fn any_would_fit(wanted: [Coverage], rows: [Coverage], family: Household, may_spend: Bool) -> Bool {
  claim result == any_would_fit_spec(wanted, rows, family, may_spend)

  money: Money = if may_spend { family.funds() - total_cost(rows) } else { 0 }
  taken = List.filled_by(family.siblings.size, at => total_hours(rows, family.siblings[at], at))
  for done, row in wanted {
    invariant every earlier in wanted[..done] {
      earlier.uncovered == 0 or not would_fit(earlier.need, rows, family, may_spend)
    }

    if row.uncovered == 0 { continue }
    if row.need.price() is some(price) and price <= money { return true }
    for at, sibling in family.siblings {
      invariant every i in 0..at { not has_time(row.need, rows, family.siblings[i], i) }

      if row.need.hours_for(sibling) is some(hours) and taken[at] + hours <= sibling.hours {
        return true
      }
    }
  }

  false
}

// Whether one more occasion of a need could be done or paid for, with these rows left as they are.
// This and `has_time` are parts of `any_would_fit_spec`, and have no twins of their own.
spec fn would_fit(need: Need, rows: [Coverage], family: Household, may_spend: Bool) -> Bool {
  offered = family.parent.money.units + family.siblings.sum(sibling => sibling.money.units)
  cents = if may_spend { offered - rows.sum(row => row.cents_billed()) } else { 0 }
  if price_in_cents(need) is some(price) and price <= cents { return true }

  any at in 0..family.siblings.size { has_time(need, rows, family.siblings[at], at) }
}

spec fn has_time(need: Need, rows: [Coverage], sibling: Sibling, at: Int) -> Bool {
  taken = rows.sum(row => row.hundredths_taken(sibling, at))
  is_able(sibling, need) and taken + hundredths_for(sibling, need) <= sibling.hours.units
}

// Whether an essential need that has a price is uncovered.
spec fn is_short_of_money_spec(essential: [Coverage]) -> Bool {
  any row in essential { row.uncovered > 0 and price_in_cents(row.need) is not none }
}

fn is_short_of_money(essential: [Coverage]) -> Bool {
  claim result == is_short_of_money_spec(essential)

  essential.any(row => row.uncovered > 0 and row.need.price() is not none)
}

// Whether the search gave up on an essential need.
spec fn has_given_up_spec(essential: [Coverage]) -> Bool {
  any row in essential { row.reason == :search_limit }
}

fn has_given_up(essential: [Coverage]) -> Bool {
  claim result == has_given_up_spec(essential)

  essential.any(row => row.reason == :search_limit)
}
