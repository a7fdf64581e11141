// Checks that the essential needs came first. It reads only the finished rows, and shares no code
// with the search, which isn't proved.
import ./coverage { Coverage, price_in_cents }

// Whether the optional needs get no money while an essential need with a price is uncovered.
pub spec fn holds_money(essential: [Coverage], optional: [Coverage]) -> Bool {
  not is_short_of_money(essential) or every row in optional { row.cents_billed() == 0 }
}

// Whether the optional needs get nothing at all once the search has given up on an essential one.
pub spec fn holds_all(essential: [Coverage], optional: [Coverage]) -> Bool {
  not has_given_up(essential) or every row in optional {
    row.paid == 0 and every turns in row.turns { turns == 0 }
  }
}

spec fn is_short_of_money(essential: [Coverage]) -> Bool {
  any row in essential { row.uncovered > 0 and price_in_cents(row.need) is not none }
}

spec fn has_given_up(essential: [Coverage]) -> Bool {
  any row in essential { row.reason == :search_limit }
}

pub fn is_held_back(essential: [Coverage], optional: [Coverage]) -> Bool {
  claim result == (holds_money(essential, optional) and holds_all(essential, optional))

  is_short = essential.any(row => row.uncovered > 0 and row.need.price() is not none)
  is_unsure = essential.any(row => row.reason == :search_limit)
  for row in optional {
    if is_short and row.cost() != 0 { return false }
    if is_unsure and (row.paid > 0 or row.turns.any(turns => turns > 0)) { return false }
  }

  true
}
