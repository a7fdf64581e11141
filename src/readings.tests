// Short ways to read a plan in a test.
import ./coverage { total_cost }
import ./household { Household, Hours, Money }
import ./plan { Plan, make }
import ./rota { Given }
import ./shares

pub fn turns_of(home: Household) -> List<List<Int>> {
  make(home).coverage.map(row => row.turns.map(times => Int(times)))
}

pub fn burdens_of(made: Plan) -> List<Money> { made.shares.map(share => share.burden()) }

pub fn all_given(made: Plan) -> Given {
  Given { hours: made.shares.map(share => Hours(share.hours)), money: total_cost(made.coverage) }
}

// Each sibling's burden and then the parent's cash, for these hours and this spending.
pub fn burdens_for(given: Given, home: Household) -> List<Money> {
  divided = shares.divide(home, given.money, given.hours)
  divided.siblings.map(share => share.burden()) + [divided.parent]
}

// Whether some burden is lower in `one`, and none is higher. hiring.stet has its own, which the
// tests mustn't use to judge it.
pub fn is_lighter(one: [Money], other: [Money]) -> Bool {
  one != other and every at in 0..one.size { one[at] <= other[at] }
}
