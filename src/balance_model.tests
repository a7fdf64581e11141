// A slow model of how well a plan's needs could be arranged. It tries every arrangement, and calls
// none of the search or the rules for hiring.
import ./cover_model { Left, after_one, all_offered }
import ./household { Household, Hours, Money, Need, Sibling }
import ./plan { Plan }
import ./readings { all_given }
import ./rota { Given }
import ./strain

// Whether the plan's needs can be covered with just what it has the family give, and with no less.
pub fn has_nothing_to_save(made: Plan, home: Household) -> Bool {
  given = all_given(made)
  var states = Set.of([Left { hours: given.hours, money: given.money }])
  for row in made.coverage {
    for _ in 0..row.need.times() - row.uncovered {
      states = after_one(row.need, home, states, true)
    }
  }

  states.keys() == [Left { hours: home.siblings.map(_ => Hours.units(0)), money: 0 }]
}

// What an arrangement leaves, and the price of all the cheap help that it passes over.
data Arranged { left: Left, passed_over: Money = 0 }

// The least strain of any way to cover every need, by trying them all. One that leaves the parent
// money only counts if it passes over no more cheap help than the plan does. Nor does one count if
// it leaves a saving unmade, since a plan has to make that even if it then has to hire cheap help.
pub fn least_strain(made: Plan, home: Household) -> F64 {
  var states = Set.of([Arranged { left: all_offered(home) }]), allowed: Money = 0
  for row in made.coverage {
    for at, person in home.siblings {
      allowed += cheap_price(row.need, person, home) * row.turns[at]
    }

    for _ in 0..row.need.times() {
      states = Set.of(states.keys().flat_map(state => arranged_with(row.need, home, state)))
    }
  }

  var least = F64.infinity()
  for state in states {
    has_parent_money = home.funds() - state.left.money < home.parent.money
    if has_parent_money and state.passed_over > allowed { continue }

    measured = strain.of(given_leaving(state.left, home), home)
    if measured < least and not states.any(other => leaves_more(other.left, state.left)) {
      least = measured
    }
  }

  least
}

fn given_leaving(left: Left, home: Household) -> Given {
  Given {
    hours: List.filled_by(left.hours.size, at => home.siblings[at].hours - left.hours[at]),
    money: home.funds() - left.money,
  }
}

fn leaves_more(one: Left, other: Left) -> Bool {
  one != other
    and one.money >= other.money
    and every at in 0..one.hours.size { one.hours[at] >= other.hours[at] }
}

fn arranged_with(need: Need, home: Household, state: Arranged) -> List<Arranged> {
  after_one(need, home, Set.of([state.left]), true).map(left => {
    var passed_over = state.passed_over
    for at, person in home.siblings {
      if left.hours[at] < state.left.hours[at] { passed_over += cheap_price(need, person, home) }
    }

    Arranged { left, passed_over }
  })
}

// The price of one occasion if the help is cheap beside this sibling's time, or else 0.
fn cheap_price(need: Need, person: Sibling, home: Household) -> Money {
  if need.price() is some(price) and is_cheap(need, person, home) { price } else { 0 }
}

pub fn is_cheap(need: Need, person: Sibling, home: Household) -> Bool {
  price = need.price() else return false
  hours = need.hours_for(person) else return false
  price.units * 100 < hours.units * home.hour_value.units
}
