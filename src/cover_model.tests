// A slow model of which needs are covered. It keeps every state that the needs so far could leave,
// and calls none of the planner.
import ./household { Household, Hours, Money, Need, Task }

// The hours that each sibling has left, and the money that's left.
pub data Left { hours: List<Hours>, money: Money }

pub fn all_offered(home: Household) -> Left {
  var money: Money = home.parent.money
  for person in home.siblings { money += person.money }
  Left { hours: home.siblings.map(person => Hours(person.hours)), money }
}

// Every state that covering one more occasion of a need could leave.
pub fn after_one(need: Need, home: Household, states: Set<Left>, may_spend: Bool) -> Set<Left> {
  price = match need {
    :bill(owed) => some(owed.amount)
    :task(chore) => chore.hire_price
  }

  var next = Set<Left>()
  for left in states {
    if price is some(amount) and amount <= left.money and (may_spend or amount == 0) {
      _ = next.add(Left { ..left, money: left.money - amount })
    }

    :task(chore) = need else continue
    for at, person in home.siblings {
      if chore.only is some(names) and not names.has(person.name) { continue }
      var after = left
      after.hours[at] -= chore.hours
      if not chore.remote { after.hours[at] -= person.travel_hours }
      if after.hours[at] >= 0 { _ = next.add(after) }
    }
  }

  next
}

// `held` is the money that's kept for an uncovered essential need, if one has a price.
pub data Expected { uncovered: List<Int>, held: Money? }

pub fn model(home: Household) -> Expected {
  var states = Set.of([all_offered(home)])
  var uncovered = List<Int>(), may_spend = true
  for need in home.essential {
    short = model_cover(need, home, edit states, true)
    uncovered.push(short)
    if short > 0 and (need is :bill(_) or need is :task(Task { hire_price: some(_), .. })) {
      may_spend = false
    }
  }

  // Money that's held is the most that could be left over, and none of it can be touched.
  var held: Money? = none
  if not may_spend {
    most = states.map(left => left.money).max() else panic("there's always a state")
    states.retain(left => left.money == most)
    held = most
  }

  for need in home.optional {
    uncovered.push(model_cover(need, home, edit states, may_spend))
  }

  Expected { uncovered, held }
}

// Covers what it can of a need, and returns how many occasions are left uncovered.
fn model_cover(need: Need, home: Household, edit states: Set<Left>, may_spend: Bool) -> Int {
  var uncovered = if need is :task(chore) { Int(chore.times) } else { 1 }
  while uncovered > 0 {
    next = after_one(need, home, states, may_spend)
    if next.is_empty() { break }
    states = next
    uncovered -= 1
  }

  uncovered
}
