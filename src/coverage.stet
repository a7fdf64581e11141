// How each need is covered, and the check that the search's answer has to pass.
import ./cover { Cover, Reason }
import ./household { Hours, Money, Need, Sibling, Times }

// Each of a need's occasions is done by a sibling, paid for, or uncovered.
pub data Coverage {
  need: Need,
  turns: List<Times>,  // How many each sibling does, in the household's order.
  paid: Times,         // How many are hired out. For a bill that's paid, it's 1.
  uncovered: Times,
  reason: Reason?,  // Why some are uncovered.
}

// Nothing is paid for a need that has no price.
pub fn Coverage.cost(self) -> Money {
  claim result.units == @cents_billed()

  if @need.price() is some(price) { price * @paid } else { 0 }
}

// The hours that this takes the sibling who is at this place in the household.
pub fn Coverage.hours_of(self, sibling: Sibling, at: Size) -> Hours {
  require at < @turns.size
  claim result.units == @hundredths_taken(sibling, at)

  if @turns[at] == 0 { return 0 }
  hours = @need.hours_for(sibling) else panic("a turn only goes to someone who can do it")
  hours * @turns[at]
}

pub fn total_cost(rows: [Coverage]) -> Money {
  claim result.units == rows.sum(row => row.cents_billed())

  var total: Money = 0
  for row in rows { total += row.cost() }
  total
}

// What's charged to this person's account, before anyone settles up.
pub fn total_charged(rows: [Coverage], name: Text, parent: Text) -> Money {
  claim result.units == rows.sum(row => row.cents_charged(name, parent))

  var total: Money = 0
  for row in rows {
    if (row.need.paid_by() else parent) == name { total += row.cost() }
  }

  total
}

pub fn total_hours(rows: [Coverage], sibling: Sibling, at: Size) -> Hours {
  claim result.units == rows.sum(row => row.hundredths_taken(sibling, at))

  var total: Hours = 0
  for row in rows { total += row.hours_of(sibling, at) }
  total
}

// The claims read the household's own fields, so a slip in the code above or in Need's methods
// can't change what they mean.
pub spec fn Coverage.cents_billed(self) -> Int {
  match @need {
    :bill(bill) => bill.amount.units * @paid
    :task(task) => if task.hire_price is some(price) { price.units * @paid } else { 0 }
  }
}

pub spec fn Coverage.cents_charged(self, name: Text, parent: Text) -> Int {
  paid_by = match @need {
    :bill(bill) => bill.paid_by
    :task(task) => task.paid_by
  }

  is_theirs = if paid_by is some(payer) { payer == name } else { name == parent }
  if is_theirs { @cents_billed() } else { 0 }
}

pub spec fn Coverage.hundredths_taken(self, sibling: Sibling, at: Int) -> Int {
  turns = @turns.get(at) else return 0
  hundredths_for(sibling, @need) * turns
}

// The time that one occasion takes a sibling.
pub spec fn hundredths_for(sibling: Sibling, need: Need) -> Int {
  :task(task) = need else return 0
  task.hours.units + if task.remote { 0 } else { sibling.travel_hours.units }
}

// Whether each occasion is counted exactly once, and is only covered in a way that's open to it.
pub spec fn Coverage.accounts_for(self, need: Need, siblings: [Sibling]) -> Bool {
  @need == need
    and @turns.size == siblings.size
    and @turns.sum() + @paid + @uncovered == occasions(need)
    and (@paid == 0 or price_in_cents(need) is not none)
    and (@reason is none) == (@uncovered == 0)
    and every at in 0..siblings.size { @turns[at] == 0 or is_able(siblings[at], need) }
}

pub spec fn occasions(need: Need) -> Int {
  if need is :task(task) { task.times } else { 1 }
}

pub spec fn price_in_cents(need: Need) -> Int? {
  match need {
    :bill(bill) => bill.amount.units
    :task(task) => task.hire_price?.units
  }
}

// Nobody can work off a bill, and a task with `only` is open to nobody else.
pub spec fn is_able(sibling: Sibling, need: Need) -> Bool {
  :task(task) = need else return false
  names = task.only else return true
  any name in names { name == sibling.name }
}

// Reads the rows off a cover of these needs. The search isn't proved, so this checks its answer.
pub fn rows_of(cover: Cover, needs: [Need], siblings: [Sibling]) -> List<Coverage> {
  claim result.size == needs.size
  claim every i in 0..needs.size { result[i].accounts_for(needs[i], siblings) }

  List.filled_by(
    needs.size,
    i => row_of(needs[i], cover.rota.counts[i], cover.reasons[i], siblings),
  )
}

fn row_of(need: Need, counts: [Size], reason: Reason?, siblings: [Sibling]) -> Coverage {
  claim result.accounts_for(need, siblings)

  turns = List.filled_by(siblings.size, at => Times(counts[at]))
  paid = Times(counts[siblings.size])
  if paid > 0 and need.price() is none { panic("{need.name()} can't be hired out") }
  for at, sibling in siblings {
    if turns[at] > 0 and need.hours_for(sibling) is none {
      panic("{sibling.name} can't do {need.name()}")
    }
  }

  uncovered = need.times() - paid - turns.sum()
  if (reason is none) != (uncovered == 0) { panic("{need.name()} has the wrong reason") }
  Coverage { need, turns, paid, uncovered, reason }
}
