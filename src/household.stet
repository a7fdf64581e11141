// What a family tells the planner about one month.
import json { Json }
import time
import unicode

pub type Money = Decimal(2)
pub type Hours = Decimal(2)

// The limit keeps a month of valued time, and its sums, well inside 64 bits.
pub type Amount = Money where 0 <= it <= 1_000_000_000

// How far ahead a sibling is from earlier months, or behind if it's negative.
pub type Carried = Money where -1_000_000_000 <= it <= 1_000_000_000

// The hours in the longest month. Nothing can take more, or come up more often.
pub const month_hours = 744

pub type MonthHours = Hours where 0 <= it <= month_hours
pub type TaskHours = Hours where 0 < it <= month_hours
pub type Times = Int where 0 <= it <= month_hours

pub type Name = Text where not it.is_blank(), "can't be blank"

pub data Parent {
  name: Name,
  money: Amount,  // The most that the parent puts in. It's spent before any sibling's.
}

pub data Sibling {
  name: Name,
  money: Amount,
  hours: MonthHours,
  travel_hours: MonthHours = 0,  // There and back, for each visit.
  carried: Carried = 0,          // From last month's statement. It counts toward their load.
}

pub data Bill {
  name: Name,
  amount: Amount,
  paid_by: Name? = none,  // Whose account it's charged to, if not the parent's.
}

// A visit or an errand, which takes `hours` on each of `times` occasions.
pub data Task {
  name: Name,
  hours: TaskHours,
  times: Times = 1,
  remote: Bool = false,        // It needs no travel, as with a phone call.
  only: List<Name>? = none,    // The siblings who are able to do it, if not all of them.
  hire_price: Amount? = none,  // For one occasion. Without a price, it can't be hired out.
  paid_by: Name? = none,       // Whose account the help is charged to, if not the parent's.
}

pub type Need = bill(Bill) | task(Task)

// Each list of needs has the most important first.
pub data Household {
  month: time.YearMonth,
  hour_value: Amount,
  parent: Parent,
  siblings: List<Sibling>,
  essential: List<Need>,
  optional: List<Need> = [],
}

pub Need is Json { tag = :member("type") }
pub Household is Json

pub type Mistake =
  | repeated_name(Text)
  | unknown_payer(need: Text, name: Text)
  | unknown_sibling(need: Text, name: Text)
  | unbalanced_carry(total: Money)

pub Mistake is Shown {
  fn text(self) -> Text {
    match self {
      :repeated_name(name) => "two people are named {name}"
      :unknown_payer(need, name) => "{need} is paid by {name}, who isn't the parent or a sibling"
      :unknown_sibling(need, name) => "{need} is limited to {name}, who isn't a sibling"
      :unbalanced_carry(total) => "the siblings' carried amounts add up to {money(total)}, not zero"
    }
  }
}

// Reads a household from JSON. An unknown field is refused, since a misspelled `travel_hours` would
// otherwise put someone over their hours.
pub fn read(source: [u8]) -> Household { json.decode_strict<Household>(source) }

// Fails unless each name stands for exactly one person, and what's carried adds up to zero.
pub fn Household.check(self) fails Mistake {
  claim succeeds == @is_sound()

  @check_names()
  carried: Money = @siblings.sum(sibling => sibling.carried)
  if carried != 0 { fail Mistake.unbalanced_carry(carried) }
}

fn Household.check_names(self) fails Mistake {
  claim succeeds == @has_sound_names()

  @check_people()
  for need in @needs() { @check_names_in(need) }
}

fn Household.check_people(self) {
  claim succeeds == @has_distinct_names(@siblings.size)

  var seen = Set.of([unicode.name_key(@parent.name)])
  for at, sibling in @siblings {
    invariant @has_distinct_names(at)
    invariant every key: Text {
      seen.has(key)
        == (key == unicode.name_key(@parent.name)
          or any i in 0..at { key == unicode.name_key(@siblings[i].name) })
    }

    if not seen.add(unicode.name_key(sibling.name)) { fail Mistake.repeated_name(sibling.name) }
  }
}

fn Household.check_names_in(self, need: Need) {
  claim succeeds == @knows_names_in(need)

  if need.paid_by() is some(name) and not @has_person(name) {
    fail Mistake.unknown_payer(need.name(), name)
  }

  if need is :task(task) and task.only is some(names) {
    for name in names {
      if not @has_sibling(name) { fail Mistake.unknown_sibling(task.name, name) }
    }
  }
}

pub fn Household.has_person(self, name: Str) -> Bool { name == @parent.name or @has_sibling(name) }

pub fn Household.has_sibling(self, name: Str) -> Bool {
  @siblings.any(sibling => sibling.name == name)
}

pub spec fn Household.is_sound(self) -> Bool {
  @has_sound_names() and @siblings.sum(sibling => sibling.carried.units) == 0
}

spec fn Household.has_sound_names(self) -> Bool {
  @has_distinct_names(@siblings.size)
    and every need in @essential + @optional { @knows_names_in(need) }
}

// Whether the parent and the first `count` siblings all have different names, in any case.
spec fn Household.has_distinct_names(self, count: Int) -> Bool {
  every i in 0..min(count, @siblings.size) {
    key = unicode.name_key(@siblings[i].name)
    key != unicode.name_key(@parent.name)
      and every j in 0..i { key != unicode.name_key(@siblings[j].name) }
  }
}

spec fn Household.knows_names_in(self, need: Need) -> Bool {
  match need {
    :bill(bill) => @may_pay(bill.paid_by)
    :task(task) => @may_pay(task.paid_by)
      and (task.only is not some(names) or every name in names { @lists(name) })
  }
}

spec fn Household.may_pay(self, payer: Name?) -> Bool {
  name = payer else return true
  name == @parent.name or @lists(name)
}

pub spec fn Household.lists(self, name: Text) -> Bool {
  any sibling in @siblings { sibling.name == name }
}

// Every need, from the most important to the least.
pub fn Household.needs(self) -> List<Need> { @essential + @optional }

pub fn Household.without_optional(self) -> Household { Household { ..self, optional: [] } }

pub fn Household.without_carried(self) -> Household {
  Household { ..self, siblings: @siblings.map(sibling => Sibling { ..sibling, carried: 0 }) }
}

pub fn Need.name(self) -> Text {
  match self {
    :bill(bill) => bill.name
    :task(task) => task.name
  }
}

// A bill comes up once in the month.
pub fn Need.times(self) -> Times {
  match self {
    :bill(_) => 1
    :task(task) => task.times
  }
}

// The money that covers one occasion, or none if money can't.
pub fn Need.price(self) -> Amount? {
  match self {
    :bill(bill) => bill.amount
    :task(task) => task.hire_price
  }
}

pub fn Need.paid_by(self) -> Name? {
  match self {
    :bill(bill) => bill.paid_by
    :task(task) => task.paid_by
  }
}

// The time that one occasion takes this sibling, with travel, or none if they can't do it.
pub fn Need.hours_for(self, sibling: Sibling) -> Hours? {
  :task(task) = self else return none
  if task.only is some(names) and not names.has(sibling.name) { return none }
  task.hours_with_travel(sibling)
}

pub fn Task.hours_with_travel(self, sibling: Sibling) -> Hours {
  if @remote { @hours } else { @hours + sibling.travel_hours }
}

// An amount as the family reads it.
pub fn money(amount: Money) -> Text { amount.text().with_commas() }

// What these hours are worth, to the nearest cent.
pub fn value_of(hours: MonthHours, hour_value: Amount) -> Money {
  claim -50 < result.units * 100 - hours.units * hour_value.units <= 50

  Money.units((hours.units * hour_value.units + 50) / 100)
}

// The worth of all that a sibling can spare, in money and time.
pub fn Sibling.capacity(self, hour_value: Amount) -> Money { @money + value_of(@hours, hour_value) }

// All of the money that was offered.
pub fn Household.funds(self) -> Money { @parent.money + @siblings.sum(sibling => sibling.money) }
