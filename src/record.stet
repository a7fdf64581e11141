// What really happened in a month, as the family records it.
part refusals

import json { Json }
import time
import ./coverage { hundredths_for, occasions }
import ./household {
  Amount, Hours, Household, Money, MonthHours, Name, Need, Sibling, Task, Times, money, month_hours,
}

// Money that someone in the family paid for a bill, or for hired help.
pub data Paid {
  need: Name,
  by: Name,
  amount: Amount,        // The total, however many occasions it's for.
  times: Times? = none,  // The occasions that were hired, if not 1. A bill has none.
}

// Occasions of a task that a sibling did.
pub data Done {
  need: Name,
  by: Name,
  times: Times = 1,
  hours: MonthHours? = none,  // The total, with travel, if it isn't what a plan would count.
}

pub fn Done.has_hours(self) -> Bool {
  if @hours is some(hours) { hours > 0 } else { @times > 0 }
}

// Money that has already passed between two people in the family.
pub data Sent { from: Name, to: Name, amount: Amount }

pub data Record {
  month: time.YearMonth,
  paid: List<Paid> = [],
  done: List<Done> = [],
  sent: List<Sent> = [],
  repay: Amount = 0,  // The most that each sibling who is behind repays in cash.
}

pub Record is Json

// Reads a record from JSON, and refuses an unknown field.
pub fn read(source: [u8]) -> Record { json.decode_strict<Record>(source) }

// A record, with its entries grouped by the name of their need.
internal type Ledger {
  internal readonly actual: read Record,
  paid: Map<Text, List<Paid>>,
  done: Map<Text, List<Done>>,
}
  claim every name: Text {
    (@paid.get(name) else []) == @actual.paid.filter(entry => entry.need == name)
      and (@done.get(name) else []) == @actual.done.filter(entry => entry.need == name)
  }

// A record's entries for one need.
internal data Tally { need: read Need, paid: [Paid], done: [Done] }

fn Ledger.new(actual: Record) -> Ledger {
  Ledger {
    actual,
    paid: actual.paid.group_by(entry => entry.need),
    done: actual.done.group_by(entry => entry.need),
  }
}

internal fn Ledger.tally(self, need: Need) -> Tally {
  claim result.need == need
  claim result.paid == @actual.paid.filter(entry => entry.need == need.name())
  claim result.done == @actual.done.filter(entry => entry.need == need.name())

  name = need.name()
  Tally { need, paid: @paid.get(name) else [], done: @done.get(name) else [] }
}

internal fn Tally.cost(self) -> Money { @paid.sum(entry => entry.amount) }

// A bill counts once if anything was paid for it. One that's listed at 0 needs only an entry.
internal fn Tally.times_paid(self) -> Int {
  match @need {
    :bill(bill) => if @cost() > 0 or (bill.amount == 0 and not @paid.is_empty()) { 1 } else { 0 }
    :task(_) => @paid.sum(entry => entry.times else 1)
  }
}

internal fn Tally.times_done(self) -> Int { @done.sum(entry => entry.times) }

// This sibling's hours in the entries for one task.
fn hours_in(entries: [Done], task: Task, sibling: Sibling) -> Hours {
  claim 0 <= result.units == entries.sum(entry => entry.hundredths_of(sibling, :task(task)))

  var total: Hours = 0
  for entry in entries {
    if entry.by != sibling.name { continue }
    total += entry.hours else (task.hours_with_travel(sibling) * entry.times)
  }

  total
}

// What this person has paid and sent so far, less what they were sent.
pub fn Record.advanced_by(self, name: Text) -> Money {
  claim result.units == @cents_advanced(name)

  var total: Money = 0
  for entry in @paid {
    if entry.by == name { total += entry.amount }
  }

  for entry in @sent {
    if entry.from == name { total += entry.amount }
    if entry.to == name { total -= entry.amount }
  }

  total
}

pub spec fn Record.times_paid(self, need: Need) -> Int {
  entries = @paid.filter(entry => entry.need == need.name())
  :bill(bill) = need else return entries.sum(entry => entry.times else 1)
  if @cents_on(need) > 0 or (bill.amount == 0 and entries.size > 0) { 1 } else { 0 }
}

pub spec fn Record.cents_on(self, need: Need) -> Int {
  @paid.filter(entry => entry.need == need.name()).sum(entry => entry.amount.units)
}

pub spec fn Record.times_done(self, need: Need) -> Int {
  @done.filter(entry => entry.need == need.name()).sum(entry => entry.times)
}

pub spec fn Record.hundredths_given(self, sibling: Sibling, family: Household) -> Int {
  (family.essential + family.optional).sum(need => @hundredths_on(need, sibling))
}

pub spec fn Record.hundredths_on(self, need: Need, sibling: Sibling) -> Int {
  :task(task) = need else return 0
  @done.filter(entry => entry.need == task.name).sum(entry => entry.hundredths_of(sibling, need))
}

spec fn Done.hundredths_of(self, sibling: Sibling, need: Need) -> Int {
  if @by != sibling.name { return 0 }
  if @hours is some(hours) { hours.units } else { @times * hundredths_for(sibling, need) }
}

pub spec fn Record.cents_advanced(self, name: Text) -> Int {
  @paid.sum(entry => if entry.by == name { entry.amount.units } else { 0 })
    + @sent.sum(entry => if entry.from == name { entry.amount.units } else { 0 })
    - @sent.sum(entry => if entry.to == name { entry.amount.units } else { 0 })
}
