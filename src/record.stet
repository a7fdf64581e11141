// What really happened in a month, as the family records it.
import json { Json }
import time
import ./household { Amount, Hours, Household, Money, MonthHours, Name, Need, Times, money }

// Money that someone in the family paid for a bill, or for hired help.
pub data Paid {
  need: Name,
  by: Name,
  amount: Amount,        // The total, however many occasions it's for.
  times: Times? = none,  // The occasions that were hired, if not 1. A bill has none.
}

// Occasions of a task that a sibling did.
pub data Done {
  need: Name,
  by: Name,
  times: Times = 1,
  hours: MonthHours? = none,  // The total, with travel, if it isn't what a plan would count.
}

// Money that has already passed between two people in the family.
pub data Sent { from: Name, to: Name, amount: Amount }

pub data Record {
  month: time.YearMonth,
  paid: List<Paid> = [],
  done: List<Done> = [],
  sent: List<Sent> = [],
}

pub Record is Json

// `entry` is the place in the record, such as "paid[0]".
pub type Mistake =
  | wrong_month(recorded: time.YearMonth, wanted: time.YearMonth)
  | unknown_need(entry: Text, need: Text)
  | shared_name(entry: Text, need: Text)
  | unknown_person(entry: Text, name: Text)
  | not_a_sibling(entry: Text, name: Text)
  | bill_with_times(entry: Text, need: Text)
  | bill_done(entry: Text, need: Text)
  | sent_to_self(entry: Text, name: Text)
  | too_many_times(need: Text, recorded: Int, times: Int)
  | too_many_hours(name: Text, hours: Hours)
  | overspent(excess: Money)

pub Mistake is Shown {
  fn text(self) -> Text {
    match self {
      :wrong_month(recorded, wanted) =>
        "the record is for {recorded}, but the household is for {wanted}"
      :unknown_need(entry, need) => "{entry} is for {need}, which isn't a need in the household"
      :shared_name(entry, need) =>
        "{entry} is for {need}, but more than one need has that name, so rename one"
      :unknown_person(entry, name) => "{entry} names {name}, who isn't the parent or a sibling"
      :not_a_sibling(entry, name) => "{entry} is by {name}, who isn't a sibling"
      :bill_with_times(entry, need) => "{entry} can't have times, since {need} is a bill"
      :bill_done(entry, need) => "{entry} is for {need}, which is a bill, so list it under paid"
      :sent_to_self(entry, name) => "{entry} is both from and to {name}"
      :too_many_times(need, recorded, times) => "{need} is done or hired {recorded.with_noun("time", "times")}, but the household lists {times}"
      :too_many_hours(name, hours) => "{name} has {hours} hours recorded, but the most is 744"
      :overspent(excess) => "what was paid is {money(excess)} more than the whole family offered"
    }
  }
}

// Reads a record from JSON, and refuses an unknown field.
pub fn read(source: [u8]) -> Record { json.decode_strict<Record>(source) }

// Fails unless the record is for this month, and each entry names what its form asks for.
pub fn Record.check_entries(self, family: Household) fails Mistake {
  if @month != family.month { fail Mistake.wrong_month(@month, family.month) }

  needs = family.needs().group_by(need => need.name())
  for at, paid in @paid {
    entry = "paid[{at}]"
    need = need_named(paid.need, needs, entry)
    if need is :bill(_) and paid.times is not none {
      fail Mistake.bill_with_times(entry, paid.need)
    }

    if not family.has_person(paid.by) { fail Mistake.unknown_person(entry, paid.by) }
  }

  for at, done in @done {
    entry = "done[{at}]"
    if need_named(done.need, needs, entry) is :bill(_) { fail Mistake.bill_done(entry, done.need) }
    if not family.has_sibling(done.by) { fail Mistake.not_a_sibling(entry, done.by) }
  }

  for at, sent in @sent {
    entry = "sent[{at}]"
    if not family.has_person(sent.from) { fail Mistake.unknown_person(entry, sent.from) }
    if not family.has_person(sent.to) { fail Mistake.unknown_person(entry, sent.to) }
    if sent.from == sent.to { fail Mistake.sent_to_self(entry, sent.from) }
  }
}

fn need_named(name: Text, needs: Map<Text, List<Need>>, entry: Text) -> Need {
  named = needs.get(name) else fail Mistake.unknown_need(entry, name)
  if named.size > 1 { fail Mistake.shared_name(entry, name) }
  named[0]
}

// Each sibling's hours, in the household's order. The entries have to have passed their check.
pub fn Record.hours_given(self, family: Household) -> List<Hours> fails Mistake {
  done = @done.group_by(entry => entry.need)
  var totals = List<Hours>()
  for sibling in family.siblings {
    var total: Hours = 0
    for need in family.needs() {
      :task(task) = need else continue
      for entry in done.get(task.name) else [] {
        if entry.by != sibling.name { continue }
        total += entry.hours else (task.hours_with_travel(sibling) * entry.times)
      }
    }

    if MonthHours.of(total) is none { fail Mistake.too_many_hours(sibling.name, total) }
    totals.push(total)
  }

  totals
}

// What this person has paid and sent so far, less what they were sent.
pub fn Record.advanced_by(self, name: Text) -> Money {
  var total: Money = 0
  for entry in @paid {
    if entry.by == name { total += entry.amount }
  }

  for entry in @sent {
    if entry.from == name { total += entry.amount }
    if entry.to == name { total -= entry.amount }
  }

  total
}
