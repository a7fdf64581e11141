// What really happened in a month, as the family records it.
import json { Json }
import time
import ./household { Amount, Hours, Household, Money, MonthHours, Name, Need, Sibling, Times }
import ./household { money }

// Money that someone in the family paid for a bill, or for hired help.
pub data Paid {
  need: Name,
  by: Name,
  amount: Amount,        // The total, however many occasions it's for.
  times: Times? = none,  // The occasions that were hired, if not 1. A bill has none.
}

// Occasions of a task that a sibling did.
pub data Done {
  need: Name,
  by: Name,
  times: Times = 1,
  hours: MonthHours? = none,  // The total, with travel, if it isn't what a plan would count.
}

// Money that has already passed between two people in the family.
pub data Sent { from: Name, to: Name, amount: Amount }

pub data Record {
  month: time.YearMonth,
  paid: List<Paid> = [],
  done: List<Done> = [],
  sent: List<Sent> = [],
}

pub Record is Json

// `entry` is the place in the record, such as "paid[0]".
pub type Mistake =
  | wrong_month(recorded: time.YearMonth, wanted: time.YearMonth)
  | unknown_need(entry: Text, need: Text)
  | shared_name(entry: Text, need: Text)
  | unknown_person(entry: Text, name: Text)
  | not_a_sibling(entry: Text, name: Text)
  | bill_with_times(entry: Text, need: Text)
  | bill_done(entry: Text, need: Text)
  | sent_to_self(entry: Text, name: Text)

pub Mistake is Shown {
  fn text(self) -> Text {
    match self {
      :wrong_month(recorded, wanted) =>
        "the record is for {recorded}, but the household is for {wanted}"
      :unknown_need(entry, need) => "{entry} is for {need}, which isn't a need in the household"
      :shared_name(entry, need) =>
        "{entry} is for {need}, but more than one need has that name, so rename one"
      :unknown_person(entry, name) => "{entry} names {name}, who isn't the parent or a sibling"
      :not_a_sibling(entry, name) => "{entry} is by {name}, who isn't a sibling"
      :bill_with_times(entry, need) => "{entry} can't have times, since {need} is a bill"
      :bill_done(entry, need) => "{entry} is for {need}, which is a bill, so list it under paid"
      :sent_to_self(entry, name) => "{entry} is both from and to {name}"
    }
  }
}

// Reads a record from JSON, and refuses an unknown field.
pub fn read(source: [u8]) -> Record { json.decode_strict<Record>(source) }

// Fails unless the record is for this month, and each entry names what its form asks for.
pub fn Record.check_entries(self, family: Household) fails Mistake {
  if @month != family.month { fail Mistake.wrong_month(@month, family.month) }

  needs = family.needs().group_by(need => need.name())
  for at, paid in @paid {
    entry = "paid[{at}]"
    need = need_named(paid.need, needs, entry)
    if need is :bill(_) and paid.times is not none {
      fail Mistake.bill_with_times(entry, paid.need)
    }

    if not family.has_person(paid.by) { fail Mistake.unknown_person(entry, paid.by) }
  }

  for at, done in @done {
    entry = "done[{at}]"
    if need_named(done.need, needs, entry) is :bill(_) { fail Mistake.bill_done(entry, done.need) }
    if not family.has_sibling(done.by) { fail Mistake.not_a_sibling(entry, done.by) }
  }

  for at, sent in @sent {
    entry = "sent[{at}]"
    if not family.has_person(sent.from) { fail Mistake.unknown_person(entry, sent.from) }
    if not family.has_person(sent.to) { fail Mistake.unknown_person(entry, sent.to) }
    if sent.from == sent.to { fail Mistake.sent_to_self(entry, sent.from) }
  }
}

fn need_named(name: Text, needs: Map<Text, List<Need>>, entry: Text) -> Need {
  named = needs.get(name) else fail Mistake.unknown_need(entry, name)
  if named.size > 1 { fail Mistake.shared_name(entry, name) }
  named[0]
}
