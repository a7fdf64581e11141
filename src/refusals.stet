// Every reason to refuse a record. `Record.check` gives their order.
part of record

// `entry` is the place in the record, such as "paid[0]".
pub type Mistake =
  | wrong_month(recorded: time.YearMonth, wanted: time.YearMonth)
  | unknown_need(entry: Text, need: Text)
  | shared_name(entry: Text, need: Text)
  | unknown_person(entry: Text, name: Text)
  | not_a_sibling(entry: Text, name: Text)
  | bill_with_times(entry: Text, need: Text)
  | bill_done(entry: Text, need: Text)
  | sent_to_self(entry: Text, name: Text)
  | too_many_times(need: Text, recorded: Int, times: Int)
  | time_and_cash(need: Text)
  | too_many_hours(name: Text, hours: Hours)
  | overspent(excess: Money)

pub Mistake is Shown {
  fn text(self) -> Text {
    match self {
      :wrong_month(recorded, wanted) =>
        "the record is for {recorded}, but the household is for {wanted}"
      :unknown_need(entry, need) => "{entry} is for {need}, which isn't a need in the household"
      :shared_name(entry, need) =>
        "{entry} is for {need}, but more than one need has that name, so rename one"
      :unknown_person(entry, name) => "{entry} names {name}, who isn't the parent or a sibling"
      :not_a_sibling(entry, name) => "{entry} is by {name}, who isn't a sibling"
      :bill_with_times(entry, need) => "{entry} can't have times, since {need} is a bill"
      :bill_done(entry, need) => "{entry} is for {need}, which is a bill, so list it under paid"
      :sent_to_self(entry, name) => "{entry} is both from and to {name}"
      :too_many_times(need, recorded, times) => "{need} is done or hired {recorded.with_noun("time", "times")}, but the household lists {times}"
      :time_and_cash(need) => "{need} has both hours and money, so it needs an occasion that was done and another that was hired"
      :too_many_hours(name, hours) =>
        "{name} has {hours} hours recorded, but the most is {month_hours}"
      :overspent(excess) => "what was paid is {money(excess)} more than the whole family offered"
    }
  }
}

// What a record that was accepted adds up to.
internal data Totals {
  ledger: Ledger,
  hours: List<Hours>,  // Each sibling's, in the household's order.
  spent: Money,
}

// A record with several mistakes is refused for the first that this finds. It looks at the month
// and each entry, then each task's occasions, then each sibling's hours, and last the spending.
internal fn Record.check(self, family: Household) -> Totals fails Mistake {
  claim succeeds == @fits(family)
  claim if succeeds {
    result.ledger.actual == self
      and result.spent.units == @paid.sum(entry => entry.amount.units)
      and result.hours.size == family.siblings.size
      and every at in 0..family.siblings.size {
        result.hours[at].units == @hundredths_given(family.siblings[at], family)
      }
  }

  // Nobody works off a bill, so only a payment can cover one.
  claim if succeeds {
    every need in family.essential + family.optional {
      if need is :bill(_) { @times_done(need) == 0 }
    }
  }

  @check_entries(family)
  ledger = Ledger.new(self)
  check_occasions(ledger, family.essential)
  check_occasions(ledger, family.optional)
  hours = @hours_from(ledger.done, family)
  spent: Money = @paid.sum(entry => entry.amount)
  if spent > family.funds() { fail Mistake.overspent(spent - family.funds()) }
  Totals { ledger, hours, spent }
}

// Fails unless the record is for this month, and each entry names what its form asks for.
pub fn Record.check_entries(self, family: Household) fails Mistake {
  claim succeeds == @has_sound_entries(family)

  if @month != family.month { fail Mistake.wrong_month(@month, family.month) }

  needs = family.needs().group_by(need => need.name())
  prove is_index(needs, family)
  for at, paid in @paid {
    invariant every earlier in @paid[..at] { earlier.is_sound(family) }

    entry = Place { list: "paid", at }
    need = need_named(paid.need, needs, entry)
    if need is :bill(_) and paid.times is not none {
      fail Mistake.bill_with_times(entry.text(), paid.need)
    }

    if not family.has_person(paid.by) { fail Mistake.unknown_person(entry.text(), paid.by) }
  }

  for at, done in @done {
    invariant every earlier in @done[..at] { earlier.is_sound(family) }

    entry = Place { list: "done", at }
    if need_named(done.need, needs, entry) is :bill(_) {
      fail Mistake.bill_done(entry.text(), done.need)
    }

    if not family.has_sibling(done.by) { fail Mistake.not_a_sibling(entry.text(), done.by) }
  }

  for at, sent in @sent {
    entry = Place { list: "sent", at }
    if not family.has_person(sent.from) { fail Mistake.unknown_person(entry.text(), sent.from) }
    if not family.has_person(sent.to) { fail Mistake.unknown_person(entry.text(), sent.to) }
    if sent.from == sent.to { fail Mistake.sent_to_self(entry.text(), sent.from) }
  }
}

// Where an entry is in the record.
data Place { list: Str, at: Size }

fn Place.text(self) -> Text { "{@list}[{@at}]" }

spec fn is_index(needs: Map<Text, List<Need>>, family: Household) -> Bool {
  every name: Text {
    if needs.get(name) is some(named) {
      named.size > 0 and named == needs_named(name, family)
    } else {
      needs_named(name, family).is_empty()
    }
  }
}

fn need_named(name: Text, needs: Map<Text, List<Need>>, entry: Place) -> read Need {
  named = needs.get(name) else fail Mistake.unknown_need(entry.text(), name)
  if named.size > 1 { fail Mistake.shared_name(entry.text(), name) }
  named[0]
}

// Fails if a task has more occasions recorded than it has, or one that earns both time and cash.
fn check_occasions(ledger: Ledger, needs: [Need]) fails Mistake {
  claim succeeds
    == every need in needs { need is :bill(_) or ledger.actual.has_sound_occasions(need) }

  for at, need in needs {
    invariant every earlier in needs[..at] {
      earlier is :bill(_) or ledger.actual.has_sound_occasions(earlier)
    }

    if need is :bill(_) { continue }  // It counts once at most, and nobody works one off.
    tally = ledger.tally(need)
    hired = tally.times_paid()
    made = tally.times_done()
    if hired + made > need.times() {
      fail Mistake.too_many_times(need.name(), hired + made, need.times())
    }

    // An entry with `times` of 0 adds hours or money to an occasion that another entry records.
    has_both = tally.done.any(entry => entry.has_hours()) and tally.cost() > 0
    if has_both and (hired == 0 or made == 0) { fail Mistake.time_and_cash(need.name()) }
  }
}

// Each sibling's hours, in the household's order. Fails if one has more than there are in a month.
// The entries have to have passed their check. Only the library's users call this.
pub fn Record.hours_given(self, family: Household) -> List<Hours> fails Mistake {
  claim succeeds == @is_within_hours(family)
  claim if succeeds {
    result.size == family.siblings.size and every at in 0..result.size {
      result[at].units == @hundredths_given(family.siblings[at], family)
    }
  }

  @hours_from(@done.group_by(entry => entry.need), family)
}

// `done` is the record's own list, grouped by need.
fn Record.hours_from(self, done: Map<Text, List<Done>>, family: Household) -> List<Hours>
    fails Mistake {
  proved require every name: Text {
    (done.get(name) else []) == @done.filter(entry => entry.need == name)
  }

  claim succeeds == @is_within_hours(family)
  claim if succeeds {
    result.size == family.siblings.size and every at in 0..result.size {
      result[at].units == @hundredths_given(family.siblings[at], family)
    }
  }

  needs = family.needs()
  var totals = List<Hours>()
  for at, sibling in family.siblings {
    invariant totals.size == at and every i in 0..at {
      totals[i].units == @hundredths_given(family.siblings[i], family) <= month_hours * 100
    }

    var total: Hours = 0
    for count, need in needs {
      invariant 0 <= total.units == needs[..count].sum(each => @hundredths_on(each, sibling))

      :task(task) = need else continue
      entries = done.get(task.name) else []
      total += hours_in(entries, task, sibling)
    }

    if MonthHours.of(total) is none { fail Mistake.too_many_hours(sibling.name, total) }
    totals.push(total)
  }

  totals
}

// Whether a month can be closed with this record.
pub spec fn Record.fits(self, family: Household) -> Bool {
  offered = family.parent.money.units + family.siblings.sum(sibling => sibling.money.units)
  @has_sound_entries(family)
    and @is_within_hours(family)
    and @paid.sum(entry => entry.amount.units) <= offered
    and every need in family.essential + family.optional { @has_sound_occasions(need) }
}

spec fn Record.has_sound_entries(self, family: Household) -> Bool {
  @month == family.month
    and (every entry in @paid { entry.is_sound(family) })
    and (every entry in @done { entry.is_sound(family) })
    and (every entry in @sent { entry.is_sound(family) })
}

spec fn Paid.is_sound(self, family: Household) -> Bool {
  named = needs_named(@need, family)
  named.size == 1 and (named[0] is :task(_) or @times is none) and is_in(family, @by)
}

spec fn Done.is_sound(self, family: Household) -> Bool {
  named = needs_named(@need, family)
  named.size == 1 and named[0] is :task(_) and family.lists(@by)
}

spec fn Sent.is_sound(self, family: Household) -> Bool {
  is_in(family, @from) and is_in(family, @to) and @from != @to
}

spec fn is_in(family: Household, name: Text) -> Bool {
  name == family.parent.name or family.lists(name)
}

spec fn needs_named(name: Text, family: Household) -> [Need] {
  (family.essential + family.optional).filter(need => need.name() == name)
}

spec fn Record.is_within_hours(self, family: Household) -> Bool {
  every sibling in family.siblings { @hundredths_given(sibling, family) <= month_hours * 100 }
}

// Whether no more are recorded than there are, and none stands for both hours and money.
pub spec fn Record.has_sound_occasions(self, need: Need) -> Bool {
  has_hours = @done.filter(entry => entry.need == need.name()).any(entry => entry.has_hours())
  @times_paid(need) + @times_done(need) <= occasions(need)
    and if has_hours and @cents_on(need) > 0 { @times_paid(need) > 0 and @times_done(need) > 0 }
}
