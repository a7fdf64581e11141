// Short ways to write a household in a test, and the months that several tests share.
import time
import ./household { Amount, Bill, Household, MonthHours, Name, Need, Parent, Sibling, Task }
import ./household { Carried, TaskHours, Times }
import ./record { Done, Paid, Record }

pub fn sibling(name: Name, money: Amount, hours: MonthHours, travel: MonthHours = 0) -> Sibling {
  Sibling { name, money, hours, travel_hours: travel }
}

pub fn bill(name: Name, amount: Amount, paid_by: Name? = none) -> Need {
  :bill(Bill { name, amount, paid_by })
}

pub fn task(
  name: Name,
  hours: TaskHours,
  times: Times = 1,
  hire: Amount? = none,
  only: List<Name>? = none,
  remote: Bool = false,
  paid_by: Name? = none,
) -> Need {
  :task(Task { name, hours, times, remote, only, hire_price: hire, paid_by })
}

// Gives each sibling, in order, one of these amounts to carry in.
pub fn carrying(take home: Household, amounts: [Carried]) -> Household {
  for at, amount in amounts { home.siblings[at].carried = amount }
  home
}

// An hour is worth 20.00, and the parent is named Mom.
pub fn family(
  siblings: List<Sibling>,
  essential: List<Need>,
  optional: List<Need> = [],
  parent_money: Amount = 0,
) -> Household {
  Household {
    month: time.YearMonth { year: 2027, month: 2 },
    hour_value: 20,
    parent: Parent { name: "Mom", money: parent_money },
    siblings,
    essential,
    optional,
  }
}

pub fn at_25_an_hour(siblings: List<Sibling>, needs: List<Need>, carried: [Carried]) -> Household {
  carrying(Household { ..family(siblings, needs), hour_value: 25 }, carried)
}

pub const march_household: [u8] = embed "../examples/march.json"
pub const march_record: [u8] = embed "../examples/march-record.json"

// The example that most tests of closing a month use, with nothing carried in.
pub fn march() -> Household {
  home = household.read(march_household) catch e { panic("the example can't be read: {e}") }
  carrying(home, [0, 0])
}

// Ann, Ben and Cy each offer 400.00 and 30 hours.
pub fn three_siblings(parent_money: Amount = 1000) -> Household {
  people = [sibling("Ann", 400, 30), sibling("Ben", 400, 30), sibling("Cy", 400, 30)]
  needs = [bill("Rent", 900), task("Visits", 1, 30)]
  Household { ..family(people, needs, parent_money: parent_money), month: march().month }
}

// A record of the three siblings' month. Mom paid the rent, and Ben made the visits that Ann
// didn't.
pub fn visits(by_ann: Times, limit: Amount) -> Record {
  Record {
    month: march().month,
    paid: [Paid { need: "Rent", by: "Mom", amount: 900 }],
    done: [
      Done { need: "Visits", by: "Ann", times: by_ann },
      Done { need: "Visits", by: "Ben", times: 30 - by_ann },
    ],
    repay: limit,
  }
}
