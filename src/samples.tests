// Short ways to write a household in a test.
import time
import ./household { Amount, Bill, Household, MonthHours, Name, Need, Parent, Sibling, Task }
import ./household { Carried, TaskHours, Times }

pub fn sibling(name: Name, money: Amount, hours: MonthHours, travel: MonthHours = 0) -> Sibling {
  Sibling { name, money, hours, travel_hours: travel }
}

pub fn bill(name: Name, amount: Amount, paid_by: Name? = none) -> Need {
  :bill(Bill { name, amount, paid_by })
}

pub fn task(
  name: Name,
  hours: TaskHours,
  times: Times = 1,
  hire: Amount? = none,
  only: List<Name>? = none,
  remote: Bool = false,
  paid_by: Name? = none,
) -> Need {
  :task(Task { name, hours, times, remote, only, hire_price: hire, paid_by })
}

// Gives each sibling, in order, one of these amounts to carry in.
pub fn carrying(take home: Household, amounts: [Carried]) -> Household {
  for at, amount in amounts { home.siblings[at].carried = amount }
  home
}

// An hour is worth 20.00, and the parent is named Mom.
pub fn family(
  siblings: List<Sibling>,
  essential: List<Need>,
  optional: List<Need> = [],
  parent_money: Amount = 0,
) -> Household {
  Household {
    month: time.YearMonth { year: 2027, month: 2 },
    hour_value: 20,
    parent: Parent { name: "Mom", money: parent_money },
    siblings,
    essential,
    optional,
  }
}

// The household that most tests of closing a month use.
pub fn march() -> Household {
  Household {
    ..family(
      [sibling("Ann", 200, 20, travel: 0.5), sibling("Ben", 1000, 10, travel: 2)],
      [bill("Rent", 900), bill("Pills", 100), task("Shopping", 1.5, 4, hire: 60)],
      [bill("Cable", 50)],
      parent_money: 500,
    ),
    month: time.YearMonth { year: 2027, month: 3 },
  }
}

pub const march_record = """
  \{"month": "2027-03",
   "paid": [\{"need": "Rent", "by": "Mom", "amount": 900},
            \{"need": "Pills", "by": "Ann", "amount": 70},
            \{"need": "Pills", "by": "Ann", "amount": 60},
            \{"need": "Shopping", "by": "Ben", "amount": 70}],
   "done": [\{"need": "Shopping", "by": "Ann", "times": 3}],
   "sent": [\{"from": "Ben", "to": "Mom", "amount": 300}]}
  """
