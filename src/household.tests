import ./samples { bill, carrying, family, sibling, task }

const sample = """
  \{"month": "2027-02", "hour_value": 20, "parent": \{"name": "Mom", "money": 0},
   "siblings": [\{"name": "Ann", "money": 100.50, "hours": 8, "travel_hours": 0.25}],
   "essential": [\{"type": "bill", "name": "Rent", "amount": 90, "paid_by": "Ann"}],
   "optional": [\{"type": "task", "name": "Walk", "hours": 1.5, "times": 4, "hire_price": 30}]}
  """

test "a household is read from JSON" {
  expect read(sample) == family(
    [sibling("Ann", 100.50, 8, travel: 0.25)],
    [bill("Rent", 90, paid_by: "Ann")],
    [task("Walk", 1.5, 4, hire: 30)],
  )
}

test "a value that's out of range, or a misspelled field, is refused with its place" {
  (good, bad, path) = each(
    ("100.50", "-1", "siblings[0].money"),
    ("100.50", "100.505", "siblings[0].money"),
    ("100.50", "1000000000.01", "siblings[0].money"),
    (`"hours": 8`, `"hours": 745`, "siblings[0].hours"),
    ("1.5", "0", "optional[0].hours"),
    (`"times": 4`, `"times": -1`, "optional[0].times"),
    ("Rent", " ", "essential[0].name"),
    ("travel_hours", "travel", "siblings[0].travel"),
    ("0.25", `0.25, "carried": 1000000000.01`, "siblings[0].carried"),
    ("0.25", `0.25, "carried": -1000000000.01`, "siblings[0].carried"),
    ("0.25", `0.25, "carried": 0.001`, "siblings[0].carried"),
  )

  _ = read(sample.replace(good, bad)) catch e {
    expect e.path == path
    return
  }

  panic("{bad} was accepted")
}

test "each name has to stand for one person" {
  ann = sibling("Ann", 0, 0)
  family([ann], [bill("Rent", 1, paid_by: "Mom"), bill("Gas", 1, paid_by: "Ann")]).check_names()
  expect family([ann, sibling("ann", 0, 0)], []).check_names() fails Mistake.repeated_name("ann")
  expect family([sibling("Mom", 0, 0)], []).check_names() fails Mistake.repeated_name("Mom")
  expect family([ann], [], [bill("Gas", 1, paid_by: "Bo")])
    .check_names() fails Mistake.unknown_payer("Gas", "Bo")
  expect family([ann], [task("Taxes", 1, only: ["Mom"])])
    .check_names() fails Mistake.unknown_sibling("Taxes", "Mom")
}

test "what's carried has to add up to zero" {
  home = family([sibling("Ann", 0, 0), sibling("Ben", 0, 0), sibling("Cy", 0, 0)], [])
  carrying(home, [1_000_000_000, -0.01, -999_999_999.99]).check()
  expect carrying(home, [50, -49.99]).check() fails Mistake.unbalanced_carry(0.01)
  expect carrying(home, [0, 0, -3]).check() fails Mistake.unbalanced_carry(-3)
}

test "a task takes travel time unless it's remote, and a bill can't be worked off" {
  ben = sibling("Ben", 0, 10, travel: 3)
  expect task("Visit", 2).hours_for(ben) == 5
  expect task("Call", 2, remote: true).hours_for(ben) == 2
  expect task("Taxes", 2, only: ["Ann"]).hours_for(ben) is none
  expect bill("Rent", 1).hours_for(ben) is none
}
