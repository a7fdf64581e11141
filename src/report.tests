import ./household { Carried }
import ./plan
import ./samples { bill, carrying, family, sibling, task }

test "a bill or a task that the search gave up on isn't said to be short of money or hours" {
  // The pills could be paid for if each sibling took one trip to the doctor and two to the shop.
  home = family(
    [sibling("Ann", 60, 7), sibling("Ben", 0, 7)],
    [task("Doctor", 3, 2), task("Shop", 2, 4, hire: 50), bill("Pills", 30), task("Call", 0.5, 6)],
    [bill("Cable", 10)],
  )

  expect text(home, plan.make(home, effort: 0)).ends_with("""
    Uncovered needs
      Pills  ESSENTIAL  30.00   no way was found, but a higher --effort might find one
      Call   ESSENTIAL  2 of 6  no way was found, but a higher --effort might find one
      Cable  optional   10.00   held back for an essential need

    Money offered and not spent: 10.00

    """)
}

test "what's carried has a column, and counts in each load" {
  people = [sibling("Ann", 300, 0), sibling("Ben", 300, 0), sibling("Cy", 0, 0)]
  home = carrying(family(people, [bill("Rent", 400)]), [1500, -1500])
  expect text(home, plan.make(home)).contains("""
      Who              Cash   Hours  Time credit  Burden    Carried   Load
      Mom      0.00 of 0.00
      Ann  100.00 of 300.00  0 of 0         0.00  100.00   1,500.00   533%
      Ben  300.00 of 300.00  0 of 0         0.00  300.00  -1,500.00  -400%
      Cy       0.00 of 0.00  0 of 0         0.00    0.00       0.00      -

    """)
}

test "a load is rounded the same way on either side of zero" {
  loads: List<Money> = [-1.50, -1.49, -0.50, -0.49, 0, 0.49, 0.50, 1.49, 1.50]
  expect loads.map(part => percent(part, 100)).join(" ") == "-2% -1% -1% 0% 0% 0% 1% 1% 2%"
}

test "the tasks even out the loads, as far as they can" {
  people = [sibling("Ann", 0, 10), sibling("Ben", 0, 10)]
  (amount, loads) = each((Carried(25), "20% 20%"), (Carried(1000), "400% -360%"))
  home = carrying(Household { ..family(people, [task("Visit", 1, 4)]), hour_value: 25 }, [
    amount,
    -amount,
  ])
  expect text(home, plan.make(home)).words().filter(word => word.ends_with("%")).join(" ") == loads
}
