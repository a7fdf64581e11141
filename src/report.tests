import ./plan
import ./samples { bill, family, sibling, task }

test "a bill or a task that the search gave up on isn't said to be short of money or hours" {
  // The pills could be paid for if each sibling took one trip to the doctor and two to the shop.
  home = family(
    [sibling("Ann", 60, 7), sibling("Ben", 0, 7)],
    [task("Doctor", 3, 2), task("Shop", 2, 4, hire: 50), bill("Pills", 30), task("Call", 0.5, 6)],
    [bill("Cable", 10)],
  )

  expect text(home, plan.make(home, effort: 0)).ends_with("""
    Uncovered needs
      Pills  ESSENTIAL  30.00   no way was found, but a higher --effort might find one
      Call   ESSENTIAL  2 of 6  no way was found, but a higher --effort might find one
      Cable  optional   10.00   held back for an essential need

    Money offered and not spent: 10.00

    """)
}
