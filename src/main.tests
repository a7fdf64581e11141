// These tests run the real main on a simulated machine.
import server/scenarios { CommandResult, run_command }
import ./household { Amount }
import ./samples { march_household, march_record, three_siblings, visits }

const february: [u8] = embed "../examples/february.json"
const february_plan: [u8] = embed "../examples/february.txt"

fn with_tool(scene: fn()) {
  scenarios.run(main, autostart: false, files: [("in", february.utf8_lossy())], scene)
}

// Runs the example with one piece of its text replaced.
fn run_with(before: Str, after: Str) -> CommandResult {
  run_command("-", input: february.utf8_lossy().replace(before, after))
}

fn refusal(message: Str) -> CommandResult {
  CommandResult { exit_code: 2, stderr: "parent-care: {message}\n" }
}

test "the example's plan is printed" with scenarios {
  with_tool(() => {
    expect run_command("in") == CommandResult { stdout: february_plan.utf8_lossy() }
    expect run_command("--effort 3 in") == run_command("in")
  })
}

test "an uncovered essential need is listed, and the exit code is 1" with scenarios {
  with_tool(() => {
    poor = run_with("1400", "0")
    expect poor.exit_code == 1
    expect poor.stdout.ends_with("""
      Uncovered needs
        Medicine    ESSENTIAL  212.40    not enough money
        Cable TV    optional   79.99     held back for an essential need
        Lift chair  optional   1,500.00  held back for an essential need

      Money offered and not spent: 200.00

      """)

    expect run_with(`"times": 8`, `"times": 60`).stdout
      .contains("Bathing       ESSENTIAL  10 of 60, 450.00 to hire  not enough hours or money\n")
    expect run_with(`"times": 2`, `"times": 20`).stdout
      .contains("8 of 20   nobody who can do it has the hours\n")
  })
}

test "a task that no sibling may do is hired as far as the money goes" with scenarios {
  input = """
    \{"month": "2027-03", "hour_value": 20, "parent": \{"name": "Mom", "money": 0},
     "siblings": [\{"name": "Ann", "money": 50, "hours": 10},
                  \{"name": "Ben", "money": 50, "hours": 10}],
     "essential": [
       \{"type": "task", "name": "Bath", "hours": 1, "times": 3, "hire_price": 40, "only": []}]}
    """

  with_tool(() => {
    ran = run_command("-", input: input)
    expect ran.exit_code == 1 and ran.stdout.count("  40.00 of 50.00  0 of 10  ") == 2
    expect ran.stdout.contains("  Bath   hired x2, charged to Mom  80.00\n")
    expect ran.stdout.ends_with("""
      Settling payments
        Ann pays Mom  40.00
        Ben pays Mom  40.00

      Uncovered needs
        Bath  ESSENTIAL  1 of 3, 40.00 to hire  not enough hours or money

      Money offered and not spent: 20.00

      """)
  })
}

test "an empty month has a plan" with scenarios {
  input = """
    \{"month": "2027-02", "hour_value": 0, "parent": \{"name": "Dad", "money": 0},
     "siblings": [\{"name": "Ann", "money": 0, "hours": 0}], "essential": []}
    """

  with_tool(() => {
    ran = run_command("-", input: input)
    expect ran.exit_code == 0 and ran.stdout.count("\n  none\n") == 3
    expect ran.stdout.contains("  Ann  0.00 of 0.00  0 of 0         0.00    0.00     -\n")
  })
}

test "a name can't send control characters to the terminal" with scenarios {
  with_tool(() => {
    ran = run_with(each("Mom", "Ann", "Rent", "Lift"), `X\u001b[2J\n`)
    expect ran.exit_code == 0 and not ran.stdout.has(0x1b)
    expect ran.stdout.lines().size == february_plan.utf8_lossy().lines().size
  })
}

test "a name in a refusal can't send control characters either" with scenarios {
  with_tool(() => {
    ran = run_with(`"paid_by": "Ann"`, `"paid_by": "X\u001b[2J\n"`)
    expect ran.exit_code == 2 and not ran.stderr.has(0x1b) and ran.stderr.lines().size == 1
  })
}

test "bad input is refused with the reason" with scenarios {
  with_tool(() => {
    expect run_command("x") == refusal(`"x": no such file or folder`)
    expect run_command("-", input: "") == refusal("must be JSON, but is empty")
    expect run_with("212.40", "-2") == refusal(`"essential[1].amount": must be 0 to 1000000000`)
    expect run_with(`"paid_by": "Ann"`, `"paid_by": "Bo"`)
      == refusal("Medicine is paid by Bo, who isn't the parent or a sibling")
    expect run_with(`"Cara"`, `"ANN"`) == refusal("two people are named ANN")
    expect run_with(`["Ann"]`, `["Mom"]`)
      == refusal("Bathing is limited to Mom, who isn't a sibling")
    expect run_with(`"hours": 30`, `"hours": 30, "carried": -1200`)
      == refusal("the siblings' carried amounts add up to -1,200.00, not zero")
    expect run_command("--effort 0 in").exit_code == 2
  })
}

test "damaged input is planned or refused, and never panics" (position: u16, byte: u8) {
  var input = copy february
  input[Int(position) % input.size] = byte
  family = household.read(input) catch _ { return }
  made = plan.make(family) catch _ { return }
  expect report.text(family, made).starts_with("Care plan for ")
}

// Drawn amounts would hardly ever add up to zero, so each is paired with its opposite.
fn with_carry_balanced(take family: household.Household) -> household.Household {
  for at in 0..family.siblings.size by 2 {
    if at + 1 < family.siblings.size {
      family.siblings[at + 1].carried = -family.siblings[at].carried
    } else {
      family.siblings[at].carried = 0
    }
  }

  family
}

test "any household with sound names is planned" (drawn: household.Household, effort: u16) {
  family = with_carry_balanced(drawn)
  made = plan.make(family, effort) catch _ { return }
  expect report.text(family, made).starts_with("Care plan for ")
}

const march_statement: [u8] = embed "../examples/march.txt"

// Closes the example's month, with these amounts carried in.
fn close_with(actual: [u8], ann: Str = "0", ben: Str = "0") -> CommandResult {
  family =
    march_household.utf8_lossy().replace(`"carried": 200`, `"carried": ` + ann).replace("-200", ben)
  scenarios.write_file("march", family)
  scenarios.write_file("record", actual)
  run_command("march --close record")
}

fn rent_only(amount: Str) -> Text {
  `{"month": "2027-03", "paid": [{"need": "Rent", "by": "Mom", "amount": ` + amount + "}]}"
}

test "the example's statement is printed, and either file can come from standard input"
    with scenarios {
  with_tool(() => {
    printed = CommandResult { stdout: march_statement.utf8_lossy() }
    expect close_with(march_record, "200", "-200") == printed
    expect run_command("--close record -", input: march_household) == printed
    expect run_command("--close - march", input: march_record) == printed
    expect run_command("--close - -")
      == refusal("the household and the record can't both be read from standard input (see --help)")
  })
}

test "with repay in the example's record, Ben repays Ann" with scenarios {
  (above, _) = march_statement.utf8_lossy().cut_text("Carried to next month\n")
  ending =
    "Repayments\n  Ben repays Ann  50.00\n\nCarried to next month\n  Ann   30.00\n  Ben  -30.00\n"
  with_tool(() => {
    expect close_with(march_record.replace(`"month"`, `"repay": 50, "month"`), "200", "-200")
      == CommandResult { stdout: above + ending }
  })
}

test "only the last --close counts" with scenarios {
  with_tool(() => {
    scenarios.write_file("empty", `{"month": "2027-03"}`)
    scenarios.write_file("record", march_record)
    expect run_command("- --close empty --close record", input: march_household)
      == CommandResult { stdout: march_statement.utf8_lossy() }
  })
}

test "a statement has no Carried column unless something was carried in" with scenarios {
  with_tool(() => {
    expect close_with(march_record).stdout.contains("""
        Who                Cash    Hours  Time credit  Burden  Load
        Mom    500.00 of 500.00
        Ann    120.00 of 200.00  6 of 20       120.00  240.00   40%
        Ben  480.00 of 1,000.00  0 of 10         0.00  480.00   40%

      """)

    ran = close_with(march_record.replace(`"times": 3`, `"times": 3, "hours": 24`))
    expect ran.stdout.contains("  Ann      0.00 of 200.00  24 of 20       480.00  480.00   80%\n")
    expect ran.stdout.contains("  Ben  600.00 of 1,000.00   0 of 10         0.00  600.00   50%\n")
    expect ran.stdout.ends_with("\nCarried to next month\n  Ann   120.00\n  Ben  -120.00\n")
  })
}

test "an essential need that isn't recorded is listed, and the exit code is 1" with scenarios {
  with_tool(() => {
    ran = close_with(rent_only("900"))
    expect ran.exit_code == 1
    expect ran.stdout.contains("""
      Uncovered needs
        Pills     ESSENTIAL  100.00                  not recorded
        Shopping  ESSENTIAL  4 of 4, 240.00 to hire  not recorded
        Cable     optional   50.00                   not recorded

      """)

    expect close_with(march_record.replace(`"times": 3`, `"times": 2`)).exit_code == 1
  })
}

test "a statement shows each payer, and money that bought no occasion" with scenarios {
  actual = """
    \{"month": "2027-03", "paid": [\{"need": "Rent", "by": "Ben", "amount": 1000},
      \{"need": "Shopping", "by": "Ann", "amount": 15, "times": 0},
      \{"need": "Rent", "by": "Mom", "amount": 20}, \{"need": "Rent", "by": "Ben", "amount": 0.01}]}
    """

  with_tool(() => {
    expect close_with(actual).stdout.contains("""
      Covered needs
        Rent      Ben paid 1,000.01, Mom paid 20.00, listed at 900.00  1,020.01
        Shopping  Ann paid 15.00                                          15.00
        Total                                                          1,035.01

      """)
  })
}

test "a bad record is refused with what to correct" with scenarios {
  with_tool(() => {
    expect close_with(march_record.replace(`"times": 3`, `"times": 4`))
      == refusal("Shopping is done or hired 5 times, but the household lists 4")
    expect close_with(march_record.replace("2027-03", "2027-04"))
      == refusal("the record is for 2027-04, but the household is for 2027-03")
    expect close_with(march_record, "50", "-49.99")
      == refusal("the siblings' carried amounts add up to 0.01, not zero")
    expect close_with(rent_only("1700.01"))
      == refusal("what was paid is 0.01 more than the whole family offered")
    expect close_with(
      march_record.replace(`"times": 3}`, `"hours": 743}, {"need": "Shopping", "by": "Ann"}`)
    ) == refusal("Ann has 745.00 hours recorded, but the most is 744")
    expect close_with(rent_only("-1"))
      == refusal(`the record: "paid[0].amount": must be 0 to 1000000000`)
    expect close_with(rent_only(`1, "tip": 2`))
      == refusal(`the record: "paid[0].tip": line 1: the name at column 74 isn't allowed here`)
    expect close_with("") == refusal("the record: must be JSON, but is empty")
    expect run_command("march --close x") == refusal(`"x": no such file or folder`)
  })
}

test "a name can't send control characters through a statement or its refusal" with scenarios {
  with_tool(() => {
    name = each("Mom", "Ann", "Rent", "paid")
    scenarios.write_file("record", march_record.replace(name, `X\u001b[2J\n`))
    ran = run_command("--close record -", input: march_household.replace(name, `X\u001b[2J\n`))
    expect ran.exit_code == if name == "paid" { 2 } else { 0 }
    expect not (ran.stdout + ran.stderr).has(0x1b)

    refused = run_command("--close record -", input: march_household)
    expect refused.exit_code == 2
      and not refused.stderr.has(0x1b)
      and refused.stderr.lines().size == 1
  })
}

test "a damaged record is closed or refused, and never panics" (position: u16, byte: u8) {
  var input = copy march_record
  input[Int(position) % input.size] = byte
  family = household.read(march_household)
  actual = record.read(input) catch _ { return }
  closed = statement.close(family, actual) catch _ { return }
  expect report.statement_text(family, closed).starts_with("Closing statement for ")
}

// Closes the three siblings' month. `repay` is as the record spells it, and none leaves it out.
fn close_repaying(
  repay: Str?,
  parent_money: Amount = 1000,
  renamed: (Str, Str) = ("Cy", "Cy"),
) -> CommandResult {
  field = if repay is some(amount) { `,"repay":` + amount } else { "" }
  actual = json.encode(visits(18, limit: 0)).replace(`,"repay":0.00`, field)
  family = json.encode(three_siblings(parent_money))
  (before, after) = renamed
  scenarios.write_file("record", actual.replace(before, after))
  run_command("- --close record", input: family.replace(before, after))
}

test "repayments are printed just before what's carried, and the rest stays as it was"
    with scenarios {
  with_tool(() => {
    unpaid = close_repaying(none)
    (above, carried) = unpaid.stdout.cut_text("Carried to next month\n")
    expect unpaid.exit_code == 0 and carried == "  Ann   160.00\n  Ben    40.00\n  Cy   -200.00\n"
    expect above.contains("Settling payments\n  none\n") and not above.contains("Repayments")
    expect close_repaying("0") == unpaid

    ending = """
      Repayments
        Cy repays Ann  160.00
        Cy repays Ben   40.00

      Carried to next month
        Ann  0.00
        Ben  0.00
        Cy   0.00

      """

    expect close_repaying("1000") == CommandResult { stdout: above + ending }
  })
}

test "a repayment isn't counted as money spent" with scenarios {
  with_tool(() => {
    unspent = "Money offered and not spent: 1,140.00\n\n"
    expect close_repaying(none, parent_money: 840).stdout
      .contains(unspent + "Carried to next month\n")
    expect close_repaying("1000", parent_money: 840).stdout
      .contains(unspent + "Repayments\n  Cy repays Ann  140.00\n  Cy repays Ben   20.00\n\n")
  })
}

test "there's no section for repayments if nothing is repaid" with scenarios {
  with_tool(() => {
    ran = close_repaying("1000", parent_money: 300)
    expect ran == close_repaying(none, parent_money: 300) and not ran.stdout.contains("Repayments")
    expect ran.stdout.ends_with("Carried to next month\n  Ann  0.00\n  Ben  0.00\n  Cy   0.00\n")
  })
}

test "a repay that isn't an amount is refused by name" with scenarios {
  with_tool(() => {
    expect close_repaying(each("-1", "1000000000.01"))
      == refusal(`the record: "repay": must be 0 to 1000000000`)
    expect close_repaying("0.001")
      == refusal(`the record: "repay": must have at most 2 digits after the point`)
    expect close_repaying("1000000000") == close_repaying("1000")
  })
}

test "a name can't send control characters through a repayment" with scenarios {
  with_tool(() => {
    ran = close_repaying("5", renamed: (each("Ann", "Cy"), `X\u001b[2J\n`))
    expect ran.exit_code == 0 and not ran.stdout.has(0x1b)
    expect ran.stdout.lines().size == close_repaying("5").stdout.lines().size
  })
}

// Mom offers 1,000.00, and Ann and Ben each offer 500.00 and 40 hours. Each argument is JSON.
fn month_with(essential: Str, optional: Str = "") -> Text {
  """
    \{"month": "2027-03", "hour_value": 20, "parent": \{"name": "Mom", "money": 1000},
     "siblings": [\{"name": "Ann", "money": 500, "hours": 40},
                  \{"name": "Ben", "money": 500, "hours": 40}],
     "essential": [{essential}], "optional": [{optional}]}
    """
}

// The record has these fields after its month.
fn close_month(family: Str, fields: Str) -> CommandResult {
  scenarios.write_file("record", `{"month": "2027-03", ` + fields + "}")
  run_command("- --close record", input: family)
}

fn close_one_need(need: Str, fields: Str) -> CommandResult { close_month(month_with(need), fields) }

const rent = `{"type": "bill", "name": "Rent", "amount": 900}`
const doctor = `{"type": "task", "name": "Doctor", "hours": 2, "times": 1, "hire_price": 60}`

test "one visit can't earn both time and cash" with scenarios {
  hired_too = """
    "paid": [\{"need": "Doctor", "by": "Mom", "amount": 60}],
    "done": [\{"need": "Doctor", "by": "Ann", "times": 0, "hours": 30}], "repay": 1000
    """

  paid_too = """
    "done": [\{"need": "Doctor", "by": "Ann"}],
    "paid": [\{"need": "Doctor", "by": "Ann", "amount": 60, "times": 0}]
    """

  with_tool(() => {
    expect close_one_need(doctor, each(hired_too, paid_too)) == refusal(
      "Doctor has both hours and money, so it needs an occasion that was done and another that was hired"
    )
  })
}

test "two people can share the price or the hours of a visit, and another can be hired"
    with scenarios {
  with_tool(() => {
    price_split = close_one_need(doctor, """
      "paid": [\{"need": "Doctor", "by": "Ann", "amount": 30},
               \{"need": "Doctor", "by": "Ben", "amount": 30, "times": 0}]
      """)

    expect price_split.exit_code == 0
    expect price_split.stdout.contains("\n  Mom pays Ann  30.00\n  Mom pays Ben  30.00\n\n")

    both_went = close_one_need(doctor, """
      "done": [\{"need": "Doctor", "by": "Ann"},
               \{"need": "Doctor", "by": "Ben", "times": 0, "hours": 2}]
      """)

    expect both_went.exit_code == 0 and both_went.stdout.count("  2 of 40        40.00  ") == 2

    one_each = close_one_need(doctor.replace(`"times": 1`, `"times": 2`), """
      "done": [\{"need": "Doctor", "by": "Ann"}],
      "paid": [\{"need": "Doctor", "by": "Mom", "amount": 60}]
      """)

    expect one_each.exit_code == 0 and one_each.stdout.ends_with("  Ann   20.00\n  Ben  -20.00\n")
  })
}

// Closes a month whose one need is Rent. Each entry is who paid, and how much.
fn close_rent(listed: Str, entries: [(Str, Str)]) -> CommandResult {
  paid = entries.map(
    ((payer, amount)) => "\{\"need\": \"Rent\", \"by\": \"{payer}\", \"amount\": {amount}}"
  )
  close_one_need(
    `{"type": "bill", "name": "Rent", "amount": ` + listed + "}",
    `"paid": [` + paid.join(", ") + "]",
  )
}

test "a bill that's paid 0.00 is uncovered, unless it's listed at 0" with scenarios {
  with_tool(() => {
    unpaid = close_rent("900", [])
    expect unpaid.exit_code == 1
    expect unpaid.stdout.contains("Uncovered needs\n  Rent  ESSENTIAL  900.00  not recorded\n")
    expect close_rent("900", [("Mom", "0")]) == unpaid
    expect close_rent("900", [("Mom", "0"), ("Mom", "0")]) == unpaid

    free = close_rent("0", [("Mom", "0")])
    expect free.exit_code == 0 and free.stdout.contains("  Rent   Mom paid 0.00  0.00\n")
    expect close_rent("0", []).exit_code == 1
  })
}

test "a bill that's paid at another amount is covered, and says what's listed" with scenarios {
  with_tool(() => {
    part = close_rent("900", [("Mom", "450")])
    expect part.stdout.contains("  Rent   Mom paid 450.00, listed at 900.00  450.00\n")

    twice = close_rent("900", [("Mom", "900"), ("Mom", "900")])
    expect twice.stdout.contains("  Rent   Mom paid 1,800.00, listed at 900.00  1,800.00\n")
    expect twice.stdout.contains("  Ann pays Mom  400.00\n  Ben pays Mom  400.00\n")

    exact = close_rent("900", [("Mom", "500"), ("Ann", "400")])
    expect exact.stdout.contains("  Rent   Mom paid 500.00, Ann paid 400.00  900.00\n")
    expect [part.exit_code, twice.exit_code, exact.exit_code] == [0, 0, 0]
  })
}

test "a payment of 0.00 is only shown for a bill that's covered" with scenarios {
  family = month_with(
    rent + `, {"type": "bill", "name": "Water", "amount": 0}`,
    optional: `{"type": "bill", "name": "Cable", "amount": 50}`,
  )

  with_tool(() => {
    ran = close_month(family, """
      "paid": [
        \{"need": "Rent", "by": "Mom", "amount": 900}, \{"need": "Rent", "by": "Ann", "amount": 0},
        \{"need": "Water", "by": "Ben", "amount": 12.50},
        \{"need": "Cable", "by": "Ben", "amount": 0}]
      """)

    expect ran.exit_code == 0
    expect ran.stdout.contains("""
      Covered needs
        Rent   Mom paid 900.00, Ann paid 0.00  900.00
        Water  Ben paid 12.50, listed at 0.00   12.50
        Total                                  912.50

      """)

    expect ran.stdout.contains("Settling payments\n  Mom pays Ben  12.50\n\n")
    expect ran.stdout.contains("Uncovered needs\n  Cable  optional  50.00  not recorded\n\n")
  })
}

test "help that was hired for 0.00 covers its occasions" with scenarios {
  ride = `{"type": "task", "name": "Ride", "hours": 1, "times": 3, "hire_price": 20}`
  with_tool(() => {
    ran = close_one_need(ride, `"paid": [{"need": "Ride", "by": "Mom", "amount": 0, "times": 2}]`)
    expect ran.exit_code == 1 and ran.stdout.contains("  Ride   hired x2, Mom paid 0.00  0.00\n")
    expect ran.stdout.contains("  Ride  ESSENTIAL  1 of 3, 20.00 to hire  not recorded\n")
  })
}

test "hours for no occasion earn credit, and cover nothing" with scenarios {
  with_tool(() => {
    ran = close_one_need(
      doctor,
      `"done": [{"need": "Doctor", "by": "Ben", "times": 0, "hours": 2}]`,
    )
    expect ran.exit_code == 1 and ran.stdout.contains("Covered needs\n  none\n")
    expect ran.stdout.contains("  Doctor  ESSENTIAL  1 of 1, 60.00 to hire  not recorded\n")
    expect ran.stdout.contains("  Ben    0.00 of 500.00  2 of 40        40.00   40.00    3%\n")
    expect ran.stdout.ends_with("Carried to next month\n  Ann  -20.00\n  Ben   20.00\n")
  })
}

test "if no sibling offers anything, hours earn credit but aren't carried or repaid"
    with scenarios {
  family = month_with(`{"type": "task", "name": "Visits", "hours": 1, "times": 30}`)
    .replace(`"Ann", "money": 500, "hours": 40`, `"Ann", "money": 0, "hours": 0, "carried": 50`)
    .replace(`"Ben", "money": 500, "hours": 40`, `"Ben", "money": 0, "hours": 0, "carried": -50`)

  with_tool(() => {
    ran = close_month(family, """
      "done": [\{"need": "Visits", "by": "Ann", "times": 18},
               \{"need": "Visits", "by": "Ben", "times": 12}], "repay": 100
      """)

    expect ran.exit_code == 0 and not ran.stdout.contains("Repayments")
    expect ran.stdout.contains(
      "  Ann      0.00 of 0.00  18 of 0       360.00  360.00    50.00     -\n"
    )
    expect ran.stdout.contains(
      "  Ben      0.00 of 0.00  12 of 0       240.00  240.00   -50.00     -\n"
    )
    expect ran.stdout.ends_with("Carried to next month\n  Ann   50.00\n  Ben  -50.00\n")
  })
}

test "a record is refused for its entries first, then its occasions, its hours and its spending"
    with scenarios {
  (who, times, hours, message) = each(
    ("Bo", 2, 744, "done[0] is by Bo, who isn't a sibling"),
    ("Ben", 2, 744, "Doctor is done or hired 2 times, but the household lists 1"),
    ("Ben", 1, 744, "Ben has 745.00 hours recorded, but the most is 744"),
    ("Ben", 1, 2, "what was paid is 3,000.00 more than the whole family offered"),
  )

  fields = """
    "paid": [\{"need": "Rent", "by": "Mom", "amount": 5000}],
    "done": [\{"need": "Doctor", "by": "{who}", "times": {times}, "hours": {hours}},
             \{"need": "Doctor", "by": "Ben", "times": 0, "hours": 1}]
    """

  with_tool(() => {
    expect close_month(month_with("{doctor}, {rent}"), fields) == refusal(message)
  })
}
