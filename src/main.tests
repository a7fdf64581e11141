// These tests run the real main on a simulated machine.
import server/scenarios { CommandResult, run_command }

const february: [u8] = embed "../examples/february.json"
const february_plan: [u8] = embed "../examples/february.txt"

fn with_tool(scene: fn()) {
  scenarios.run(main, autostart: false, files: [("in", february.utf8_lossy())], scene)
}

// Runs the example with one piece of its text replaced.
fn run_with(before: Str, after: Str) -> CommandResult {
  run_command("-", input: february.utf8_lossy().replace(before, after))
}

fn refusal(message: Str) -> CommandResult {
  CommandResult { exit_code: 2, stderr: "parent-care: {message}\n" }
}

test "the example's plan is printed" with scenarios {
  with_tool(() => {
    expect run_command("in") == CommandResult { stdout: february_plan.utf8_lossy() }
    expect run_command("--effort 3 in") == run_command("in")
  })
}

fn payments(source: [u8]) -> List<Text> {
  made = plan.make(household.read(source))
  made.payments.map(payment => "{payment.from} pays {payment.to} {payment.amount}")
}

test "the library gives the example's payments" {
  expect payments(february)
    == ["Ben pays Mom 554.99", "Ben pays Ann 106.22", "Cara pays Ann 106.18"]
}

test "an uncovered essential need is listed, and the exit code is 1" with scenarios {
  with_tool(() => {
    poor = run_with("1400", "0")
    expect poor.exit_code == 1
    expect poor.stdout.ends_with("""
      Uncovered needs
        Medicine    ESSENTIAL  212.40    not enough money
        Cable TV    optional   79.99     held back for an essential need
        Lift chair  optional   1,500.00  held back for an essential need

      Money offered and not spent: 200.00

      """)

    expect run_with(`"times": 8`, `"times": 60`).stdout
      .contains("Bathing       ESSENTIAL  10 of 60, 450.00 to hire  not enough hours or money\n")
    expect run_with(`"times": 2`, `"times": 20`).stdout
      .contains("8 of 20   nobody who can do it has the hours\n")
  })
}

test "an empty month has a plan" with scenarios {
  input = """
    \{"month": "2027-02", "hour_value": 0, "parent": \{"name": "Dad", "money": 0},
     "siblings": [\{"name": "Ann", "money": 0, "hours": 0}], "essential": []}
    """

  with_tool(() => {
    ran = run_command("-", input: input)
    expect ran.exit_code == 0 and ran.stdout.count("\n  none\n") == 3
    expect ran.stdout.contains("  Ann  0.00 of 0.00  0 of 0         0.00    0.00     -\n")
  })
}

test "a name can't send control characters to the terminal" with scenarios {
  with_tool(() => {
    ran = run_with(each("Mom", "Ann", "Rent", "Lift"), `X\u001b[2J\n`)
    expect ran.exit_code == 0 and not ran.stdout.has(0x1b)
    expect ran.stdout.lines().size == february_plan.utf8_lossy().lines().size
  })
}

test "a name in a refusal can't send control characters either" with scenarios {
  with_tool(() => {
    ran = run_with(`"paid_by": "Ann"`, `"paid_by": "X\u001b[2J\n"`)
    expect ran.exit_code == 2 and not ran.stderr.has(0x1b) and ran.stderr.lines().size == 1
  })
}

test "bad input is refused with the reason" with scenarios {
  with_tool(() => {
    expect run_command("x") == refusal(`"x": no such file or folder`)
    expect run_command("-", input: "") == refusal("must be JSON, but is empty")
    expect run_with("212.40", "-2") == refusal(`"essential[1].amount": must be 0 to 1000000000`)
    expect run_with(`"paid_by": "Ann"`, `"paid_by": "Bo"`)
      == refusal("Medicine is paid by Bo, who isn't the parent or a sibling")
    expect run_with(`"Cara"`, `"ANN"`) == refusal("two people are named ANN")
    expect run_with(`["Ann"]`, `["Mom"]`)
      == refusal("Bathing is limited to Mom, who isn't a sibling")
    expect run_with(`"hours": 30`, `"hours": 30, "carried": -1200`)
      == refusal("the siblings' carried amounts add up to -1,200.00, not zero")
    expect run_command("--effort 0 in").exit_code == 2
  })
}

test "damaged input is planned or refused, and never panics" (position: u16, byte: u8) {
  var input = copy february
  input[Int(position) % input.size] = byte
  family = household.read(input) catch _ { return }
  made = plan.make(family) catch _ { return }
  expect report.text(family, made).starts_with("Care plan for ")
}

// Drawn amounts would hardly ever add up to zero, so each is paired with its opposite.
fn with_carry_balanced(take family: household.Household) -> household.Household {
  for at in 0..family.siblings.size by 2 {
    if at + 1 < family.siblings.size {
      family.siblings[at + 1].carried = -family.siblings[at].carried
    } else {
      family.siblings[at].carried = 0
    }
  }

  family
}

test "any household with sound names is planned" (drawn: household.Household, effort: u16) {
  family = with_carry_balanced(drawn)
  made = plan.make(family, effort) catch _ { return }
  expect report.text(family, made).starts_with("Care plan for ")
}
