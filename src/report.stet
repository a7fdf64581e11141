// Writes a plan or a closing statement as text for the family to read.
import printf
import unicode { Align }
import ./coverage { Coverage, total_cost }
import ./household { Household, Hours, Money, Need, Times, money }
import ./outcome { Outcome }
import ./plan { Plan }
import ./settle { Payment }
import ./shares { Share }
import ./statement { Statement }

pub fn text(family: Household, made: Plan) -> Text {
  lines = made.coverage.map(row => planned_line(family, row))
  spent = total_cost(made.coverage)
  uncovered_needs = uncovered(family, lines)
  sections = [
    title("Care plan", family),
    covered(lines, spent),
    share_table(family, made.parent_cash, made.shares),
    payments("Settling payments", "pays", made.payments),
    uncovered_needs,
    unspent(family, spent),
  ]

  sections.join("\n")
}

pub fn statement_text(family: Household, closed: Statement) -> Text {
  lines = closed.coverage.map(row => recorded_line(family, row))
  spent = closed.coverage.sum(row => row.cost())
  uncovered_needs = uncovered(family, lines)
  var sections: List<Text> = [
    title("Closing statement", family),
    covered(lines, spent),
    share_table(family, closed.parent_cash, closed.shares),
    payments("Settling payments", "pays", closed.payments),
    uncovered_needs,
    unspent(family, spent),
  ]

  if not closed.repayments.is_empty() {
    sections.push(payments("Repayments", "repays", closed.repayments))
  }

  sections.push(carried_out(closed))
  sections.join("\n")
}

// What a plan or a statement has to say about one need.
data Line {
  need: read Need,
  covered_by: Text?,  // This is none if the need isn't listed as covered.
  cost: Money?,       // This is none if nothing was paid for.
  uncovered: Times,
  why_uncovered: Str?,  // This is none if the need is fully covered.
}

type Row = List<Text>

const share_columns: List<Align> = [:left, :right, :right, :right, :right, :right, :right]

fn title(kind: Str, family: Household) -> Text {
  printf.replace_control_chars("{kind} for {family.parent.name}, {family.month}") + "\n"
}

fn section(heading: Str, rows: [Row], columns: [Align]) -> Text {
  body = if rows.is_empty() { "none" } else { unicode.format_table(rows, columns) }
  var out = "{heading}\n"
  for line in body.lines() { out.add("  {line}\n") }
  out
}

fn planned_line(family: Household, row: Coverage) -> Line {
  Line {
    need: row.need,
    covered_by: if row.uncovered != row.need.times() { planned_for(family, row) } else { none },
    cost: if row.paid > 0 { row.cost() } else { none },
    uncovered: row.uncovered,
    why_uncovered: if row.uncovered > 0 { why(row) } else { none },
  }
}

fn planned_for(family: Household, row: Coverage) -> Text {
  account = row.need.paid_by() else family.parent.name
  if row.need is :bill(_) { return "charged to {account}" }

  var parts = done_by(family, row.turns)
  if row.paid > 0 { parts.push("hired x{row.paid}, charged to {account}") }
  parts.join(", ")
}

fn why(row: Coverage) -> Str {
  match row.reason else panic("an uncovered need has a reason") {
    :held_back => "held back for an essential need"
    :search_limit => "no way was found, but a higher --effort might find one"
    :no_room if row.need is :bill(_) => "not enough money"
    :no_room if row.need.price() is none => "nobody who can do it has the hours"
    :no_room => "not enough hours or money"
  }
}

fn recorded_line(family: Household, row: Outcome) -> Line {
  // Money can be paid for no occasion, as with a fee for canceling.
  has_spending = not row.spending.is_empty()
  is_listed = has_spending or row.uncovered != row.need.times()
  Line {
    need: row.need,
    covered_by: if is_listed { recorded_for(family, row) } else { none },
    cost: if has_spending { row.cost() } else { none },
    uncovered: row.uncovered,
    why_uncovered: if row.uncovered > 0 { "not recorded" } else { none },
  }
}

fn recorded_for(family: Household, row: Outcome) -> Text {
  var parts = done_by(family, row.turns)
  if row.need is :task(_) and row.paid > 0 { parts.push("hired x{row.paid}") }
  for spent in row.spending { parts.push("{spent.by} paid {money(spent.amount)}") }
  if row.need is :bill(bill) and row.cost() != bill.amount {
    parts.push("listed at {money(bill.amount)}")
  }

  parts.join(", ")
}

fn done_by(family: Household, turns: [Times]) -> List<Text> {
  var parts = List<Text>()
  for at, times in turns {
    if times > 0 { parts.push("{family.siblings[at].name} x{times}") }
  }

  parts
}

// This takes the lines so that their text isn't copied.
fn covered(take lines: List<Line>, spent: Money) -> Text {
  var rows = List<Row>()
  for line in take lines {
    how = take line.covered_by else continue
    name = line.need.name()
    rows.push(if line.cost is some(amount) { [name, how, money(amount)] } else { [name, how] })
  }

  if not rows.is_empty() { rows.push(["Total", "", money(spent)]) }
  section("Covered needs", rows, [:left, :left, :right])
}

fn share_table(family: Household, parent_cash: Money, siblings: [Share]) -> Text {
  is_carrying = siblings.any(share => share.carried != 0)
  var heading: Row = ["Who", "Cash", "Hours", "Time credit", "Burden"]
  if is_carrying { heading.push("Carried") }
  heading.push("Load")

  var rows: List<Row> = [
    heading,
    [family.parent.name, "{money(parent_cash)} of {money(family.parent.money)}"],
  ]

  for at, share in siblings {
    offer = family.siblings[at]
    var cells: Row = [
      share.name,
      "{money(share.cash)} of {money(offer.money)}",
      "{hours(share.hours)} of {hours(offer.hours)}",
      money(share.time_credit),
      money(share.burden()),
    ]

    if is_carrying { cells.push(money(share.carried)) }
    cells.push(percent(share.burden() + share.carried, share.capacity))
    rows.push(cells)
  }

  section("Shares, with an hour worth {money(family.hour_value)}", rows, share_columns)
}

fn payments(heading: Str, verb: Str, due: [Payment]) -> Text {
  rows: List<Row> =
    due.map(payment => ["{payment.from} {verb} {payment.to}", money(payment.amount)])
  section(heading, rows, [:left, :right])
}

fn uncovered(family: Household, lines: [Line]) -> Text {
  var rows = List<Row>()
  for at, line in lines {
    reason = line.why_uncovered else continue
    rows.push([line.need.name(), priority(family, at), missing(line.need, line.uncovered), reason])
  }

  section("Uncovered needs", rows, [])
}

fn priority(family: Household, at: Size) -> Text {
  if at < family.essential.size { "ESSENTIAL" } else { "optional" }
}

fn missing(need: Need, times: Times) -> Text {
  match need {
    :bill(bill) => money(bill.amount)
    :task(task) => {
      count = "{times} of {task.times}"
      price = task.hire_price else return count
      "{count}, {money(price * times)} to hire"
    }
  }
}

fn unspent(family: Household, spent: Money) -> Text {
  "Money offered and not spent: {money(family.funds() - spent)}\n"
}

fn carried_out(closed: Statement) -> Text {
  var rows = List<Row>()
  for at, share in closed.shares { rows.push([share.name, money(closed.carried_out[at])]) }
  section("Carried to next month", rows, [:left, :right])
}

fn hours(amount: Hours) -> Text { amount.text().without_trailing_zeros() }

// Someone who offered nothing has no load to show.
fn percent(part: Money, whole: Money) -> Text {
  if whole == 0 { return "-" }
  "{part.units.sign() * ((part.units.abs() * 100 + whole.units / 2) / whole.units)}%"
}
