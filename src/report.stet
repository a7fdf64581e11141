// Writes a plan or a closing statement as text for the family to read.
import printf
import unicode { Align }
import ./coverage { Coverage, total_cost }
import ./household { Household, Hours, Money, Need, Times, money }
import ./outcome { Outcome }
import ./plan { Plan }
import ./settle { Payment }
import ./shares { Share }
import ./statement { Statement }

pub fn text(family: Household, made: Plan) -> Text {
  sections = [
    title("Care plan", family),
    section("Covered needs", covered(family, made), covered_columns),
    share_table(family, made.parent_cash, made.shares),
    payments(made.payments),
    section("Uncovered needs", uncovered(family, made), []),
    unspent(family, total_cost(made.coverage)),
  ]

  sections.join("\n")
}

pub fn statement_text(family: Household, closed: Statement) -> Text {
  spent = closed.coverage.sum(row => row.cost())
  var sections: List<Text> = [
    title("Closing statement", family),
    section("Covered needs", recorded(family, closed, spent), covered_columns),
    share_table(family, closed.parent_cash, closed.shares),
    payments(closed.payments),
    section("Uncovered needs", unrecorded(family, closed), []),
    unspent(family, spent),
  ]

  if not closed.repayments.is_empty() { sections.push(repayments(closed.repayments)) }
  sections.push(carried_out(closed))
  sections.join("\n")
}

type Row = List<Text>

const covered_columns: List<Align> = [:left, :left, :right]
const share_columns: List<Align> = [:left, :right, :right, :right, :right, :right, :right]

fn title(kind: Str, family: Household) -> Text {
  printf.replace_control_chars("{kind} for {family.parent.name}, {family.month}") + "\n"
}

fn section(heading: Str, rows: [Row], columns: [Align]) -> Text {
  body = if rows.is_empty() { "none" } else { unicode.format_table(rows, columns) }
  var out = "{heading}\n"
  for line in body.lines() { out.add("  {line}\n") }
  out
}

fn covered(family: Household, made: Plan) -> List<Row> {
  var rows = List<Row>()
  for row in made.coverage {
    if row.uncovered == row.need.times() { continue }

    var cells: List<Text> = [row.need.name(), covered_by(family, row)]
    if row.paid > 0 { cells.push(money(row.cost())) }
    rows.push(cells)
  }

  if not rows.is_empty() { rows.push(["Total", "", money(total_cost(made.coverage))]) }
  rows
}

fn covered_by(family: Household, row: Coverage) -> Text {
  account = row.need.paid_by() else family.parent.name
  if row.need is :bill(_) { return "charged to {account}" }

  var parts = done_by(family, row.turns)
  if row.paid > 0 { parts.push("hired x{row.paid}, charged to {account}") }
  parts.join(", ")
}

fn recorded(family: Household, closed: Statement, spent: Money) -> List<Row> {
  var rows = List<Row>()
  for row in closed.coverage {
    // Money can be paid for no occasion, as with a fee for canceling.
    if row.uncovered == row.need.times() and row.spending.is_empty() { continue }

    var cells: Row = [row.need.name(), recorded_by(family, row)]
    if not row.spending.is_empty() { cells.push(money(row.cost())) }
    rows.push(cells)
  }

  if not rows.is_empty() { rows.push(["Total", "", money(spent)]) }
  rows
}

fn recorded_by(family: Household, row: Outcome) -> Text {
  var parts = done_by(family, row.turns)
  if row.need is :task(_) and row.paid > 0 { parts.push("hired x{row.paid}") }
  for spent in row.spending { parts.push("{spent.by} paid {money(spent.amount)}") }
  if row.need is :bill(bill) and row.cost() != bill.amount {
    parts.push("listed at {money(bill.amount)}")
  }

  parts.join(", ")
}

fn done_by(family: Household, turns: [Times]) -> List<Text> {
  var parts = List<Text>()
  for at, times in turns {
    if times > 0 { parts.push("{family.siblings[at].name} x{times}") }
  }

  parts
}

fn share_table(family: Household, parent_cash: Money, siblings: [Share]) -> Text {
  is_carrying = siblings.any(share => share.carried != 0)
  var heading: Row = ["Who", "Cash", "Hours", "Time credit", "Burden"]
  if is_carrying { heading.push("Carried") }
  heading.push("Load")

  var rows: List<Row> = [
    heading,
    [family.parent.name, "{money(parent_cash)} of {money(family.parent.money)}"],
  ]

  for at, share in siblings {
    offer = family.siblings[at]
    var cells: Row = [
      share.name,
      "{money(share.cash)} of {money(offer.money)}",
      "{hours(share.hours)} of {hours(offer.hours)}",
      money(share.time_credit),
      money(share.burden()),
    ]

    if is_carrying { cells.push(money(share.carried)) }
    cells.push(percent(share.burden() + share.carried, share.capacity))
    rows.push(cells)
  }

  section("Shares, with an hour worth {money(family.hour_value)}", rows, share_columns)
}

fn payments(due: [Payment]) -> Text {
  rows: List<Row> = due.map(payment => ["{payment.from} pays {payment.to}", money(payment.amount)])
  section("Settling payments", rows, [:left, :right])
}

fn repayments(due: [Payment]) -> Text {
  rows: List<Row> =
    due.map(payment => ["{payment.from} repays {payment.to}", money(payment.amount)])
  section("Repayments", rows, [:left, :right])
}

fn uncovered(family: Household, made: Plan) -> List<Row> {
  var rows = List<Row>()
  for at, row in made.coverage {
    if row.uncovered == 0 { continue }
    rows.push([row.need.name(), priority(family, at), missing(row.need, row.uncovered), why(row)])
  }

  rows
}

fn unrecorded(family: Household, closed: Statement) -> List<Row> {
  var rows = List<Row>()
  for at, row in closed.coverage {
    if row.uncovered == 0 { continue }
    rows.push([
      row.need.name(),
      priority(family, at),
      missing(row.need, row.uncovered),
      "not recorded",
    ])
  }

  rows
}

fn priority(family: Household, at: Size) -> Text {
  if at < family.essential.size { "ESSENTIAL" } else { "optional" }
}

fn missing(need: Need, times: Times) -> Text {
  match need {
    :bill(bill) => money(bill.amount)
    :task(task) => {
      count = "{times} of {task.times}"
      price = task.hire_price else return count
      "{count}, {money(price * times)} to hire"
    }
  }
}

fn why(row: Coverage) -> Text {
  match row.reason else panic("an uncovered need has a reason") {
    :held_back => "held back for an essential need"
    :search_limit => "no way was found, but a higher --effort might find one"
    :no_room if row.need is :bill(_) => "not enough money"
    :no_room if row.need.price() is none => "nobody who can do it has the hours"
    :no_room => "not enough hours or money"
  }
}

fn unspent(family: Household, spent: Money) -> Text {
  "Money offered and not spent: {money(family.funds() - spent)}\n"
}

fn carried_out(closed: Statement) -> Text {
  var rows = List<Row>()
  for at, share in closed.shares { rows.push([share.name, money(closed.carried_out[at])]) }
  section("Carried to next month", rows, [:left, :right])
}

fn hours(amount: Hours) -> Text { amount.text().without_trailing_zeros() }

// Someone who offered nothing has no load to show.
fn percent(part: Money, whole: Money) -> Text {
  if whole == 0 { return "-" }
  "{part.units.sign() * ((part.units.abs() * 100 + whole.units / 2) / whole.units)}%"
}
