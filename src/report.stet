// Writes a plan as text for the family to read.
import printf
import unicode { Align }
import ./coverage { Coverage, total_cost }
import ./household { Household, Hours, Money, money }
import ./plan { Plan }

pub fn text(family: Household, made: Plan) -> Text {
  title = "Care plan for {family.parent.name}, {family.month}"
  sections = [
    "{printf.replace_control_chars(title)}\n",
    section("Covered needs", covered(family, made), [:left, :left, :right]),
    section(
      "Shares, with an hour worth {money(family.hour_value)}",
      shares(family, made),
      share_columns,
    ),
    section("Settling payments", payments(made), [:left, :right]),
    section("Uncovered needs", uncovered(family, made), []),
    "Money offered and not spent: {money(family.funds() - total_cost(made.coverage))}\n",
  ]

  sections.join("\n")
}

type Row = List<Text>

const share_columns: List<Align> = [:left, :right, :right, :right, :right, :right, :right]

fn section(title: Str, rows: [Row], columns: [Align]) -> Text {
  body = if rows.is_empty() { "none" } else { unicode.format_table(rows, columns) }
  var out = "{title}\n"
  for line in body.lines() { out.add("  {line}\n") }
  out
}

fn covered(family: Household, made: Plan) -> List<Row> {
  var rows = List<Row>()
  for row in made.coverage {
    if row.uncovered == row.need.times() { continue }

    var cells: List<Text> = [row.need.name(), covered_by(family, row)]
    if row.paid > 0 { cells.push(money(row.cost())) }
    rows.push(cells)
  }

  if not rows.is_empty() { rows.push(["Total", "", money(total_cost(made.coverage))]) }
  rows
}

fn covered_by(family: Household, row: Coverage) -> Text {
  account = row.need.paid_by() else family.parent.name
  if row.need is :bill(_) { return "charged to {account}" }

  var parts = List<Text>()
  for at, turns in row.turns {
    if turns > 0 { parts.push("{family.siblings[at].name} x{turns}") }
  }

  if row.paid > 0 { parts.push("hired x{row.paid}, charged to {account}") }
  parts.join(", ")
}

fn shares(family: Household, made: Plan) -> List<Row> {
  is_carrying = made.shares.any(share => share.carried != 0)
  var heading: Row = ["Who", "Cash", "Hours", "Time credit", "Burden"]
  if is_carrying { heading.push("Carried") }
  heading.push("Load")

  var rows: List<Row> = [
    heading,
    [family.parent.name, "{money(made.parent_cash)} of {money(family.parent.money)}"],
  ]

  for at, share in made.shares {
    offer = family.siblings[at]
    var cells: Row = [
      share.name,
      "{money(share.cash)} of {money(offer.money)}",
      "{hours(share.hours)} of {hours(offer.hours)}",
      money(share.time_credit),
      money(share.burden()),
    ]

    if is_carrying { cells.push(money(share.carried)) }
    cells.push(percent(share.burden() + share.carried, share.capacity))
    rows.push(cells)
  }

  rows
}

fn payments(made: Plan) -> List<Row> {
  made.payments.map(payment => ["{payment.from} pays {payment.to}", money(payment.amount)])
}

fn uncovered(family: Household, made: Plan) -> List<Row> {
  var rows = List<Row>()
  for at, row in made.coverage {
    if row.uncovered == 0 { continue }
    priority = if at < family.essential.size { "ESSENTIAL" } else { "optional" }
    rows.push([row.need.name(), priority, missing(row), why(row)])
  }

  rows
}

fn missing(row: Coverage) -> Text {
  match row.need {
    :bill(bill) => money(bill.amount)
    :task(task) => {
      count = "{row.uncovered} of {task.times}"
      price = task.hire_price else return count
      "{count}, {money(price * row.uncovered)} to hire"
    }
  }
}

fn why(row: Coverage) -> Text {
  match row.reason else panic("an uncovered need has a reason") {
    :held_back => "held back for an essential need"
    :search_limit => "no way was found, but a higher --effort might find one"
    :no_room if row.need is :bill(_) => "not enough money"
    :no_room if row.need.price() is none => "nobody who can do it has the hours"
    :no_room => "not enough hours or money"
  }
}

fn hours(amount: Hours) -> Text { amount.text().without_trailing_zeros() }

// Someone who offered nothing has no load to show.
fn percent(part: Money, whole: Money) -> Text {
  if whole == 0 { return "-" }
  "{part.units.sign() * ((part.units.abs() * 100 + whole.units / 2) / whole.units)}%"
}
