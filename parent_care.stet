// Divides an aging parent's bills and errands among their adult children. This is all that another
// project can import. README.md says what's proved of each plan and statement.
pub module

import json
import ./src/cover
import ./src/coverage
import ./src/household
import ./src/outcome
import ./src/plan
import ./src/record
import ./src/report
import ./src/settle
import ./src/shares
import ./src/statement

// What a family tells the planner.
pub type Household = household.Household
pub type Parent = household.Parent
pub type Sibling = household.Sibling
pub type Need = household.Need
pub type Bill = household.Bill
pub type Task = household.Task
pub type Mistake = household.Mistake

pub type Name = household.Name
pub type Money = household.Money
pub type Amount = household.Amount
pub type Carried = household.Carried
pub type Hours = household.Hours
pub type MonthHours = household.MonthHours
pub type TaskHours = household.TaskHours
pub type Times = household.Times

// What the family gets back.
pub type Plan = plan.Plan
pub type Coverage = coverage.Coverage
pub type Reason = cover.Reason
pub type Share = shares.Share
pub type Payment = settle.Payment

// What really happened in a month, and the statement that closes it.
pub type Record = record.Record
pub type Paid = record.Paid
pub type Done = record.Done
pub type Sent = record.Sent
pub type RecordMistake = record.Mistake

pub type Statement = statement.Statement
pub type Outcome = outcome.Outcome
pub type Spending = outcome.Spending

// The effort allowed for each search. Pass a multiple of it to search for longer.
pub const default_effort = plan.default_effort

// Reads a household from JSON, and refuses an unknown field.
pub fn read(source: [u8]) -> Household fails json.Error { household.read(source) }

// Fails if a name doesn't stand for exactly one person, or what's carried doesn't add up to zero.
pub fn make_plan(family: Household, effort: Size = default_effort) -> Plan fails Mistake {
  // So all that's proved of `plan.make` holds for this too.
  claim succeeds == family.is_sound()
  claim if succeeds { result == plan.make(family, effort) }

  plan.make(family, effort)
}

// Writes this family's plan as the command prints it.
pub fn text(family: Household, made: Plan) -> Text { report.text(family, made) }

// Reads a month's record from JSON, and refuses an unknown field.
pub fn read_record(source: [u8]) -> Record fails json.Error { record.read(source) }

// Fails if a plan would, or if the record doesn't fit the household.
pub fn close_month(family: Household, actual: Record) -> Statement fails Mistake | RecordMistake {
  // So all that's proved of `statement.close` holds for this too.
  claim succeeds == (family.is_sound() and actual.fits(family))
  claim if succeeds { result == statement.close(family, actual) }

  statement.close(family, actual)
}

// Writes this family's statement as the command prints it.
pub fn statement_text(family: Household, closed: Statement) -> Text {
  report.statement_text(family, closed)
}
