#!/usr/bin/env python3
# Adds this project to a new one as a package, and calls it from there, as its users would.
import re
import subprocess
import tempfile
from pathlib import Path

project = Path(__file__).resolve().parent.parent

caller = """\
import time
import family/parent_care { Bill, Household, Mistake, Parent, Payment, Sibling, Task }
import family/parent_care { Done, Paid, Record, RecordMistake, Sent, Spending }
import ./readme

const february: [u8] = embed "february.json"
const february_plan: [u8] = embed "february.txt"
const march: [u8] = embed "march.json"
const march_record: [u8] = embed "march-record.json"
const march_statement: [u8] = embed "march.txt"

test "the example's plan is the one that the command prints" {
  family = parent_care.read(february)
  expect parent_care.text(family, parent_care.make_plan(family)) == february_plan.utf8_lossy()
}

test "README's example gives the payments" {
  expect readme.payments(february)
    == ["Ben pays Mom 554.99", "Ben pays Ann 106.22", "Cara pays Ann 106.18"]
}

test "bad JSON is refused with its place" {
  _ = parent_care.read(february.replace("212.40", "-2")) catch e {
    expect e.path == "essential[1].amount"
    return
  }

  panic("it was accepted")
}

// The calls fit only if the errands are moved to Ben, which takes a search.
fn built(payer: Text) -> Household {
  Household {
    month: time.YearMonth { year: 2027, month: 2 },
    hour_value: 20,
    parent: Parent { name: "Mom", money: 30 },
    siblings: [
      Sibling { name: "Ann", money: 100, hours: 4 },
      Sibling { name: "Ben", money: 0, hours: 4 },
    ],
    essential: [
      :bill(Bill { name: "Rent", amount: 50, paid_by: payer }),
      :task(Task { name: "Errand", hours: 2, times: 2 }),
      :task(Task { name: "Call", hours: 4, only: ["Ann"] }),
    ],
    optional: [:bill(Bill { name: "Roof", amount: 900 })],
  }
}

test "a household can be built directly, and each part of its plan can be read" {
  made = parent_care.make_plan(built("Mom"))
  expect made.parent_cash == 30
  expect made.coverage.map(row => row.turns) == [[0, 0], [0, 2], [1, 0], [0, 0]]
  expect made.shares.map(share => share.burden()) == [100, 80]
  expect made.payments == [Payment { from: "Ann", to: "Mom", amount: 20 }]
  expect made.uncovered().map(row => row.reason) == [:no_room]
}

test "the caller chooses the effort, and can tell what's wrong with a name" {
  expect parent_care.make_plan(built("Mom"), effort: 0).coverage[2].reason == :search_limit
  expect parent_care.make_plan(built("Bo")) fails Mistake.unknown_payer("Rent", "Bo")
}

test "the example's statement is the one that the command prints" {
  family = parent_care.read(march)
  closed = parent_care.close_month(family, parent_care.read_record(march_record))
  expect parent_care.statement_text(family, closed) == march_statement.utf8_lossy()
  expect readme.carried(march, march_record) == [80, -80]
}

test "a record can be built directly, and each part of its statement can be read" {
  family = built("Mom")
  actual = Record {
    month: family.month,
    paid: [Paid { need: "Rent", by: "Ben", amount: 60 }],
    done: [Done { need: "Errand", by: "Ben", times: 2 }],
    sent: [Sent { from: "Mom", to: "Ben", amount: 30 }],
  }

  expect actual.check_entries(family) succeeds
  expect actual.hours_given(family) == [0, 4]

  closed = parent_care.close_month(family, actual)
  expect closed.parent_cash == 30
  expect closed.coverage[0].spending == [Spending { by: "Ben", amount: 60 }]
  expect closed.shares.map(share => share.burden()) == [30, 80]
  expect closed.payments == [Payment { from: "Ann", to: "Ben", amount: 30 }]
  expect closed.uncovered().map(row => row.uncovered) == [1, 1]
  expect closed.carried_out == [-46.16, 46.16]

  repaid = parent_care.close_month(family, Record { ..actual, repay: 40 })
  expect repaid.repayments == [Payment { from: "Ann", to: "Ben", amount: 40 }]
  expect repaid.carried_out == [-6.16, 6.16] and closed.repayments.is_empty()

  dear = Record { ..actual, paid: [Paid { need: "Roof", by: "Mom", amount: 900 }] }
  expect parent_care.close_month(family, dear) fails RecordMistake.overspent(770)

  both = Record { ..actual, paid: [Paid { need: "Errand", by: "Ben", amount: 5, times: 0 }] }
  expect parent_care.close_month(family, both) fails RecordMistake.time_and_cash("Errand")
}
"""


def stet(folder, *args):
    ran = subprocess.run(["stet", *args], cwd=folder, capture_output=True, text=True)
    assert ran.returncode == 0, ran.stdout + ran.stderr


with tempfile.TemporaryDirectory() as folder:
    user = Path(folder, "user")
    stet(folder, "new", "user", "tool", "empty")
    stet(user, "add", project, "family/parent_care")
    for sample in (project / "examples").iterdir():
        (user / "src" / sample.name).write_bytes(sample.read_bytes())
    [example] = re.findall(r"```stet\n(.*?)```", (project / "README.md").read_text(), re.DOTALL)
    (user / "src/readme.stet").write_text(example)
    (user / "src/caller.stet").write_text(caller)
    stet(user, "test", "src/caller.stet")
