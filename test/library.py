#!/usr/bin/env python3
# Adds this project to a new one as a package, and calls it from there, as its users would.
import re
import subprocess
import tempfile
from pathlib import Path

project = Path(__file__).resolve().parent.parent

caller = """\
import time
import family/parent_care { Bill, Household, Mistake, Parent, Payment, Sibling, Task }
import ./readme

const february: [u8] = embed "february.json"
const february_plan: [u8] = embed "february.txt"

test "the example's plan is the one that the command prints" {
  family = parent_care.read(february)
  expect parent_care.text(family, parent_care.make_plan(family)) == february_plan.utf8_lossy()
}

test "README's example gives the payments" {
  expect readme.payments(february)
    == ["Ben pays Mom 554.99", "Ben pays Ann 106.22", "Cara pays Ann 106.18"]
}

test "bad JSON is refused with its place" {
  _ = parent_care.read(february.replace("212.40", "-2")) catch e {
    expect e.path == "essential[1].amount"
    return
  }

  panic("it was accepted")
}

// The calls fit only if the errands are moved to Ben, which takes a search.
fn built(payer: Text) -> Household {
  Household {
    month: time.YearMonth { year: 2027, month: 2 },
    hour_value: 20,
    parent: Parent { name: "Mom", money: 30 },
    siblings: [
      Sibling { name: "Ann", money: 100, hours: 4 },
      Sibling { name: "Ben", money: 0, hours: 4 },
    ],
    essential: [
      :bill(Bill { name: "Rent", amount: 50, paid_by: payer }),
      :task(Task { name: "Errand", hours: 2, times: 2 }),
      :task(Task { name: "Call", hours: 4, only: ["Ann"] }),
    ],
    optional: [:bill(Bill { name: "Roof", amount: 900 })],
  }
}

test "a household can be built directly, and each part of its plan can be read" {
  made = parent_care.make_plan(built("Mom"))
  expect made.parent_cash == 30
  expect made.coverage.map(row => row.turns) == [[0, 0], [0, 2], [1, 0], [0, 0]]
  expect made.shares.map(share => share.burden()) == [100, 80]
  expect made.payments == [Payment { from: "Ann", to: "Mom", amount: 20 }]
  expect made.uncovered().map(row => row.reason) == [:no_room]
}

test "the caller chooses the effort, and can tell what's wrong with a name" {
  expect parent_care.make_plan(built("Mom"), effort: 0).coverage[2].reason == :search_limit
  expect parent_care.make_plan(built("Bo")) fails Mistake.unknown_payer("Rent", "Bo")
}
"""


def stet(folder, *args):
    ran = subprocess.run(["stet", *args], cwd=folder, capture_output=True, text=True)
    assert ran.returncode == 0, ran.stdout + ran.stderr


with tempfile.TemporaryDirectory() as folder:
    user = Path(folder, "user")
    stet(folder, "new", "user", "tool", "empty")
    stet(user, "add", project, "family/parent_care")
    for name in ["february.json", "february.txt"]:
        (user / "src" / name).write_bytes((project / "examples" / name).read_bytes())
    [example] = re.findall(r"```stet\n(.*?)```", (project / "README.md").read_text(), re.DOTALL)
    (user / "src/readme.stet").write_text(example)
    (user / "src/caller.stet").write_text(caller)
    stet(user, "test", "src/caller.stet")
