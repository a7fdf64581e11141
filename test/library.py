#!/usr/bin/env python3
# Adds this project to a new one as a package, and calls it from there, as its users would.
import subprocess
import tempfile
from pathlib import Path

project = Path(__file__).resolve().parent.parent

caller = """\
import family/parent_care

const february: [u8] = embed "february.json"
const february_plan: [u8] = embed "february.txt"

test "the example's plan is the one that the command prints" {
  family = parent_care.read(february)
  expect parent_care.text(family, parent_care.make_plan(family)) == february_plan.utf8_lossy()
}
"""


def stet(folder, *args):
    ran = subprocess.run(["stet", *args], cwd=folder, capture_output=True, text=True)
    assert ran.returncode == 0, ran.stdout + ran.stderr


with tempfile.TemporaryDirectory() as folder:
    user = Path(folder, "user")
    stet(folder, "new", "user", "tool", "empty")
    stet(user, "add", project, "family/parent_care")
    for name in ["february.json", "february.txt"]:
        (user / "src" / name).write_bytes((project / "examples" / name).read_bytes())
    (user / "src/caller.stet").write_text(caller)
    stet(user, "test", "src/caller.stet")
