#!/usr/bin/env python3
# Checks what the built program answers when the search gives up, and that --effort then helps.
import json
import os
import subprocess

# Each sibling offers exactly the hours of one row, so all of the tasks fit, with nothing to spare.
# Finding that takes three or four times the default effort. If the search gets better, this needs
# harder rows.
rows = [
    [4.31, 2.54, 5.04, 7.66],
    [1.49, 1.74, 9.40, 6.48],
    [1.96, 4.74, 6.96, 1.59],
    [6.19, 3.19, 1.38, 1.88],
    [5.44, 5.28, 1.71, 3.46],
]
siblings = [dict(name=f"S{i}", money=0, hours=round(sum(row), 2)) for i, row in enumerate(rows)]
tasks = [dict(type="task", name=f"T{hours:.2f}", hours=hours) for hours in sorted(sum(rows, []))]
cable = dict(type="bill", name="Cable", amount=10)


# Returns the exit code, and the printed plan from its uncovered needs on.
def run(essential, optional, *flags):
    family = dict(
        month="2027-02",
        hour_value=25,
        parent=dict(name="Mom", money=50),
        siblings=siblings,
        essential=essential,
        optional=optional,
    )
    command = [os.environ["PROGRAM"], *flags, "-"]
    ran = subprocess.run(command, input=json.dumps(family), capture_output=True, text=True)
    assert not ran.stderr, ran.stderr
    return ran.returncode, ran.stdout.split("Uncovered needs\n")[1].splitlines()


def expect(answer, exit_code, uncovered, unspent):
    lines = [*uncovered, "", f"Money offered and not spent: {unspent}"]
    assert answer == (exit_code, lines), answer


expect(
    run(tasks, [cable]),
    exit_code=1,
    uncovered=[
        "  T9.40  ESSENTIAL  1 of 1  no way was found, but a higher --effort might find one",
        "  Cable  optional   10.00   held back for an essential need",
    ],
    unspent="50.00",
)

expect(run(tasks, [cable], "--effort", "10"), exit_code=0, uncovered=["  none"], unspent="40.00")

# Giving up on an optional need holds nothing back, and isn't a failure.
expect(
    run([], tasks + [cable]),
    exit_code=0,
    uncovered=["  T9.40  optional  1 of 1  no way was found, but a higher --effort might find one"],
    unspent="40.00",
)

expect(run([], tasks, "--effort", "10"), exit_code=0, uncovered=["  none"], unspent="50.00")
