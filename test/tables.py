# Reads the tables of a printed plan or statement, for the scripts beside this file.
import re
from decimal import Decimal
from types import SimpleNamespace

plan_headings = ["Covered needs", "Shares, with", "Settling payments", "Uncovered needs"]


# The number that a cell begins with, as in "1,200.00 of 1,500.00".
def number(cell):
    return Decimal(cell.split()[0].replace(",", ""))


def rows_of(section, heading):
    first, *lines = section.splitlines()
    assert first.startswith(heading) and lines, section
    return [re.split(r"  +", line.strip()) for line in lines if line != "  none"]


# `covered` leaves out its total, and `shares` its headings. Only a statement has anything in
# `repayments` or `carried`.
def read(printed):
    title, *sections = printed.split("\n\n")
    covered, shares, payments, uncovered = map(rows_of, sections[:4], plan_headings)
    label, unspent = sections[4].split(": ")
    assert label == "Money offered and not spent", label

    repayments, carried, ending = [], [], sections[5:]
    if title.startswith("Closing statement"):
        carried = rows_of(ending.pop(), "Carried to next month")
        if ending:
            repayments = rows_of(ending.pop(), "Repayments")
            assert repayments
    assert not ending, ending

    return SimpleNamespace(
        covered=covered[:-1],
        total=number(covered[-1][1]) if covered else None,
        shares=shares[1:],
        payments=[(*who.split(" pays "), number(amount)) for who, amount in payments],
        uncovered=uncovered,
        unspent=number(unspent),
        repayments=[(*who.split(" repays "), number(amount)) for who, amount in repayments],
        carried=[number(amount) for _, amount in carried],
    )
