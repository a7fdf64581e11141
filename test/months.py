#!/usr/bin/env python3
# Closes random months with the built program, one after another, and compares each printed
# statement with a model that's written from the rules alone. All amounts are in hundredths.
import json
import os
import random
import re
import subprocess
import tempfile
from collections import Counter
from fractions import Fraction
from math import ceil, floor

import tables

most_money = 100_000_000_000
most_hours = 74_400
load_step = Fraction(1, 2**47)
scaled = {"money", "amount", "hours", "travel_hours", "hour_value", "carried", "repay"}
seen = Counter()


def as_json(value, key=None):
    if isinstance(value, dict):
        return {name: as_json(inner, name) for name, inner in value.items()}
    if isinstance(value, list):
        return [as_json(inner) for inner in value]
    return value / 100 if key in scaled else value


def run(family, record):
    with tempfile.NamedTemporaryFile("w") as file:
        json.dump(as_json(record), file)
        file.flush()
        command = [os.environ["PROGRAM"], "-", "--close", file.name]
        source = json.dumps(as_json(family))
        return subprocess.run(command, input=source, capture_output=True, text=True)


def hundredths(cell):
    return int(tables.number(cell) * 100)


# Each cent goes to whoever it leaves with the lightest load, in whole steps, or to the first of
# them. A stake is (limit, credit, capacity). The bisection only skips the cents whose place is
# beyond doubt.
def split(total, stakes):
    def paid_at(load):
        return [min(max(floor(load * size) - credit, 0), limit) for limit, credit, size in stakes]

    def steps_after_cent(i):
        return ceil(Fraction(paid[i] + 1 + stakes[i][1], stakes[i][2]) / load_step)

    low, high = Fraction(-(2**60)), Fraction(2**60)
    for _ in range(110):
        middle = (low + high) / 2
        low, high = (middle, high) if sum(paid_at(middle)) <= total else (low, middle)
    paid = paid_at(floor(low / load_step) * load_step)
    while sum(paid) < total:
        able = [i for i, (limit, _, _) in enumerate(stakes) if paid[i] < limit]
        paid[min(able, key=steps_after_cent)] += 1
    return paid


# What a record adds up to.
class Totals:
    def __init__(self, family, record):
        self.needs = {need["name"]: need for need in family["essential"] + family["optional"]}
        self.bills = {name: n["amount"] for name, n in self.needs.items() if n["type"] == "bill"}
        self.funds = sum(each["money"] for each in [family["parent"]] + family["siblings"])
        self.add_paid(record["paid"])
        self.add_done(record["done"], family["siblings"])
        self.spent = sum(self.paid.values())
        self.missing = {
            name: need.get("times", 1) - self.hired[name] - self.made[name]
            for name, need in self.needs.items()
        }

    # `cost` and `hired` are by need, and `paid` is by need and payer.
    def add_paid(self, entries):
        self.cost, self.hired, paid = Counter(), Counter(), Counter()
        for entry in entries:
            name = entry["need"]
            self.cost[name] += entry["amount"]
            paid[name, entry["by"]] += entry["amount"]
            self.hired[name] = 1 if name in self.bills else self.hired[name] + entry.get("times", 1)
        unpaid = {name for name, listed in self.bills.items() if listed and not self.cost[name]}
        for name in unpaid:
            self.hired[name] = 0
        self.paid = {key: cents for key, cents in paid.items() if key[0] not in unpaid}

    # `made` and `time_on` are by need, and `hours` is by sibling.
    def add_done(self, entries, siblings):
        travel = {sibling["name"]: sibling["travel_hours"] for sibling in siblings}
        self.made, self.time_on, self.hours = Counter(), Counter(), Counter()
        for entry in entries:
            task, times = self.needs[entry["need"]], entry.get("times", 1)
            each = task["hours"] + (0 if task["remote"] else travel[entry["by"]])
            self.made[entry["need"]] += times
            self.time_on[entry["need"]] += entry.get("hours", times * each)
            self.hours[entry["by"]] += entry.get("hours", times * each)

    def must_be_refused(self):
        has_both = [name for name in self.needs if self.time_on[name] and self.cost[name]]
        return (
            self.spent > self.funds
            or min(self.missing.values()) < 0
            or max(self.hours.values(), default=0) > most_hours
            or any(not (self.hired[name] and self.made[name]) for name in has_both)
        )


def check_uncovered(rows, totals):
    assert {row[0] for row in rows} == {name for name, times in totals.missing.items() if times}
    for name, _, count, why in rows:
        assert why == "not recorded", why
        assert name in totals.bills or tables.number(count) == totals.missing[name], name


def check_covered(statement, totals):
    shown = {
        (row[0], who): hundredths(amount)
        for row in statement.covered
        for who, amount in re.findall(r"(\w+) paid ([\d,]+\.\d\d)", row[1])
    }
    assert shown == totals.paid
    assert statement.total is None or statement.total * 100 == totals.spent
    assert statement.unspent * 100 == totals.funds - totals.spent
    for name, how, *_ in statement.covered:
        listed = [hundredths(cell) for cell in re.findall(r", listed at ([\d,]+\.\d\d)$", how)]
        differs = name in totals.bills and totals.bills[name] != totals.cost[name]
        assert listed == ([totals.bills[name]] if differs else []), how


# The parent's cash, and each sibling's cash and burden, and the size of their offer.
class Shares:
    def __init__(self, family, totals):
        def worth(time):
            return (time * family["hour_value"] + 50) // 100

        siblings = family["siblings"]
        self.sizes = [each["money"] + worth(each["hours"]) for each in siblings]
        credits = [worth(totals.hours[each["name"]]) for each in siblings]
        stakes = [
            (sibling["money"], credit + sibling["carried"], size)
            for sibling, credit, size in zip(siblings, credits, self.sizes)
        ]
        self.from_parent = min(totals.spent, family["parent"]["money"])
        self.cash = split(totals.spent - self.from_parent, stakes)
        self.burdens = [cents + credit for cents, credit in zip(self.cash, credits)]

    # How far ahead each sibling is before any repayment.
    def ahead(self, siblings):
        total = sum(self.burdens)
        unlimited = [(total if size else 0, 0, size) for size in self.sizes]
        fair = split(total, unlimited) if any(self.sizes) else self.burdens
        return [s["carried"] + given - part for s, given, part in zip(siblings, self.burdens, fair)]


def check_shares(rows, siblings, totals, shares):
    assert [hundredths(row[1]) for row in rows] == [shares.from_parent] + shares.cash
    for row, sibling, burden, size in zip(rows[1:], siblings, shares.burdens, shares.sizes):
        assert (hundredths(row[2]), hundredths(row[4])) == (totals.hours[row[0]], burden), row
        if size:
            load = Fraction(100 * (burden + sibling["carried"]), size)
            assert abs(int(row[-1][:-1]) - load) <= Fraction(1, 2), row


def check_settled(payments, family, record, shares):
    out_of_pocket = Counter()
    for entry in record["paid"]:
        out_of_pocket[entry["by"]] += entry["amount"]
    transfers = [(entry["from"], entry["to"], entry["amount"]) for entry in record["sent"]]
    transfers += [(payer, payee, amount * 100) for payer, payee, amount in payments]
    for payer, payee, amount in transfers:
        out_of_pocket[payer] += amount
        out_of_pocket[payee] -= amount
    people = [family["parent"]] + family["siblings"]
    assert [out_of_pocket[each["name"]] for each in people] == [shares.from_parent] + shares.cash


# Checks the printed repayments, and returns how far ahead each sibling is after them.
def check_repayments(rows, siblings, cash, ahead, limit):
    due = [min(max(-lead, 0), limit, s["money"] - c) for s, c, lead in zip(siblings, cash, ahead)]
    received = split(sum(due), [(max(lead, 0), 0, max(lead, 0)) for lead in ahead])
    places = {sibling["name"]: at for at, sibling in enumerate(siblings)}
    pairs = [(places[payer], places[payee]) for payer, payee, _ in rows]
    assert pairs == sorted(set(pairs)), rows
    sent, got = [0] * len(siblings), [0] * len(siblings)
    for (payer, payee), (_, _, amount) in zip(pairs, rows):
        assert amount > 0, rows
        sent[payer] += amount * 100
        got[payee] += amount * 100
    assert (sent, got) == (due, received), (rows, due, received)

    seen["repaid"] += any(due)
    seen["stopped by an offer"] += any(d < min(-lead, limit) for d, lead in zip(due, ahead))
    return [lead + out - back for lead, out, back in zip(ahead, due, received)]


# Returns what each sibling carries out, or none if the record has to be refused.
def check(family, record):
    totals = Totals(family, record)
    ran = run(family, record)
    if totals.must_be_refused():
        assert (ran.returncode, ran.stdout) == (2, "") and ran.stderr, ran
        return None
    assert ran.returncode == any(totals.missing[need["name"]] for need in family["essential"]), ran

    statement = tables.read(ran.stdout)
    siblings, shares = family["siblings"], Shares(family, totals)
    check_covered(statement, totals)
    check_uncovered(statement.uncovered, totals)
    check_shares(statement.shares, siblings, totals, shares)
    check_settled(statement.payments, family, record, shares)

    ahead, limit = shares.ahead(siblings), record.get("repay", 0)
    carried_out = check_repayments(statement.repayments, siblings, shares.cash, ahead, limit)
    assert [amount * 100 for amount in statement.carried] == carried_out and sum(carried_out) == 0
    return carried_out


# An amount of any size up to `most`, and often one of the ends.
def draw(rng, most):
    return rng.choice([0, 1, most, *[rng.randint(0, most)] * 5]) if most else 0


def make_month(rng, names, most, need_count):
    siblings = [
        dict(
            name=name,
            money=draw(rng, most),
            hours=draw(rng, rng.choice([3000, most_hours])),
            travel_hours=draw(rng, 300),
        )
        for name in names
    ]
    people = names + ["Mom"]
    needs, paid, done = [], [], []
    for i in range(need_count):
        name = f"N{i}"
        is_bill = i >= 20 or rng.random() < 0.5
        if is_bill:
            needs.append(dict(type="bill", name=name, amount=draw(rng, most)))
        else:
            hours, remote = 1 + draw(rng, 400), rng.random() < 0.3
            needs.append(dict(type="task", name=name, hours=hours, times=7, remote=remote))
        for _ in range(rng.randint(0, 3)):
            entry = dict(need=name)
            if not is_bill and rng.random() < 0.7:
                entry["times"] = rng.randint(0, 3)
            if is_bill or not names or rng.random() < 0.3:
                payer = rng.choice(people)
                paid.append(dict(entry, by=payer, amount=draw(rng, most // need_count)))
                continue
            if rng.random() < 0.5:
                entry["hours"] = draw(rng, most_hours if rng.random() < 0.1 else 2000)
            done.append(dict(entry, by=rng.choice(names)))

    pairs = [rng.sample(people, 2) for _ in range(rng.randrange(len(people)))]
    sent = [{"from": payer, "to": payee, "amount": draw(rng, most)} for payer, payee in pairs]
    rng.shuffle(paid)
    cut = rng.randint(0, need_count)
    family = dict(
        month="2027-03",
        hour_value=draw(rng, rng.choice([4000, most])),
        parent=dict(name="Mom", money=draw(rng, most // 2)),
        siblings=siblings,
        essential=needs[:cut],
        optional=needs[cut:],
    )
    return family, dict(month="2027-03", paid=paid, done=done, sent=sent)


# Returns how many of the months had a statement. Each one's amounts are carried into the next.
def close_months(seed, sibling_count, need_count, month_count, repaying=False):
    rng = random.Random(seed)
    names = [f"S{i}" for i in range(sibling_count)]
    most = rng.choice([10, 100_000, 100_000, most_money])
    carried, closed = [0] * sibling_count, 0
    for _ in range(month_count):
        family, record = make_month(rng, names, most, need_count)
        if repaying:
            record["repay"] = draw(rng, most)
        for sibling, amount in zip(family["siblings"], carried):
            sibling["carried"] = amount
        carried_out = check(family, record)
        closed += carried_out is not None
        if carried_out is not None and all(abs(amount) <= most_money for amount in carried_out):
            carried = carried_out
    return closed


closed = sum(close_months(seed, seed % 5, need_count=5, month_count=6) for seed in range(200))
assert 600 < closed < 850, closed  # Of 1,200, so that refusals are tried too.

assert close_months(1, sibling_count=100, need_count=50_000, month_count=1) == 1

for seed in range(100):
    close_months(seed, 2 + seed % 5, need_count=5, month_count=6, repaying=True)
assert seen["repaid"] > 200 and seen["stopped by an offer"] > 100, seen

seen.clear()
close_months(1, sibling_count=2000, need_count=20, month_count=3, repaying=True)
assert seen["repaid"], seen
