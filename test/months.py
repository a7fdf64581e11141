#!/usr/bin/env python3
# Closes random months with the built program, one after another, and compares each printed
# statement with a model that's written from the rules alone. All amounts are in hundredths.
import json
import os
import random
import re
import subprocess
import tempfile
from collections import Counter
from fractions import Fraction
from math import ceil, floor

most_money = 100_000_000_000
most_hours = 74_400
load_step = Fraction(1, 2**47)
scaled = {"money", "amount", "hours", "travel_hours", "hour_value", "carried", "repay"}
seen = Counter()


def as_json(value, key=None):
    if isinstance(value, dict):
        return {name: as_json(inner, name) for name, inner in value.items()}
    if isinstance(value, list):
        return [as_json(inner) for inner in value]
    return value / 100 if key in scaled else value


def run(family, record):
    with tempfile.NamedTemporaryFile("w") as file:
        json.dump(as_json(record), file)
        file.flush()
        command = [os.environ["PROGRAM"], "-", "--close", file.name]
        source = json.dumps(as_json(family))
        return subprocess.run(command, input=source, capture_output=True, text=True)


def number(text):
    return int(Fraction(text.split()[0].replace(",", "")) * 100)


def rows_of(section):
    return [re.split(r"  +", line.strip()) for line in section.splitlines()[1:] if line != "  none"]


# Each cent goes to whoever it leaves with the lightest load, in whole steps, or to the first of
# them. A stake is (limit, credit, capacity). The bisection only skips the cents whose place is
# beyond doubt.
def split(total, stakes):
    def paid_at(load):
        return [min(max(floor(load * size) - credit, 0), limit) for limit, credit, size in stakes]

    def steps_after_cent(i):
        return ceil(Fraction(paid[i] + 1 + stakes[i][1], stakes[i][2]) / load_step)

    low, high = Fraction(-(2**60)), Fraction(2**60)
    for _ in range(110):
        middle = (low + high) / 2
        low, high = (middle, high) if sum(paid_at(middle)) <= total else (low, middle)
    paid = paid_at(floor(low / load_step) * load_step)
    while sum(paid) < total:
        able = [i for i, (limit, _, _) in enumerate(stakes) if paid[i] < limit]
        paid[min(able, key=steps_after_cent)] += 1
    return paid


# Checks the printed repayments, and returns how far ahead each sibling is after them.
def check_repayments(rows, siblings, cash, ahead, limit):
    due = [min(max(-lead, 0), limit, s["money"] - c) for s, c, lead in zip(siblings, cash, ahead)]
    received = split(sum(due), [(max(lead, 0), 0, max(lead, 0)) for lead in ahead])
    places = {sibling["name"]: at for at, sibling in enumerate(siblings)}
    pairs = [tuple(places[name] for name in who.split(" repays ")) for who, _ in rows]
    assert pairs == sorted(set(pairs)), rows
    sent, got = [0] * len(siblings), [0] * len(siblings)
    for (payer, payee), (_, amount) in zip(pairs, rows):
        assert number(amount) > 0, rows
        sent[payer] += number(amount)
        got[payee] += number(amount)
    assert (sent, got) == (due, received), (rows, due, received)

    seen["repaid"] += any(due)
    seen["stopped by an offer"] += any(d < min(-lead, limit) for d, lead in zip(due, ahead))
    return [lead + out - back for lead, out, back in zip(ahead, due, received)]


# Returns what each sibling carries out, or none if the record has to be refused.
def check(family, record):
    parent, siblings = family["parent"], family["siblings"]
    needs = {need["name"]: need for need in family["essential"] + family["optional"]}
    travel = {sibling["name"]: sibling["travel_hours"] for sibling in siblings}
    hours, paid, out_of_pocket = Counter(), Counter(), Counter()
    hired, made, cost, time_on = Counter(), Counter(), Counter(), Counter()
    for entry in record["paid"]:
        cost[entry["need"]] += entry["amount"]
        paid[entry["need"], entry["by"]] += entry["amount"]
        out_of_pocket[entry["by"]] += entry["amount"]
        if needs[entry["need"]]["type"] == "bill":
            hired[entry["need"]] = 1
        else:
            hired[entry["need"]] += entry.get("times", 1)
    for entry in record["done"]:
        task, times = needs[entry["need"]], entry.get("times", 1)
        each = task["hours"] + (0 if task["remote"] else travel[entry["by"]])
        made[entry["need"]] += times
        time_on[entry["need"]] += entry.get("hours", times * each)
        hours[entry["by"]] += entry.get("hours", times * each)
    bills = {name: need["amount"] for name, need in needs.items() if need["type"] == "bill"}
    unpaid = {name for name, listed in bills.items() if listed and not cost[name]}
    for name in unpaid:
        hired[name] = 0
    paid = {(name, who): amount for (name, who), amount in paid.items() if name not in unpaid}
    occasions = hired + made
    missing = {name: need.get("times", 1) - occasions[name] for name, need in needs.items()}
    has_both = [name for name in needs if time_on[name] and cost[name]]
    earns_twice = any(not (hired[name] and made[name]) for name in has_both)
    spent = sum(paid.values())
    funds = parent["money"] + sum(sibling["money"] for sibling in siblings)

    ran = run(family, record)
    is_overworked = max(hours.values(), default=0) > most_hours
    if spent > funds or min(missing.values()) < 0 or is_overworked or earns_twice:
        assert (ran.returncode, ran.stdout) == (2, "") and ran.stderr, ran
        return None
    assert ran.returncode == any(missing[need["name"]] for need in family["essential"]), ran

    sections = ran.stdout.split("\n\n")
    repayments = []
    if sections[-2].startswith("Repayments\n"):
        repayments = rows_of(sections.pop(-2))
        assert repayments
    covered, shares, payments, uncovered, _, carried = map(rows_of, sections[1:])
    assert number(sections[5].split()[-1]) == funds - spent
    assert {row[0] for row in uncovered} == {name for name in needs if missing[name]}
    for name, _, count, why in uncovered:
        assert why == "not recorded", why
        assert needs[name]["type"] == "bill" or number(count) == 100 * missing[name], name
    shown = {
        (row[0], who): number(amount)
        for row in covered[:-1]
        for who, amount in re.findall(r"(\w+) paid ([\d,]+\.\d\d)", row[1])
    }
    assert shown == paid and (not covered or number(covered[-1][1]) == spent)
    for name, how, *_ in covered[:-1]:
        listed = [number(amount) for amount in re.findall(r", listed at ([\d,]+\.\d\d)$", how)]
        assert listed == ([bills[name]] if name in bills and bills[name] != cost[name] else []), how

    def worth(time):
        return (time * family["hour_value"] + 50) // 100

    sizes = [each["money"] + worth(each["hours"]) for each in siblings]
    credits = [worth(hours[each["name"]]) for each in siblings]
    stakes = [(s["money"], c + s["carried"], size) for s, c, size in zip(siblings, credits, sizes)]
    from_parent = min(spent, parent["money"])
    cash = split(spent - from_parent, stakes)
    burdens = [cents + credit for cents, credit in zip(cash, credits)]
    assert [number(row[1]) for row in shares[1:]] == [from_parent] + cash
    for row, sibling, burden, size in zip(shares[2:], siblings, burdens, sizes):
        assert (number(row[2]), number(row[4])) == (hours[row[0]], burden), row
        if size:
            load = Fraction(100 * (burden + sibling["carried"]), size)
            assert abs(int(row[-1][:-1]) - load) <= Fraction(1, 2), row

    transfers = [(entry["from"], entry["to"], entry["amount"]) for entry in record["sent"]]
    transfers += [(*who.split(" pays "), number(amount)) for who, amount in payments]
    for payer, payee, amount in transfers:
        out_of_pocket[payer] += amount
        out_of_pocket[payee] -= amount
    assert [out_of_pocket[each["name"]] for each in [parent] + siblings] == [from_parent] + cash

    total = sum(burdens)
    unlimited = [(total if size else 0, 0, size) for size in sizes]
    fair = split(total, unlimited) if any(sizes) else burdens
    ahead = [s["carried"] + burden - part for s, burden, part in zip(siblings, burdens, fair)]
    carried_out = check_repayments(repayments, siblings, cash, ahead, record.get("repay", 0))
    assert [number(row[1]) for row in carried] == carried_out and sum(carried_out) == 0
    return carried_out


# An amount of any size up to `most`, and often one of the ends.
def draw(rng, most):
    return rng.choice([0, 1, most, *[rng.randint(0, most)] * 5]) if most else 0


def make_month(rng, names, most, need_count):
    siblings = [
        dict(
            name=name,
            money=draw(rng, most),
            hours=draw(rng, rng.choice([3000, most_hours])),
            travel_hours=draw(rng, 300),
        )
        for name in names
    ]
    people = names + ["Mom"]
    needs, paid, done = [], [], []
    for i in range(need_count):
        name = f"N{i}"
        is_bill = i >= 20 or rng.random() < 0.5
        if is_bill:
            needs.append(dict(type="bill", name=name, amount=draw(rng, most)))
        else:
            hours, remote = 1 + draw(rng, 400), rng.random() < 0.3
            needs.append(dict(type="task", name=name, hours=hours, times=7, remote=remote))
        for _ in range(rng.randint(0, 3)):
            entry = dict(need=name)
            if not is_bill and rng.random() < 0.7:
                entry["times"] = rng.randint(0, 3)
            if is_bill or not names or rng.random() < 0.3:
                payer = rng.choice(people)
                paid.append(dict(entry, by=payer, amount=draw(rng, most // need_count)))
                continue
            if rng.random() < 0.5:
                entry["hours"] = draw(rng, most_hours if rng.random() < 0.1 else 2000)
            done.append(dict(entry, by=rng.choice(names)))

    pairs = [rng.sample(people, 2) for _ in range(rng.randrange(len(people)))]
    sent = [{"from": payer, "to": payee, "amount": draw(rng, most)} for payer, payee in pairs]
    rng.shuffle(paid)
    cut = rng.randint(0, need_count)
    family = dict(
        month="2027-03",
        hour_value=draw(rng, rng.choice([4000, most])),
        parent=dict(name="Mom", money=draw(rng, most // 2)),
        siblings=siblings,
        essential=needs[:cut],
        optional=needs[cut:],
    )
    return family, dict(month="2027-03", paid=paid, done=done, sent=sent)


# Returns how many of the months had a statement. Each one's amounts are carried into the next.
def close_months(seed, sibling_count, need_count, month_count, repaying=False):
    rng = random.Random(seed)
    names = [f"S{i}" for i in range(sibling_count)]
    most = rng.choice([10, 100_000, 100_000, most_money])
    carried, closed = [0] * sibling_count, 0
    for _ in range(month_count):
        family, record = make_month(rng, names, most, need_count)
        if repaying:
            record["repay"] = draw(rng, most)
        for sibling, amount in zip(family["siblings"], carried):
            sibling["carried"] = amount
        carried_out = check(family, record)
        closed += carried_out is not None
        if carried_out is not None and all(abs(amount) <= most_money for amount in carried_out):
            carried = carried_out
    return closed


closed = sum(close_months(seed, seed % 5, need_count=5, month_count=6) for seed in range(200))
assert 600 < closed < 850, closed  # Of 1,200, so that refusals are tried too.

assert close_months(1, sibling_count=100, need_count=50_000, month_count=1) == 1

for seed in range(100):
    close_months(seed, 2 + seed % 5, need_count=5, month_count=6, repaying=True)
assert seen["repaid"] > 200 and seen["stopped by an offer"] > 100, seen

seen.clear()
close_months(1, sibling_count=2000, need_count=20, month_count=3, repaying=True)
assert seen["repaid"], seen
