#!/usr/bin/env python3
# Runs the built program on random families of real size, and on a very large one. It checks the
# rules against the printed plan, since that's what a family acts on.
import json
import os
import random
import re
import subprocess
from collections import Counter
from decimal import Decimal

import tables
from tables import number


def make_family(seed, sibling_count, task_count, bill_count):
    rng = random.Random(seed)
    names = [f"S{i}" for i in range(sibling_count)]
    needs = []
    for i in range(task_count):
        hours = rng.choice([0.25, 0.5, 0.75, 1, 1.5, 2, 3, 4, 6])
        times = rng.choice([1, 2, 4, 8, 12, 28] if hours <= 2 else [1, 2, 4])
        task = dict(type="task", name=f"T{i}", hours=hours, times=times, remote=rng.random() < 0.2)
        if rng.random() < 0.6:
            task["hire_price"] = round(hours * rng.uniform(18, 45), 2)
        if rng.random() < 0.15:
            task["only"] = rng.sample(names, rng.randint(1, sibling_count))
        needs.append(task)
    work = sum(task["hours"] * task["times"] for task in needs)

    for i in range(bill_count):
        needs.append(dict(type="bill", name=f"B{i}", amount=round(rng.uniform(20, 600), 2)))
    for need in needs:
        need["paid_by"] = rng.choice(names + ["Mom"])
    rng.shuffle(needs)

    # The offers are close to what's needed, which is where the search is hardest.
    money = (300 * bill_count + 8 * work) / (sibling_count + 1)
    siblings = [
        dict(
            name=name,
            money=round(money * rng.uniform(0.4, 1.6), 2),
            hours=min(744, round(work / sibling_count * rng.uniform(0.4, 2))),
            travel_hours=rng.choice([0, 0.25, 0.5, 1, 2, 4]),
        )
        for name in names
    ]
    cut = len(needs) * 3 // 4
    return dict(
        month="2027-02",
        hour_value=25,
        parent=dict(name="Mom", money=round(money, 2)),
        siblings=siblings,
        essential=needs[:cut],
        optional=needs[cut:],
    )


def with_carry(seed, family):
    rng = random.Random(seed)
    most = rng.choice([10_000, 100_000, 1_000_000, 50_000_000_000])
    cents = [rng.randint(-most, most) for _ in family["siblings"]]
    siblings = [
        dict(sibling, carried=(cents[i] - cents[i - 1]) / 100)
        for i, sibling in enumerate(family["siblings"])
    ]
    return dict(family, siblings=siblings)


def check_priority(family, covered, uncovered):
    essential = {need["name"]: need for need in family["essential"]}
    optional_rows = [row for row in covered if row[0] not in essential]
    for name, priority, _, why in uncovered:
        assert priority == ("ESSENTIAL" if name in essential else "optional"), name
        if name not in essential:
            continue
        if "amount" in essential[name] or "hire_price" in essential[name]:
            assert not any(cost for _, _, *cost in optional_rows), name
        if "--effort" in why:
            assert not optional_rows, name


# Returns the printed plan.
def check(family):
    source = json.dumps(family)
    ran = subprocess.run([os.environ["PROGRAM"], "-"], input=source, capture_output=True, text=True)
    assert ran.returncode == ("ESSENTIAL" in ran.stdout) and not ran.stderr, ran.stderr

    family = json.loads(source, parse_float=Decimal)
    needs = {need["name"]: need for need in family["essential"] + family["optional"]}
    people = {person["name"]: person for person in family["siblings"] + [family["parent"]]}
    plan = tables.read(ran.stdout)

    occasions, hours, out_of_pocket = Counter(), Counter(), Counter()
    for name, how, *cost in plan.covered:
        need = needs[name]
        turns = {who: int(times) for who, times in re.findall(r"(\w+) x(\d+)", how)}
        paid = 1 if need["type"] == "bill" else turns.pop("hired", 0)
        occasions[name] = paid + sum(turns.values())
        if paid:
            assert how.endswith(f"charged to {need['paid_by']}"), name
            assert number(cost[0]) == paid * need["amount" if "amount" in need else "hire_price"]
            out_of_pocket[need["paid_by"]] += number(cost[0])
        for who, times in turns.items():
            assert who in need.get("only", people)
            travel = 0 if need["remote"] else people[who]["travel_hours"]
            hours[who] += times * (need["hours"] + travel)
    assert plan.total == sum(out_of_pocket.values())

    spent = sum(out_of_pocket.values())
    assert plan.unspent == sum(each["money"] for each in people.values()) - spent

    check_priority(family, plan.covered, plan.uncovered)
    for name, _, missing, _ in plan.uncovered:
        occasions[name] += int(missing.split()[0]) if " of " in missing else 1
    for name, need in needs.items():
        assert occasions[name] == need.get("times", 1), name

    for payer, payee, amount in plan.payments:
        out_of_pocket[payer] += amount
        out_of_pocket[payee] -= amount

    assert len(plan.shares) == len(people)
    for name, cash, *time in plan.shares:
        assert 0 <= number(cash.split()[0]) == out_of_pocket[name] <= people[name]["money"], name
        if time:
            assert number(time[0].split()[0]) == hours[name] <= people[name]["hours"], name
            assert number(time[1]) == hours[name] * family["hour_value"], name
            assert number(time[2]) == out_of_pocket[name] + number(time[1]), name

    return ran.stdout


for seed in range(200):
    family = make_family(seed, sibling_count=2 + seed % 3, task_count=10, bill_count=6)
    plan = check(family)
    assert "--effort" not in plan, f"the search gave up on family {seed}"

    # Whatever is carried, the rules hold and the same needs are uncovered.
    steered = check(with_carry(seed, family))
    assert tables.read(steered).uncovered == tables.read(plan).uncovered, seed

large = make_family(0, sibling_count=12, task_count=60, bill_count=1000)
check(large)
check(with_carry(0, large))

# The search gives up on an essential need in each of these. In the first two, saving money then
# frees enough to pay for it, and it used to be left unpaid all the same.
for seed, is_covered in [(199, True), (393, True), (338, False)]:
    family = make_family(seed, sibling_count=6, task_count=16, bill_count=2)
    if is_covered:
        family.update(essential=family["essential"] + family["optional"], optional=[])
    assert ("ESSENTIAL" not in check(family)) == is_covered, seed

# A plan that couldn't be written isn't a success. Only some systems have this device.
if os.path.exists("/dev/full"):
    source = json.dumps(make_family(0, sibling_count=2, task_count=3, bill_count=1)).encode()
    with open("/dev/full", "w") as full:
        command = [os.environ["PROGRAM"], "-"]
        ran = subprocess.run(command, input=source, stdout=full, stderr=subprocess.PIPE)
    assert ran.returncode == 2 and ran.stderr.startswith(b"parent-care: "), ran
