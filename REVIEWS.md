# Reviews

## 2027-01-09, at 9a26c9b
Two small bugs, both in who does which task when an amount is carried. I saw no panic, no money that
didn't add up, and nothing wrong in a statement or its repayments.

### What I tried
- 30,000 small families against a brute-force model of which needs are covered, and they all agreed.
  Each was also planned without its carried amounts, and the burdens compared.
- 20,000 households with values at the limits, 12,000 tight ones of up to six siblings and 16 tasks,
  and 120 that list each day's tasks separately. The slowest took 7 s.
- By hand: `repay` at its limits and in odd spellings, no siblings, offers of nothing, repeated
  entries, `times` of 0, repeated JSON keys, cut and doubled files, other encodings, names that look
  alike or hold control characters, and calling the library from another project.

### Bugs
**1. Carrying an amount can give less to the sibling who's behind, and more to the one who's ahead.**
```json
{"month": "2027-03", "hour_value": 20, "parent": {"name": "Mom", "money": 0},
 "siblings": [
  {"name": "Ben", "money": 0, "hours": 6, "carried": -300},
  {"name": "Ann", "money": 1000, "hours": 6, "travel_hours": 2, "carried": 300}],
 "essential": [
  {"type": "task", "name": "Doctor", "hours": 2},
  {"type": "task", "name": "Shopping", "hours": 1.5, "times": 8, "hire_price": 77}]}
```
- Right: Ben gives all 6 hours (Shopping x4), and Ann does Doctor and pays 308.00, for burdens of
  120.00 and 388.00. That's the plan with nothing carried, and with these amounts if Ann is listed
  first. README.md says "Whoever is behind then gets more of the cash and tasks, within their offer."
  It allows a plan that isn't the best, but here carrying works in the wrong direction.
- Seen: Ben gives 5 hours, and Ann pays 385.00, for burdens of 100.00 and 455.00. The family spends
  77.00 more, and the loads are further apart. It's the same with 100 or 1,000 carried.
- Of the 30,000 families, being behind lowered that sibling's burden in 45, and being ahead raised
  it in 13.

**2. A sibling who's behind pays for help that only replaces cheaper time of their own.**
```json
{"month": "2027-03", "hour_value": 20, "parent": {"name": "Mom", "money": 0},
 "siblings": [
  {"name": "Ann", "money": 400, "hours": 10, "carried": 100},
  {"name": "Ben", "money": 10000, "hours": 1, "carried": -100}],
 "essential": [{"type": "task", "name": "Lawn", "hours": 1, "hire_price": 22, "only": ["Ben"]}]}
```
- Right: Ben does Lawn, in an hour that's worth 20.00. NOTES.md says that a sibling who's behind may
  pay for dear help, "but not for help that only replaces cheaper time of their own".
- Seen: Lawn is hired, and Ben pays 22.00 and gives no hours. If he offers 1,000,000, it's hired at
  100.00. I saw this only where the money offered was large beside the price. Another line of
  NOTES.md lets spare money buy help beyond the value of the time, so the owner may prefer to drop
  this promise.

### For the owner to decide
README.md or NOTES.md gives each of these, so none is a bug, but each could hurt a family. An hour
is worth 20 throughout.
1. **Should a bill that's paid in part count as covered?** With Rent of 900 recorded as paid 0.00,
   the statement lists nothing as uncovered and exits with 0. It doesn't show the 900 anywhere. An
   entry that's pasted twice is as quiet: Rent becomes 1,800.00, and the siblings owe Mom 800.00.
2. **Should `times: 0` let one visit earn both time and cash?** Doctor comes up once. Record it as
   hired for 60, and add that Ann did it 0 times in 30 hours. She gets 600.00 of credit, and with
   `repay` is paid 400.00, while Doctor's line shows only the hired help. SPEC.md says that a task
   is never credited as both.
3. **Should there be a limit on dear help?** Ben is 1,000 behind and offers 1,000 and no hours. He's
   asked to pay 900.00 for one hour of Lawn, though Ann has 10 hours free. With nothing carried, if
   Mom offers 20,000, she pays 150.00 an hour for three of four hours that Ann, offering 10 hours
   and no money, could give.
4. **Should a repayment stop at the offer?** This is the open question in NOTES.md. If Cy offers 50
   hours and no money and does nothing, he's 200.00 behind. With `repay` of 1,000 there's no
   Repayments section, and nothing says why.
5. **Should a repayment that's been made have a place in the record?** In the ticket's case 1, list
   Cy's 160.00 to Ann under `sent` and close again. The statement says both "Ann pays Cy 160.00" and
   "Cy repays Ann 160.00", so a family that follows only the settling payments undoes it.
6. **Should hours count when no sibling offered anything?** If Ann gives 18 hours and Ben 12, all
   three carry 0.00, and that time is forgotten. README.md says so, but NOTES.md says that someone
   who offers nothing keeps the value of their hours.
7. **Should a plan warn that someone has to advance more than they offered?** Rent of 900 is charged
   to Ann, who offered 0, and she's out 900.00 until Ben pays her.
8. **Should a month that cost more than was offered be closable?** One cent over, and there's no
   statement until someone's offer is raised, which also changes the fair parts.

## 2027-01-09, second review, at f55db40
One more bug, in when help is hired. The code hasn't changed, so the two above still stand. I saw no
panic, no money that didn't add up, and no need wrongly said to have no room.

### What I tried
- Changing one thing and comparing the plans: the siblings' order in 8,000 everyday families, and
  the parent's offer in 7,400. The order never changed which needs were covered.
- 2,000 families for 12 months each, recording each plan as made and carrying the amounts forward,
  with and without `repay`. Every statement had its plan's shares, payments and exit code.
- 6,000 households built from a known arrangement, with no hour or cent to spare. All were covered
  but one, where the plan said that the search gave up.
- 1,200 tight households, with 60 small bills, tasks listed by the week, identical siblings or a
  currency with large numbers. The slowest took 12 s, and 106 s with `--effort 10`.
- By hand: odd numbers and months, nulls, misplaced fields and deep nesting in a household; folders,
  links, pipes and swapped files; a full disk; and the library's largest effort.

### Bug
**When the parent offers a little more, cheap help can be dropped, and every sibling gives more.**
```json
{"month": "2027-03", "hour_value": 20, "parent": {"name": "Mom", "money": 1000},
 "siblings": [
  {"name": "Ann", "money": 1000, "hours": 60},
  {"name": "Ben", "money": 1000, "hours": 60}],
 "essential": [
  {"type": "bill", "name": "Rent", "amount": 900},
  {"type": "task", "name": "Dialysis", "hours": 5, "times": 12, "hire_price": 60}]}
```
- Right: all 12 are hired, since 60.00 saves time worth 100.00. Mom pays her 1,000.00, and each
  sibling's burden is 310.00. If Mom offers only 900, the program does hire all 12, for burdens of
  360.00, so her extra 100 shouldn't leave them above that. README.md says that the parent's money
  is spent first. NOTES.md counts her load, but says that "the more money that's spare, the more
  may be paid for help", and here it works the other way.
- Seen: nothing is hired, and Mom's extra 100.00 is unspent. Ann and Ben each give 30 hours, for
  burdens of 600.00. It's the same with `--effort 1000`, and if Mom offers 940 or 2,000. If she
  offers 3,000, the burdens are still 500.00.
- In 71 of 6,102 fully covered families where the parent offered money, every sibling's burden fell
  when that offer was cut by 200.

### For the owner to decide
None of these is a bug, but each could hurt a family.
1. **Should the siblings' order matter this much?** README.md says that it can matter. An hour is
   worth 25, and Mom offers 1,200. Ann, Ben and Cy each offer 500 and 70 hours, and Cy travels 1.
   The needs are Rent (800), Pills (0.25 hours, 40 times) and Weekend (48 hours, twice, 600 to
   hire). Listed in that order, each has a burden of 350.00. Listed as Ann, Cy, Ben, nothing is
   hired, and they have 250.00, 1,225.00 and 1,200.00. Reversing the order moved someone's load by
   over 10 points in 128 of the 8,000 families.
2. **Should there be a limit on travel, for a sibling who's behind?** An hour is worth 20. Ann is
   1,000 ahead, and offers 20 hours. Ben is 1,000 behind, offers 500 and 40 hours, and travels 6.
   Pills takes 0.25 hours, 20 times. Ben is sent six times, so he gives 37.5 hours to save Ann 1.5.
   With nothing carried, Ann does it all.
3. **Should money be held for an essential task that has no price, if hiring out another would make
   room?** Ann offers 90 and 3 hours. Bath (2 hours, 100 to hire) and Doctor (3 hours) are
   essential. Doctor is uncovered because "nobody who can do it has the hours", and 80.00 goes to
   optional Cable. Nothing says that 10.00 more would cover Doctor.
4. **Should a second `--close` be refused?** With `--close ben.json --close ann.json`, only the last
   record is used, with no warning. If Ben's has just an optional bill that he paid, the statement
   leaves his money out, lists the bill as not recorded, and exits with 0.
5. **Should the library check that a plan belongs to the household that it's printed with?** Make
   the plan for examples/march.json, and pass it to `text` with the two siblings swapped. It gives
   Ann's three trips to Ben, and says that he pays "610.00 of 200.00".
