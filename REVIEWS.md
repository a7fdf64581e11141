# Reviews

## 2027-01-09, at 9a26c9b
Two small bugs, both in who does which task when an amount is carried. I saw no panic, no money that
didn't add up, and nothing wrong in a statement or its repayments.

### What I tried
- 30,000 small families against a brute-force model of which needs are covered, and they all agreed.
  Each was also planned without its carried amounts, and the burdens compared.
- 20,000 households with values at the limits, 12,000 tight ones of up to six siblings and 16 tasks,
  and 120 that list each day's tasks separately. The slowest took 7 s.
- By hand: `repay` at its limits and in odd spellings, no siblings, offers of nothing, repeated
  entries, `times` of 0, repeated JSON keys, cut and doubled files, other encodings, names that look
  alike or hold control characters, and calling the library from another project.

### Bugs
**1. Carrying an amount can give less to the sibling who's behind, and more to the one who's ahead.**
```json
{"month": "2027-03", "hour_value": 20, "parent": {"name": "Mom", "money": 0},
 "siblings": [
  {"name": "Ben", "money": 0, "hours": 6, "carried": -300},
  {"name": "Ann", "money": 1000, "hours": 6, "travel_hours": 2, "carried": 300}],
 "essential": [
  {"type": "task", "name": "Doctor", "hours": 2},
  {"type": "task", "name": "Shopping", "hours": 1.5, "times": 8, "hire_price": 77}]}
```
- Right: Ben gives all 6 hours (Shopping x4), and Ann does Doctor and pays 308.00, for burdens of
  120.00 and 388.00. That's the plan with nothing carried, and with these amounts if Ann is listed
  first. README.md says "Whoever is behind then gets more of the cash and tasks, within their offer."
  It allows a plan that isn't the best, but here carrying works in the wrong direction.
- Seen: Ben gives 5 hours, and Ann pays 385.00, for burdens of 100.00 and 455.00. The family spends
  77.00 more, and the loads are further apart. It's the same with 100 or 1,000 carried.
- Of the 30,000 families, being behind lowered that sibling's burden in 45, and being ahead raised
  it in 13.

**2. A sibling who's behind pays for help that only replaces cheaper time of their own.**
```json
{"month": "2027-03", "hour_value": 20, "parent": {"name": "Mom", "money": 0},
 "siblings": [
  {"name": "Ann", "money": 400, "hours": 10, "carried": 100},
  {"name": "Ben", "money": 10000, "hours": 1, "carried": -100}],
 "essential": [{"type": "task", "name": "Lawn", "hours": 1, "hire_price": 22, "only": ["Ben"]}]}
```
- Right: Ben does Lawn, in an hour that's worth 20.00. NOTES.md says that a sibling who's behind may
  pay for dear help, "but not for help that only replaces cheaper time of their own".
- Seen: Lawn is hired, and Ben pays 22.00 and gives no hours. If he offers 1,000,000, it's hired at
  100.00. I saw this only where the money offered was large beside the price. Another line of
  NOTES.md lets spare money buy help beyond the value of the time, so the owner may prefer to drop
  this promise.

### For the owner to decide
README.md or NOTES.md gives each of these, so none is a bug, but each could hurt a family. An hour
is worth 20 throughout.
1. **Should a bill that's paid in part count as covered?** With Rent of 900 recorded as paid 0.00,
   the statement lists nothing as uncovered and exits with 0. It doesn't show the 900 anywhere. An
   entry that's pasted twice is as quiet: Rent becomes 1,800.00, and the siblings owe Mom 800.00.
2. **Should `times: 0` let one visit earn both time and cash?** Doctor comes up once. Record it as
   hired for 60, and add that Ann did it 0 times in 30 hours. She gets 600.00 of credit, and with
   `repay` is paid 400.00, while Doctor's line shows only the hired help. SPEC.md says that a task
   is never credited as both.
3. **Should there be a limit on dear help?** Ben is 1,000 behind and offers 1,000 and no hours. He's
   asked to pay 900.00 for one hour of Lawn, though Ann has 10 hours free. With nothing carried, if
   Mom offers 20,000, she pays 150.00 an hour for three of four hours that Ann, offering 10 hours
   and no money, could give.
4. **Should a repayment stop at the offer?** This is the open question in NOTES.md. If Cy offers 50
   hours and no money and does nothing, he's 200.00 behind. With `repay` of 1,000 there's no
   Repayments section, and nothing says why.
5. **Should a repayment that's been made have a place in the record?** In the ticket's case 1, list
   Cy's 160.00 to Ann under `sent` and close again. The statement says both "Ann pays Cy 160.00" and
   "Cy repays Ann 160.00", so a family that follows only the settling payments undoes it.
6. **Should hours count when no sibling offered anything?** If Ann gives 18 hours and Ben 12, all
   three carry 0.00, and that time is forgotten. README.md says so, but NOTES.md says that someone
   who offers nothing keeps the value of their hours.
7. **Should a plan warn that someone has to advance more than they offered?** Rent of 900 is charged
   to Ann, who offered 0, and she's out 900.00 until Ben pays her.
8. **Should a month that cost more than was offered be closable?** One cent over, and there's no
   statement until someone's offer is raised, which also changes the fair parts.
