# Siblings sharing parent care

This program divides an aging parent's bills and errands among their adult children, by what each
can spare. It counts the time that they give alongside the money that they pay. Before a month
begins, it makes a plan of who does what and who pays whom. When the month is over, it settles what
really happened, and says how far ahead or behind each sibling is for the next one. It's a Stet
library, with a small command.

## A first plan
Run `stet build`, which writes the command to `tmp/main`. Then give it a household as JSON, and it
prints the plan.

```sh
tmp/main - <<'END'
{"month": "2027-01", "hour_value": 20,
 "parent": {"name": "Mom", "money": 500},
 "siblings": [{"name": "Ann", "money": 200, "hours": 20},
              {"name": "Ben", "money": 520, "hours": 4, "travel_hours": 3}],
 "essential": [{"type": "bill", "name": "Rent", "amount": 900},
               {"type": "task", "name": "Shopping", "hours": 2, "times": 4}],
 "optional": [{"type": "bill", "name": "Lift chair", "amount": 1500}]}
END
```
```text
Care plan for Mom, 2027-01

Covered needs
  Rent      charged to Mom  900.00
  Shopping  Ann x4
  Total                     900.00

Shares, with an hour worth 20.00
  Who              Cash    Hours  Time credit  Burden  Load
  Mom  500.00 of 500.00
  Ann  120.00 of 200.00  8 of 20       160.00  280.00   47%
  Ben  280.00 of 520.00   0 of 4         0.00  280.00   47%

Settling payments
  Ben pays Mom  280.00
  Ann pays Mom  120.00

Uncovered needs
  Lift chair  optional  1,500.00  not enough money

Money offered and not spent: 320.00
```

Mom's money is spent first. Ann lives nearby, so she does the shopping, and her eight hours count as
160.00. Ben pays more of the rent, so that each of them gives the same part of what they offered.
The rent comes out of Mom's account, so they both pay her.

The `-` reads standard input, and you can give a file's name instead. For a fuller month,
`tmp/main examples/february.json` prints [examples/february.txt](examples/february.txt). The exit
code is 0 if every essential need is covered, 1 if one isn't, and 2 for bad input or failed output.

## Planning a month
A household has these fields. Money and hours have up to two decimal places. An amount can be up to
1,000,000,000, and hours and `times` can be up to 744, the hours in a month.

| Field | Meaning |
|-|-|
| `month`, `hour_value` | These are the month, as `"2027-02"`, and the agreed value of a sibling's hour. |
| `parent` | The parent has a `name`, and the most `money` that they put in. |
| `siblings` | Each has a `name`, and the most `money` and `hours` that they offer. They may have `travel_hours` there and back, and an amount `carried` from last month. |
| `essential`, `optional` | Each is a list of bills and tasks, with the most important first. |
| `"type": "bill"` | A bill has a `name` and an `amount`. |
| `"type": "task"` | A task has a `name`, and the `hours` for one occasion. It may have `times` (1 by default), a `hire_price` for one occasion, `remote` if it needs no travel, and `only`, a list of the siblings who can do it. |

A bill or hired help is charged to the parent's account, unless its `paid_by` names a sibling. An
offer limits what someone is out of pocket after the settling payments. Until those are made, the
bills on their account can come to more.

The plan is made in three steps.
1. Needs are covered in order, the essential ones first. Earlier tasks are reassigned or hired out
   if that makes room for a later need. While an essential need that has a price is uncovered, the
   money that's left is *held* for it, and optional needs get none.
2. The parent's money is spent first, and the siblings' cash is split to make their loads even. A
   sibling's *burden* is their cash plus the value of their hours, with travel. Their *load* is that
   plus what they carried in, as a part of all that they offered. It can be negative or over 100%.
3. Tasks are shifted among the siblings and hired help to make the loads lighter and more even.
   Unless money is held, the parent's spare money hires help that costs less than the time that it
   saves. Dearer help is weighed against everyone's load, the parent's included. Nothing is hired if
   a sibling could do it instead, lowering someone's burden and raising nobody's.

### What the search may miss
A family of up to four siblings and ten kinds of task nearly always gets its plan in well under a
second. But fitting tasks into hours is hard, so keep these limits in mind.
- The search may give up on a need when offers are tight, most often with many siblings or with
  tasks that come up several times a day. The plan then says so, and if that need is essential, no
  optional need is covered at all. `--effort 10` searches ten times as long.
- Hundreds of tasks that barely fit can take a minute, and past about 1,000 the search can give up
  at any effort.
- Step 3 finds a good arrangement, which isn't always the best, and can depend on the order in which
  the siblings are listed. With a dozen siblings and 60 tasks, it can run out of effort and miss a
  swap that would save time or money. The plan doesn't say when that happens.
- If the search gives up on a need, amounts that are carried may change what's covered, or leave the
  loads less even than if they had been ignored when the tasks were handed out.

## Closing a month
At the end of the month, write a record of what really happened. This is the one for the household
in [examples/march.json](examples/march.json), where Ann began 200.00 ahead of Ben.

```json
{
  "month": "2027-03",
  "paid": [
    {"need": "Rent", "by": "Mom", "amount": 900},
    {"need": "Pills", "by": "Ann", "amount": 70},
    {"need": "Pills", "by": "Ann", "amount": 60},
    {"need": "Shopping", "by": "Ben", "amount": 70}
  ],
  "done": [
    {"need": "Shopping", "by": "Ann", "times": 3}
  ],
  "sent": [
    {"from": "Ben", "to": "Mom", "amount": 300}
  ]
}
```

Pass the record with `--close`, and the command prints a closing statement, with the same exit codes
as a plan. **Only the last `--close` counts.** An earlier one is ignored without a warning, so put
everyone's entries in one record.

```sh
tmp/main examples/march.json --close examples/march-record.json
```
```text
Closing statement for Mom, 2027-03

Covered needs
  Rent      Mom paid 900.00                      900.00
  Pills     Ann paid 130.00, listed at 100.00    130.00
  Shopping  Ann x3, hired x1, Ben paid 70.00      70.00
  Total                                        1,100.00

Shares, with an hour worth 20.00
  Who                Cash    Hours  Time credit  Burden  Carried  Load
  Mom    500.00 of 500.00
  Ann      0.00 of 200.00  6 of 20       120.00  120.00   200.00   53%
  Ben  600.00 of 1,000.00  0 of 10         0.00  600.00  -200.00   33%

Settling payments
  Ben pays Ann  130.00
  Ben pays Mom  100.00

Uncovered needs
  Cable  optional  50.00  not recorded

Money offered and not spent: 600.00

Carried to next month
  Ann   80.00
  Ben  -80.00
```

A record has the household's `month`, an optional [`repay`](#repaying-in-cash), and up to three
lists.

| List | Meaning |
|-|-|
| `paid` | Each entry has the `need`, who it was paid `by` (anyone in the family) and the total `amount`. For a task this is hired help, and may have `times` (1 by default). |
| `done` | Each has the `need` (a task) and who it was done `by` (a sibling). It may have `times` (1 by default) and the total `hours` with travel, which are otherwise counted as in a plan. |
| `sent` | Each has `from`, `to` and `amount`, for money that has already passed between two people in the family. |

Entries add up. They may go against `only`, `paid_by`, a listed price or the hours that someone
offered, and every hour earns credit. Cash is split as in a plan, and the settling payments allow
for what was paid and sent. Whatever is missing is listed as "not recorded".

A bill with anything paid is covered, since it may have come in lower. If the total differs from the
household's amount, the statement shows both, as it does for the pills above. A bill whose entries
add up to 0.00 is treated as having none, unless it's listed at 0.

A record is refused for the first of these mistakes that it has.
1. It's for another month, or an entry names an unknown need or person, uses a name that two needs
   share, or doesn't fit its list.
2. A task is done and hired more often than its `times`, or one visit would earn both time and cash.
   A task that has both hours and money above zero needs at least one occasion that was done and one
   that was hired. A visit's expenses, such as fuel or parking, belong in a bill of their own.
3. One sibling has over 744 hours.
4. More was paid than the whole family offered.

### Carrying forward
The statement ends with an amount for each sibling. It's what they carried in, plus their burden,
less their fair part, and then moved toward zero by any repayments. Fair parts divide the siblings'
total burden by the value of all that each offered. If those offers are worth nothing, everyone
carries out what they carried in, whatever hours they gave.

Copy each amount, without its commas, into next month's household as that sibling's `carried`. It's
positive for someone who is ahead and negative for someone who is behind, up to 1,000,000,000 either
way, and the amounts have to add up to zero. Whoever is behind then gets more of the cash and tasks,
within their offer. The amount itself is paid out only if a record asks for that.

### Repaying in cash
Give the record an amount as `repay`, which is 0 by default. Each sibling who is behind then repays
what they're behind by, up to `repay` each. They never go past the money that they offered, counting
what they contribute this month. The siblings who are ahead share the total in proportion to how far
ahead each is, and the parent takes no part. With `"repay": 50` added to March's record, the
statement ends like this.

```sh
sed 's/"month"/"repay": 50, "month"/' examples/march-record.json |
  tmp/main examples/march.json --close - | tail -n 6
```
```text
Repayments
  Ben repays Ann  50.00

Carried to next month
  Ann   30.00
  Ben  -30.00
```

If nothing is repaid, that section is left out. Repayments are made on top of the settling payments,
and change nothing in the statement but what's carried. Don't list one under `sent`, or the settling
payments will give it back.

## As a library
In your own project, run `stet add DIR family/parent_care`, where DIR is this folder.
```stet
import family/parent_care

pub fn payments(source: [u8]) -> List<Text> {
  made = parent_care.make_plan(parent_care.read(source))
  made.payments.map(payment => "{payment.from} pays {payment.to} {payment.amount}")
}

pub fn carried(household: [u8], record: [u8]) -> List<parent_care.Money> {
  parent_care.close_month(parent_care.read(household), parent_care.read_record(record)).carried_out
}
```
You can also build a `Household` or a `Record` directly. A `Plan` has `coverage`, `parent_cash`,
`shares`, `payments` and `uncovered()`, and `parent_care.text` writes it out. A `Statement` has
those, `repayments` and `carried_out`, and `parent_care.statement_text` writes it out.
[parent_care.stet](parent_care.stet) lists all that you can use.

## What's proved and what's tested
### Proved
The compiler proves these rules for every plan and statement. The claims are at the top of `make` in
[src/plan.stet](src/plan.stet) and `close` in [src/statement.stet](src/statement.stet).
- Contributions equal the covered bills and hired help to the cent, or in a statement what was
  recorded as paid. The parent's go first, and nobody contributes more money than they offered.
- A sibling's time credit is the value of the hours that they're given or that are recorded for
  them, to the nearest cent. No sibling contributes cash while another who has money left has a
  lighter load, give or take a cent each.
- The settling payments leave everyone out of pocket by exactly their contribution. Each is above
  zero, and nobody both sends and receives one.
- In a statement, whatever isn't recorded is uncovered, and a bill that's listed above 0 is covered
  exactly when some money was paid for it. A task earns both time and cash only if one occasion was
  done and another hired, though an entry with `times` of 0 can then add more of either.
- The amounts to carry add up to zero, and they and the repayments are worked out as described
  above, give or take a cent each in the proportions. With every payment and repayment made, no
  sibling is out of pocket by more than they offered.
- Once its JSON is read, a household is refused exactly when two people share a name, `paid_by`
  names someone outside the family, `only` names someone who isn't a sibling, or what's carried
  doesn't add up to zero. A record is refused exactly when it has one of the mistakes above.
- Once a plan or a statement is printed, the exit code is 0 exactly when every essential need is
  covered.

### Checked on every call
The search isn't proved, so each plan is checked against these rules, and a bug that broke one would
stop the program. It's proved that no plan is returned without passing.
- Nobody has more hours than they offered, and the spending is within what was offered.
- Each occasion is counted once, as done, paid for or uncovered, and only in a way that the need's
  `only` and price allow.
- Optional needs never displace an essential one. No money is spent on them while it's held, and
  they get nothing at all once the search has given up on an essential need.
- No uncovered need would fit in what's left and isn't held back, with the other tasks where they
  are. For an essential need, that's so even with every optional need dropped.
- Unless money is held, no sibling has an occasion that the parent's unspent money could hire for
  less than that sibling's time is worth.

### Only tested
- Plans for small families are compared with a model that tries everything. It checks that needs are
  covered in their order, that no rearranging would fit in one that's said to have no room, and that
  the reasons are right. It also checks that the least is spent while money is held, and that no
  hours or money could be saved for free.
- Who does which task is only tested, and the proofs would allow one sibling to do it all within
  their offer. On small families, about 99 plans in 100 come close to the best balance.
- Tests on small families show that needless help isn't hired, that cheap help which relieves the
  siblings is hired even when the parent can pay only a part, and that carrying an amount neither
  changes what's covered nor makes a plan worse.
- Printed statements are compared with a model over runs of several months. That covers who gets an
  odd cent, the order of the repayments, and who is shown as paying for each need.
- Other tests cover reading the JSON, the printed text, the messages and which mistake is named
  first, `--effort`, the library's use from another project, and the examples on this page. That no
  valid household or record stops the program is also only tested.

Run `stet prove` and `stet test --scripts` to check all of this. [NOTES.md](NOTES.md) has the rules
that every change has to keep, and some finer points that aren't given here.
