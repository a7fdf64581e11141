# Siblings sharing parent care

Divides an aging parent's bills and errands among their adult children by what each can spare, and
counts time given alongside money paid. It gives the month's plan, the payments that settle it and
the needs that are left uncovered. At the end of the month, it settles what really happened and
carries the difference forward. It's a Stet library, with a small command.

    stet build
    tmp/main examples/february.json

That prints [examples/february.txt](examples/february.txt). Give `-` to read standard input. The
exit code is 0 if every essential need is covered, 1 if one isn't, and 2 for bad input or failed
output.

## Describing a month
Start from [examples/february.json](examples/february.json). Money and hours have up to two decimal
places. An amount can be up to 1,000,000,000, and hours and `times` up to 744, the hours in a month.

| Field | Meaning |
|-|-|
| `month`, `hour_value` | The month, as `"2027-02"`, and the agreed value of a sibling's hour |
| `parent` | `name`, and the most `money` that they put in |
| `siblings` | `name`, the most `money` and `hours` that they offer, any `travel_hours` there and back, and any amount `carried` from last month |
| `essential`, `optional` | Bills and tasks, with the most important first |
| a `"type": "bill"` | `name` and `amount` |
| a `"type": "task"` | `name`, and the `hours` for one occasion. It may have `times` (1 by default), `hire_price` for one occasion, `remote` if it needs no travel, and `only`, a list of the siblings who can do it |

A bill or hired help is charged to the parent's account, unless its `paid_by` names a sibling.

## How the plan is made
1. Needs are covered in order, the essential ones first. Earlier tasks are reassigned or hired out
   if that makes room for a later need.
2. The parent's money is spent first. A sibling's *burden* is their cash plus the value of their
   hours, travel included. Their *load* is that plus what they carried in, as a part of all that
   they offered, so it can be negative or over 100%. Cash is split to make the loads even.
3. Tasks are shifted among the siblings and hired help while that makes the loads lighter or more
   even. Then a search saves any hours or money that it can without asking more of anyone. This
   finds a good arrangement, which isn't always the best, and can depend on the siblings' order.
   - Help that costs less than the time that it saves, with travel, is never passed over to spare
     the parent's money, unless that's held for an uncovered essential need. Dearer help is weighed
     against the parent's load too.
   - Nothing is hired if a sibling who may do it has the hours left, and doing it would lower
     someone's burden and raise nobody's. The parent's cash counts as a burden here.
   - With amounts carried, the tasks are also arranged as if nothing were, and the plan does at
     least as well as leaving them there, unless the search gave up on a need.

Fitting tasks into hours is a hard search. Random families of up to four siblings and ten kinds of
task nearly always get an exact answer in well under a second. When offers are tight, the search may
give up on a need, as it did for 3 of 6,000 such families, and for 20 of 400 with six siblings and
16 tasks. With tasks that come up several times a day, it was about 1 in 100. The plan then says so,
and `--effort 10` searches ten times as long. Hundreds of tasks that barely fit can take a minute,
and past about 1,000 the search can give up at any effort. Step 3 can run out of effort too, without
saying so. With 12 siblings and 60 tasks, it missed a swap that would save time or money in 7 of 25
plans, and in 11 of 25 with amounts carried. It missed none with six siblings and 16 tasks.

## Closing a month
    tmp/main examples/march.json --close examples/march-record.json

That prints the closing statement in [examples/march.txt](examples/march.txt), with the same exit
codes as a plan. The [record](examples/march-record.json) says what really happened. It has the
household's `month`, an optional [`repay`](#repaying-in-cash), and up to three lists:

| List | Each entry |
|-|-|
| `paid` | `need`, `by` (anyone in the family) and the total `amount`. For a task this is hired help, with `times` (1 by default) |
| `done` | `need` (a task), `by` (a sibling), `times` (1 by default) and the total `hours` with travel. Without `hours`, they're counted as in a plan |
| `sent` | `from`, `to` and `amount`, for money that has already passed between two people in the family |

Entries add up. They may go against `only`, `paid_by`, a listed price or the hours that someone
offered, and every hour earns credit. Cash is split as in a plan, and the settling payments allow
for what was paid and sent. Whatever is missing is "not recorded".

A bill with anything paid is covered, since it may have come in lower. If the total differs from the
household's amount, that amount follows who paid, as in "Ann paid 130.00, listed at 100.00". A bill
whose entries add up to 0.00 is treated as having none, unless it's listed at 0.

A record is refused if it's for another month, names an unknown need or person, or uses a name that
two needs share. It's also refused if a task is done and hired more often than its `times`, if one
sibling has over 744 hours, or if more was paid than the whole family offered.

One visit can't earn both time and cash. If a task has both hours and money above zero in total, the
record is refused unless at least one occasion is recorded as done and one as hired. A visit's
expenses, such as fuel or parking, belong in a bill of their own.

### Carrying forward
The statement ends with an amount for each sibling: what they carried in, plus their burden, less
their fair part, and then moved toward zero by any repayments. Fair parts divide the siblings' total
burden by the value of all that each offered. If those offers are worth nothing, everyone carries
out what they carried in.

Copy each amount, without its commas, into next month's household as that sibling's `carried`. It's
positive for someone who is ahead and negative for someone who is behind, up to 1,000,000,000 either
way, and the amounts have to add up to zero. Whoever is behind then gets more of the cash and tasks,
within their offer. The amount itself is paid out only if a record asks for that.

### Repaying in cash
Give the record an amount such as `"repay": 150`, which is 0 by default. Each sibling who is behind
then repays what they're behind by, up to `repay` each. They never go past the money that they
offered, counting what they contribute this month. The siblings who are ahead share the total in
proportion to how far ahead each is, and the parent takes no part.

    Repayments
      Ben repays Ann  150.00
      Cy repays Ann   150.00

This section comes just before "Carried to next month", which shows what's left. If nothing is
repaid, it's left out. Repayments are made on top of the settling payments, and change nothing else
in the statement. Don't list one under `sent`, or the settling payments will give it back.

## As a library
In your own project, run `stet add DIR family/parent_care`, where DIR is this folder.
```stet
import family/parent_care

pub fn payments(source: [u8]) -> List<Text> {
  made = parent_care.make_plan(parent_care.read(source))
  made.payments.map(payment => "{payment.from} pays {payment.to} {payment.amount}")
}

pub fn carried(household: [u8], record: [u8]) -> List<parent_care.Money> {
  parent_care.close_month(parent_care.read(household), parent_care.read_record(record)).carried_out
}
```
You can also build a `Household` or a `Record` directly. A `Plan` has `coverage`, `parent_cash`,
`shares`, `payments` and `uncovered()`, and `parent_care.text` writes it out. A `Statement` has
those, `repayments` and `carried_out`, and `parent_care.statement_text` writes it out.
[parent_care.stet](parent_care.stet) lists all that you can use.

## What's proved
Once its file is read, a household is refused exactly when two people share a name, `paid_by` names
someone outside the family, `only` names someone who isn't a sibling, or what's carried doesn't add
up to zero. These hold for every plan, whatever is carried:
- Contributions equal the covered bills and hired help, to the cent, and the parent's go first.
- Nobody, the parent included, contributes more money than they offered, or less than nothing. Until
  the payments are made, the bills that are charged to someone's account can come to more.
- A sibling's time credit is the value of the tasks that they're given, with travel, to the nearest
  cent. Hired help earns nobody any time.
- No sibling contributes cash while another who has money left has a lighter load, give or take a
  cent each.
- After the settling payments, everyone is out of pocket by exactly their contribution.
- Each payment is above zero, and goes from someone who owes to someone who is owed. Nobody both
  sends and receives, or sends more in all than they offered.
- `uncovered()` lists just the needs that have an uncovered occasion.

Once both files are read, closing a month is refused exactly when the household would be, or for a
reason in "Closing a month", or for an entry that doesn't fit its form. These hold for every
statement:
- Contributions equal what the record lists as paid, to the cent, and the parent's go first. Nobody
  contributes more money than they offered, or less than nothing.
- A sibling's time credit is the value of all their recorded hours, to the nearest cent, and cash is
  split as evenly as in a plan.
- Whatever isn't recorded as done or paid for is uncovered. A bill is covered exactly when some
  money was paid for it, even less than its amount. One that's listed at 0 needs only an entry.
- No task is recorded more often than its `times`, and a task earns both time and cash only if one
  occasion is recorded as done and another as hired. An entry with `times` of 0 isn't counted, so
  with one of each, it can still add hours or money to that task.
- After the settling payments, and what was already paid and sent, everyone is out of pocket by
  exactly their contribution. Each settling payment is above zero, and nobody both sends and
  receives one.
- The amounts carried to next month add up to zero. Before repayments, each is what was carried in,
  plus the burden, less a fair part, and any two fair parts are in proportion to the offers, give or
  take a cent each. If the offers are worth nothing, each is what was carried in.
- Each amount then moves toward zero by exactly what that sibling repays or is repaid, and never
  past it. Each repayment is above zero, and goes from a sibling who is behind to one who is ahead.
- A sibling who is behind repays all that they're behind by, but no more than `repay`, and no more
  than the money that they offered less their contribution.
- Any two who are ahead are repaid in proportion to how far ahead each is, give or take a cent each.
- With the settling payments and repayments all made, no sibling is out of pocket by more than they
  offered.
- `repay` doesn't change the needs that are covered, the shares or the settling payments.

Once the command has printed a plan or a statement, its exit code is 0 if every essential need is
covered, and 1 if not, whatever the reason. It multiplies the search's effort by `--effort`.

### Checked on every call
The search isn't proved, so its answer is checked, and a bug that broke one of these rules would
stop the program. It's proved that no plan is returned unless:
- Nobody has more hours than they offered, and the spending is within what was offered.
- Each occasion of each need is counted once: done by a sibling, paid for, or uncovered. A need has
  a reason exactly when some of it is uncovered.
- A task with `only` goes to no other sibling, though it may be hired out. A task with no price
  isn't hired out, and nobody works off a bill.
- Each essential need is covered as fully as it was before the optional needs were looked at.
- No uncovered essential need would fit in the hours or money that are left, even with every
  optional need dropped.
- Optional needs get no money while an essential need with a price is uncovered, and get nothing at
  all if the plan says that the search gave up on an essential need. That the held money isn't used
  to hire out an essential task, to free hours for an optional one, is only tested.
- Unless it's held back in one of those ways, no uncovered optional need would fit in what's left.
- Unless an essential need with a price is uncovered, no sibling has an occasion that the parent's
  unspent money could hire for less than that sibling's time is worth.

"Would fit" means with the other tasks left where they are. Whether moving them would make room is
only tested.

### Only tested
- That no sound household or record stops the program, at one of those checks or elsewhere.
- Against a model that tries everything, on small families: that needs are covered in their order,
  that no rearranging would fit in a need that's said to have no room (short of spending money
  that's held), that the reasons are the right ones, that the least is spent while money is held,
  and that no hours or money could be saved without adding to someone's hours or to the spending.
- Who does which task, and what's hired. The proofs would allow one sibling to do it all, within
  their offer. On small families, about 99 plans in 100 come close to the best balance.
- On small families, that cheap help is also hired when the parent can pay only a part, if that
  lowers a sibling's burden and raises no other's, and that nothing is hired where a sibling's doing
  it would only lower burdens.
- That what's carried doesn't change which needs are covered, unless the search gave up, and that on
  small families it leaves no hours or money that could be saved for free.
- On small families, that a plan with amounts carried does as well as leaving the tasks where they'd
  be with none. It may not if the search gave up on a need.
- Who gets an odd cent, the order of the repayments, and a statement's list of who did and who paid
  what for each need, with a bill's listed amount. Printed statements are compared with a model,
  over runs of several months.
- That a higher `--effort` finds more, and that another project can add the library and call it.
- Reading the JSON, the printed plan and statement, and the messages and exit code for bad input or
  failed output.
