# Notes

## Open questions for the owner
- **Can part of a bill be paid?** Here it can't, since half a premium often buys nothing. To allow
  installments, list them as separate bills.
- **Is a sibling ever paid for time?** Here not. Time lowers the cash that a sibling owes, as far as
  zero, and the rest is evened out by who does which task.
- **May leftover money go to optional needs while an essential one is uncovered?** Here it may not,
  if that need has a price, even though the leftover is too little to pay for it.
- **May help be hired for more than the time that it saves is worth?** Here it may, if that evens
  the loads. If the parent can spare 3,000 and Ann offers 10 hours at 25, two of four two-hour jobs
  are hired out at 150 each. The alternative is to pay over the hour's value only for lack of hours.
- **May someone have to advance more than they offered?** Here they may. A sibling who offers
  nothing can have rent of 900 charged to their account, and wait to be repaid. The alternative is
  to warn of it, or to have the others pay first.
- **Should the plan say when it isn't sure that it spends the least?** Here it doesn't. While money
  was held, 3 of 1,000 random families spent more than a higher effort did, at worst 12 in 3,588.
  Saying so would add a warning to some plans that are already the cheapest.
- **Should an optional need's reason say whether it would fit if no money were held?** Here it
  doesn't. A chair for 1,500 is "held back" when only 100 is held, and "nobody has the hours" for a
  walk that hiring out the lawn would make room for. Telling these apart takes a second search.
- **Does anyone list over 1,000 separate tasks?** Here it's assumed not. Past that, the plan can
  suggest a higher `--effort` that won't help. Using `times` for repeated tasks avoids it.

## Rules that must always hold
1. Nobody is asked for more money or more hours than they offered, and that includes the parent.
2. What everyone contributes adds up to the covered bills and hired help, to the cent.
3. Each visit is made by one sibling, or hired, or listed as uncovered. It's never credited as both
   time and cash, and a task with `only` goes to no other sibling.
4. Optional spending never displaces an essential need. No essential need is left uncovered that
   would fit in the hours or money that the other essential needs leave.
5. After the settling payments, everyone is out of pocket by exactly their contribution. Each
   payment is above zero, and goes straight from someone who owes to someone who is owed.
6. Nobody pays cash while a sibling who has money left carries a lighter load for what they can
   spare.

## Other rules
- An essential need that can't be covered doesn't stop later essential ones from being covered, even
  if that uses money that it was short of. A task may be covered for only some of its occasions.
- While an essential need that has a price is uncovered, as little as possible is spent on hired
  help, and optional needs get only spare hours or help that's free. If the search for the cheapest
  arrangement gives up, the cheapest that it found is used, and the plan doesn't say so.
- While money is held, an uncovered optional need is listed as held back if it has a price, even one
  that the family couldn't meet. If it has none, it's listed as short of hours, even if hiring out
  another task would free them.
- If the search gives up on an essential need, no optional need is covered at all.
- A need that the search gave up on still gets any hours or money that later rearranging frees.
- Whether to hire is decided by the loads, the parent's included. So the more money that's spare,
  the more may be paid for help, even beyond the value of the time that it saves.
- Each person's money limit, the parent's too, is on what they're out of pocket after settling.
  Bills that the family charges to their account may come to more until then.
- Each occasion of a task is its own trip, and is done whole by one person. No dates are chosen.
- If siblings are equally due an odd cent, it goes to the one who is listed first.
- Two people can't have the same name, even in different case. `paid_by` and `only` have to spell a
  name exactly, and an unknown field is refused.
