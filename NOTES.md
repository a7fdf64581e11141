# Notes

## Open questions for the owner
None.

## Rules that must always hold
1. Whatever is carried, nobody is asked for more money or more hours than they offered, and that
   includes the parent. A sibling's contribution and repayments count together. A statement credits
   the hours that were really given, even beyond the offer.
2. What everyone contributes adds up to the covered bills and hired help, to the cent. In a
   statement, that's what was really paid.
3. Each visit is made by one sibling, or hired, or listed as uncovered. It's never credited as both
   time and cash, so in a statement a task earns both only if one occasion was done and another
   hired. In a plan, a task with `only` goes to no other sibling.
4. In a plan, optional spending never displaces an essential need. No essential need is left
   uncovered that would fit in the hours or money that the other essential needs leave.
5. After the settling payments, everyone is out of pocket by exactly their contribution, counting in
   a statement what they paid, sent and received. Each payment is above zero, and goes straight from
   someone who owes to someone who is owed.
6. Nobody pays cash toward the bills while a sibling who has money left has a lighter load. A load
   is the burden plus what's carried, as a part of what they can spare.
7. The amounts carried into a month add up to zero, and so do those carried out of it, to the cent.
8. What's carried doesn't change which needs a plan covers, unless the search gave up. It's paid
   out only by a repayment, and never makes work or spending that could be saved for free, as far as
   the search's effort reaches.
9. A repayment moves each sibling's carried amount toward zero by exactly what they repay or are
   repaid, and never past it. Each is above zero, and goes straight from a sibling who's behind to
   one who's ahead.
10. Repayments come on top of the settling payments, and pay no bill. They change nothing in a
    statement but what's carried to next month.
11. With amounts carried, a plan does at least as well as leaving the tasks where they'd be with
    nothing carried, unless the search gave up on a need. Both are judged with the amounts carried,
    by how light and even the loads are. Hiring more cheap help doesn't count as doing worse.
12. Unless money is held, no sibling is given an occasion that the parent's unspent money could hire
    for less than that sibling's time is worth, with travel.
13. Whatever is carried, no occasion is hired if a sibling who may do it has the hours left, and
    doing it would lower someone's burden and raise nobody's. The parent's cash counts as a burden.
14. In a statement, a bill that's listed above 0 is covered only if some money was paid for it.

## Other rules
- A plan pays a bill whole or not at all. To allow installments, list them as separate bills.
- Nobody is paid for time, except by a repayment. It lowers the cash that a sibling owes, as far as
  zero.
- Each sibling who's behind repays as much as they can, up to the record's `repay`. Those who are
  ahead share the total by how far ahead each is, with odd cents as for cash.
- Who repays whom is chosen as for the settling payments, the largest amounts first. The lines are
  listed in the household's order, by who repays and then by who is repaid.
- A statement prints the exact amount to carry, even above 1,000,000,000, which next month's
  household refuses.
- A sibling who is behind may pay for dear help that relieves someone else.
- A plan doesn't say when it ran out of effort while balancing, which can leave a saving unmade.
- While an essential need that has a price is uncovered, the money that's left is held, even if it's
  too little to pay for that need.
- An essential need that can't be covered doesn't stop later essential ones from being covered, even
  if that uses money that it was short of. A task may be covered for only some of its occasions.
- While an essential need that has a price is uncovered, as little as possible is spent on hired
  help, and optional needs get only spare hours or help that's free. If the search for the cheapest
  arrangement gives up, the cheapest that it found is used, and the plan doesn't say so.
- While money is held, an uncovered optional need is listed as held back if it has a price, even one
  that the family couldn't meet. If it has none, it's listed as short of hours, even if hiring out
  another task would free them.
- If the search gives up on an essential need, no optional need is covered at all.
- A need that the search gave up on still gets any hours or money that later rearranging frees.
- Help is cheap if it costs less than the time of the sibling who would do it, even by a fraction of
  a cent. If the parent has money for only a part of an occasion, the siblings' loads alone decide
  whether it's hired.
- Whether to hire dear help is decided by the loads, the parent's included. So the more money that's
  spare, the more may be paid for help, even beyond the value of the time that it saves.
- Each person's money limit, the parent's too, is on what they're out of pocket after settling.
  Bills that the family charges to their account may come to more until then.
- Each occasion of a task is its own trip, and is done whole by one person. No dates are chosen.
- If siblings are equally due an odd cent, it goes to the one who is listed first. Loads are
  compared in steps of one part in 2^47, so two that fall in the same step count as equal.
- Two people can't have the same name, even in different case. `paid_by` and `only` have to spell a
  name exactly, and an unknown field is refused.
- A sibling who offers nothing has no load and no fair part. They keep what they carried in, plus
  the value of any hours that they gave, less what they're repaid.
- A load is shown to the nearest percent, and a half is rounded away from zero.
- A record has to spell needs and people exactly. It's refused if it gives `times` for a bill, or
  has someone send money to themselves.
- A record's amounts, `hours` and `times` may be 0. An entry with `times` of 0 adds its money or
  hours and no occasion, as when two people split the price of one hired visit.
