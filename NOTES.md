# Notes

## Rules that must always hold
1. Nobody is asked for more money or more hours than they offered, and that includes the parent. A
   sibling's contribution and repayments count together. A statement credits the hours that were
   really given, even beyond the offer.
2. What everyone contributes adds up to the covered bills and hired help, to the cent. In a
   statement, that's what was really paid, and a bill that's listed above 0 is covered only if some
   money was paid for it.
3. Each visit is made by one sibling, or hired, or listed as uncovered. It's never credited as both
   time and cash, so in a statement a task earns both only if one occasion was done and another
   hired. In a plan, a task with `only` goes to no other sibling.
4. In a plan, optional spending never displaces an essential need. No essential need is left
   uncovered that would fit in the hours or money that the other essential needs leave.
5. After the settling payments, everyone is out of pocket by exactly their contribution, counting in
   a statement what they paid, sent and received. Each payment is above zero, and goes straight from
   someone who owes to someone who is owed.
6. Nobody pays cash toward the bills while a sibling who has money left has a lighter load. A load
   is the burden plus what's carried, as a part of what they can spare.
7. A plan neither passes over cheap help nor hires needless help. Unless money is held, no sibling
   is given an occasion that the parent's unspent money could hire for less than that sibling's time
   is worth, with travel. No occasion is hired if a sibling who may do it has the hours left, and
   doing it would lower someone's burden and raise nobody's, counting the parent's cash as a burden.
8. The amounts carried into a month add up to zero, and so do those carried out of it, to the cent.
9. What's carried never makes a plan worse. Unless the search gave up on a need, the plan covers the
   same needs as with nothing carried, and does at least as well as leaving the tasks where they'd
   be then. Both are judged with the amounts carried, by how light and even the loads are, and
   hiring more cheap help doesn't count as doing worse. Nor does carrying make work or spending that
   could be saved for free, as far as the search's effort reaches.
10. Only a repayment pays out what's carried. It's above zero, goes straight from a sibling who's
    behind to one who's ahead, and moves both amounts toward zero by exactly that much, never past
    it. It comes on top of the settling payments, pays no bill and changes nothing else.

## Other rules
- A plan pays a bill whole or not at all. To allow installments, list them as separate bills.
- Each occasion of a task is its own trip, and is done whole by one person. No dates are chosen.
- An essential need that can't be covered doesn't stop later essential ones from being covered, even
  if that uses money that it was short of. A task may be covered for only some of its occasions.
- Money is held while an essential need that has a price is uncovered, even if what's left is too
  little to pay for that need. As little as possible is then spent on hired help, and if the search
  for that gives up, the cheapest arrangement that it found is used without a warning. Optional
  needs get only spare hours or help that's free. One that's uncovered is listed as held back if it
  has a price, even one that the family couldn't meet. If it has none, it's listed as short of
  hours, even if hiring out another task would free them.
- A need that the search gave up on still gets any hours or money that later rearranging frees.
- Help is cheap if it costs less than the time of the sibling who would do it, even by a fraction of
  a cent. If the parent has money for only a part of a cheap occasion, the siblings' loads alone
  decide whether it's hired. For dear help, all of the loads decide, the parent's included. So the
  more money that's spare, the more may be paid for help, even beyond the value of the time that it
  saves, and a sibling who is behind may pay for dear help that relieves someone else.
- Time lowers the cash that a sibling owes as far as zero. Only a repayment pays anyone for it.
- Who repays whom is chosen as for the settling payments, the largest amounts first. Repayments are
  listed in the household's order, by who repays and then by who is repaid.
- If siblings are equally due an odd cent, of cash or of a repayment, it goes to the one who is
  listed first. Loads are compared in steps of one part in 2^47, so two that fall in the same step
  count as equal.
- A load is shown to the nearest percent, and a half is rounded away from zero.
- A sibling who offers nothing has no load and no fair part. If another sibling's offer is worth
  something, they keep what they carried in, plus the value of any hours that they gave, less what
  they're repaid. If no sibling's is, they keep only what they carried in, whatever hours they gave.
- A statement prints the exact amount to carry, even above 1,000,000,000, which next month's
  household refuses.
- Two people can't have the same name, even in different case. `paid_by`, `only` and a record's
  entries have to spell each name exactly, and an unknown field is refused.
- A record is refused if it gives `times` for a bill, or has someone send money to themselves.
- A record's amounts, `hours` and `times` may be 0. An entry with `times` of 0 adds its money or
  hours and no occasion, as when two people split the price of one hired visit.
