# Notes

## Open questions for the owner
- **Can part of a bill be paid?** Here it can't, since half a premium often buys nothing. To allow
  installments, list them as separate bills.
- **Is a sibling ever paid for time?** Here not. Time lowers the cash that a sibling owes, as far as
  zero, and the rest is evened out by who does which task.
- **May leftover money go to optional needs while an essential one is uncovered?** Here it may not,
  if that need has a price, even though the leftover is too little to pay for it.

## Rules that must always hold
1. Nobody is asked for more money or more hours than they offered, and that includes the parent.
2. What everyone contributes adds up to the covered bills and hired help, to the cent.
3. Each visit is made by one sibling, or hired, or listed as uncovered. It's never credited as both
   time and cash.
4. Optional spending never displaces an essential need.
5. After the settling payments, everyone is out of pocket by exactly their contribution.
6. Nobody pays cash while a sibling who has money left carries a lighter load for what they can
   spare.
