# Notes

## Open questions
- **Where does an item go that's vetoed at one boundary, but clears a higher one?** That can happen
  when the lower boundary has the smaller veto gap. In README.md's scheme, give "approved" its own
  gap of 10 for safety: [90, 9, 58] is vetoed there, and clears "preferred". The ticket's "highest
  whose boundary the item clears" would make it cautiously preferred, past a veto and above its
  generous category, which breaks rules 1 and 5. So here it's rejected both ways, and its vote at
  "preferred" still shows as cleared. The alternative is to refuse a scheme that allows this.

## Rules that must always hold
1. A veto blocks a boundary however much weight is in favor, for both categories. Both stay below
   it, even if the item clears a higher one.
2. Improving an item on any criterion never lowers either of its categories.
3. An item's category never depends on which other items are being graded.
4. An item clears a boundary exactly when the weight given reaches the level and nothing vetoes.
   Rounding never decides it.
5. The generous category is never below the cautious one.
6. The explanation is true: each criterion is on exactly one side (in favor, partly in favor or
   against), which its shortfall alone decides, and the result changes at the reported agreement
   levels and nowhere else. Every level above 0 is in exactly one band.
7. Shares of equal value are `==`, and print alike.
8. No input makes a call panic or run forever. Bad input is refused, for a fault that it really has.
9. A program that forbids panics and endless loops can use all of the package.
10. The explanation adds up: the weights in favor, plus the stated fractions of those partly in
    favor, make exactly the stated agreement.
11. Adding or widening a preference gap never lowers an item's cautious category.
12. Agreements and the ends of bands are exact, and any of them above 0 can be a level. A scheme
    whose gaps are too fine for that is refused when it's made, never when an item is graded. One
    without preference gaps is never too fine.
13. Making a boundary's veto gap smaller, or adding one where none applied, never raises either of
    an item's categories.
14. A boundary's own veto gaps decide only the vetoes in the item's vote there. They never change an
    agreement, a criterion's side or the profile's vote.

## Other rules
- Two neighboring profiles may be equal. No item then lands in the category between them, if the
  same veto gaps apply at both.
- A scheme may have no boundaries, and then every item is in its one category.
- Names are compared exactly, so "Cost" and "cost" are different criteria.
- A scheme with several faults is refused for just one of them, and which one isn't promised.
