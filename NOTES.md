# Notes

## Rules that must always hold
1. An item clears a boundary exactly when the weight given reaches the level and nothing vetoes.
   Rounding never decides it.
2. A veto keeps both categories below its boundary, however much weight is in favor, and even if the
   item clears a higher boundary.
3. The generous category is never below the cautious one.
4. An item's categories never depend on which other items are being graded.
5. Improving an item on any criterion never lowers either of its categories.
6. Adding or widening a preference gap never lowers an item's cautious category.
7. A boundary's own veto gaps decide only the vetoes in the item's vote there, and never an
   agreement, a criterion's side or the profile's vote. Making one smaller, or adding one where none
   applied, never raises either of an item's categories.
8. The explanation is true. Each criterion is on exactly one side (in favor, partly in favor or
   against), which its shortfall alone decides. The weights in favor, plus the stated fractions of
   those partly in favor, make exactly the stated agreement. Every level above 0 is in exactly one
   band, and the result changes where two bands meet and nowhere else.
9. Agreements and the ends of bands are exact, and any of them above 0 can be a level. Only
   preference gaps can make a scheme too fine for that. It's then refused when it's made, never when
   an item is graded.
10. Shares of equal value are `==`, and print alike.
11. No input makes a call panic or run forever, and a program that forbids both can use all of the
    package. Bad input is refused, for a fault that it really has.

## Other rules
- A scheme may have no boundaries, and then every item is in its one category.
- Names are compared exactly, so "Cost" and "cost" are different criteria.
- A scheme with several faults is refused for just one of them, and which one isn't promised.
