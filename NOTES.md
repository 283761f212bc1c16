# Notes

## Open questions
- **Does a veto hold down the generous category too?** Here it does. The textbook's optimistic
  procedure (ELECTRE TRI) lets a vetoed item past a boundary when its strengths keep the profile
  from outranking it, so a low price could make up for a terrible safety record. SPEC.md says that
  no strength offsets a veto, so a vetoed boundary stops both categories.
- **Should a large lead lift the generous category?** Here it does, as in the textbook. An item that
  leads by a veto gap vetoes the profile's vote, so only a veto of the item can stop it generously.
  That's so even if the criterion that it leads on weighs 0, and no weight is in its favor. The
  alternative is for only an item's shortfalls to veto.
- **Should a level of a half or less be allowed?** Here any level above 0 is, so an item can clear a
  boundary without a majority of the weight. The textbook's levels start at a half.
- **Does a shortfall of exactly the veto gap veto?** Here it does, as the safer reading. A shortfall
  of exactly the margin still agrees.
- **Can a criterion partly agree?** Not here. SPEC.md gives margins and veto gaps but no preference
  thresholds, so a criterion's whole weight goes to one side.

## Rules that must always hold
1. A veto blocks a boundary however much weight is in favor, for both categories.
2. Improving an item on any criterion never lowers either of its categories.
3. An item's category never depends on which other items are being graded.
4. An item clears a boundary exactly when enough weight agrees and nothing vetoes. Rounding never
   decides a tie.
5. The generous category is never below the cautious one.
6. The explanation is true: each criterion is on the right side, and the result changes at the
   reported agreement levels and nowhere else. Every level above 0 is in exactly one band.
7. Shares of equal value are `==`, and print alike.
8. No input makes a call panic or run forever. Bad input is refused, for a fault that it really has.
9. A program that forbids panics and endless loops can use all of the package.

## Other rules
- Two neighboring profiles may be equal. No item then lands in the category between them.
- A scheme may have no boundaries, and then every item is in its one category.
- Names are compared exactly, so "Cost" and "cost" are different criteria.
- A scheme with several faults is refused for just one of them, and which one isn't promised.
