# Reviews

## 2027-01-08, at bf7894c

**No bug found.**

### What was tried
All of it was from programs that add the package with `stet add`.

- 90,000 generated schemes, against a separate model in exact fractions. All 415,836 grades matched
  in categories, votes, outcomes and bands, and all 20,694 refusals named a real fault. They had
  ties, equal profiles, weights of 0, boundaries' own gaps in any order, scores on and a millionth
  from each edge, the largest and smallest Amounts, levels equal to an agreement, and odd names.
- The ticket's six graded cases, shares at the ends of Int, and odd text for `Amount.read`.
- A million criteria, a million boundaries and 2,000 of each, with and without own gaps and equal
  profiles. Each took under 2 s. A million grades took 1.9 s, or 3.1 s with preference gaps.
- Releasing README.md's example with an own gap, under `must not panic` and `must terminate`.
- A scheme in a constant, shared by tasks. Forging a scheme or a share, or editing a scheme's
  criteria or boundaries, doesn't compile.

### For the owner to decide
README.md or NOTES.md describes each of these, so none counts as a bug. They use README.md's scheme.

1. **An item can clear "preferred" and still be rejected.** This is NOTES.md's open question. It
   departs from the ticket's "highest whose boundary the item clears", to keep SPEC.md's veto. Each
   scheme below is accepted without warning, and the item is rejected both ways while its outcome at
   "preferred" is `:cleared`. Should such schemes be refused?
   - "approved" has its own gap of 10 for safety, and the item is [90, 9, 58].
   - "preferred" has its own gap of 50 for safety, and the item is [90, 9, 38].
   - At a level of 60%, "approved" has its own gap of 15 for cost, and the item is [500, 9, 90]. This
     is the easiest to do by accident: a veto is added at the lowest boundary, and not repeated above.
2. **One small lead can make a poor item generously "preferred".** [97, 0, 56] has quality and safety
   against it at both boundaries, and is cautiously rejected. Its lead on cost keeps both profiles'
   votes to 60%, below the level of 2/3, so neither stops it. A caller that shows only the generous
   category would mislead. Is that wanted?
