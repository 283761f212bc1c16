# Reviews

## 2027-01-08, at bf7894c

**No bug found.**

### What was tried
All of it was from programs that add the package with `stet add`.

- 90,000 generated schemes, against a separate model in exact fractions. All 415,836 grades matched
  in categories, votes, outcomes and bands, and all 20,694 refusals named a real fault. They had
  ties, equal profiles, weights of 0, boundaries' own gaps in any order, scores on and a millionth
  from each edge, the largest and smallest Amounts, levels equal to an agreement, and odd names.
- The ticket's six graded cases, shares at the ends of Int, and odd text for `Amount.read`.
- A million criteria, a million boundaries and 2,000 of each, with and without own gaps and equal
  profiles. Each took under 2 s. A million grades took 1.9 s, or 3.1 s with preference gaps.
- Releasing README.md's example with an own gap, under `must not panic` and `must terminate`.
- A scheme in a constant, shared by tasks. Forging a scheme or a share, or editing a scheme's
  criteria or boundaries, doesn't compile.

### For the owner to decide
README.md or NOTES.md describes each of these, so none counts as a bug. They use README.md's scheme.

1. **An item can clear "preferred" and still be rejected.** This is NOTES.md's open question. It
   departs from the ticket's "highest whose boundary the item clears", to keep SPEC.md's veto. Each
   scheme below is accepted without warning, and the item is rejected both ways while its outcome at
   "preferred" is `:cleared`. Should such schemes be refused?
   - "approved" has its own gap of 10 for safety, and the item is [90, 9, 58].
   - "preferred" has its own gap of 50 for safety, and the item is [90, 9, 38].
   - At a level of 60%, "approved" has its own gap of 15 for cost, and the item is [500, 9, 90]. This
     is the easiest to do by accident: a veto is added at the lowest boundary, and not repeated above.
2. **One small lead can make a poor item generously "preferred".** [97, 0, 56] has quality and safety
   against it at both boundaries, and is cautiously rejected. Its lead on cost keeps both profiles'
   votes to 60%, below the level of 2/3, so neither stops it. A caller that shows only the generous
   category would mislead. Is that wanted?

## 2027-01-08, at 71df235

**No bug found.** This review looked where the one above didn't.

### What was tried
All of it was from programs that add the package with `stet add`.

- 10,000 schemes at or near the limit on fineness, with levels on and beside an agreement, against
  a separate exact model. All 34,160 grades and 1,460 refusals matched, in an optimized build, a
  development build and a JavaScript build. So did 40,000 grades under small schemes.
- The ticket's promise that a scheme without own gaps is unchanged, against the package at c818cbe.
  10,000 schemes gave the same output, including 3,723 refusals. Grading takes 1% more instructions.
- Changes that shouldn't matter, on 40,000 grades each: reordering the criteria, reversing a scale,
  changing units, and splitting a criterion in two. No category or band changed.
- Criteria and boundaries saved as JSON and read back, a scheme rebuilt from an edited copy of
  another's boundaries, grades in a Set, and names of 1,000 characters.
- A caller's slips. `<` on shares, a float as a score, a weight of `1 / 3` and a seventh decimal
  place don't compile. In JSON, a seventh place is refused.

### For the owner to decide
None of these breaks a stated rule, so none counts as a bug. The questions above still stand.

1. **Gaps that aren't round are often too fine.** Three criteria with weights 40, 35 and 25, no
   margins, and preference gaps of 8, 0.833333 and 3.666667 are refused. With random whole weights
   up to 40 and two-place gaps up to 100, so were 54% of schemes with four criteria, and 95% with
   five. Even with whole gaps up to 100, 36% with ten criteria were. The refusal is clear, and follows
   README.md's limit. Is that enough for a committee that works its gaps out from data?
2. **The same veto gives different grades, depending on where it's written.** In README.md's scheme,
   [500, 0, 100] is generously approved, as its lead on safety vetoes the profile. Move safety's gap
   of 30 from the criterion to both boundaries, and it's generously rejected. Tighten the criterion's
   gap to 15 instead, and it's generously preferred. Should README.md advise giving vetoes on the
   boundaries, to a committee that wants them only to hold items back?
3. **A grade or a level can't be written as JSON.** It doesn't compile, so a caller that keeps its
   decisions has to copy each `Share`, and whatever holds one, into its own types. Is that wanted?
