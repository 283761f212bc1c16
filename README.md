# outranking

A Stet package that sorts items into ordered categories, in the manner of ELECTRE TRI. An item is
compared with a reference profile at each boundary between categories. It clears the boundary when
enough weight agrees and nothing vetoes, so a low cost can't make up for a terrible safety record.

## Start here

Add the package to your project with `stet add PATH/TO/THIS/FOLDER committee/outranking`.

```stet
import committee/outranking { Boundary, Criterion, Scheme, Share }

fn main() {
  criteria: List<Criterion> = [
    Criterion { name: "cost", weight: 40, better: :lower, margin: 2 },
    Criterion { name: "quality", weight: 35, margin: 0.5 },
    Criterion { name: "safety", weight: 25, margin: 3, veto_gap: 30 },
  ]

  // From the lowest to the highest. Scores are always in the order of the criteria.
  boundaries: List<Boundary> = [
    Boundary { category: "approved", profile: [120, 6, 70] },
    Boundary { category: "preferred", profile: [100, 8, 85] },
  ]

  // "rejected" is the category below every boundary. Two thirds of the weight has to agree.
  scheme = Scheme(criteria, "rejected", boundaries, Share(2, 3))

  unsafe = scheme.grade([50, 10, 35])
  Console.print("{unsafe.generous.name}, for {unsafe.comparisons[0].item.vetoes.join(", ")}")

  mixed = scheme.grade([90, 7, 90])
  Console.print("cautiously {mixed.cautious.name}, generously {mixed.generous.name}")
  for band in mixed.bands {
    Console.print("cautiously {band.cautious.name} at levels up to {band.up_to}")
  }
}
```

```text
rejected, for safety
cautiously approved, generously preferred
cautiously preferred at levels up to 65%
cautiously approved at levels up to 100%
```

demo/main.stet is a longer program, which explains each of its grades.

## What you give

| A criterion's | Means |
|-|-|
| `weight` | Its say in a vote. Only the proportions matter, and a criterion that weighs 0 can still veto. |
| `better` | `:higher`, which is the default, or `:lower`. |
| `margin` | A score that's worse by no more than this still agrees in full. The default is 0. |
| `preference_gap` | A score that's past the margin gets part of the weight, until it's worse by this much and gets none. It can be anything from the margin to the veto gap. By default there's none, which is like one equal to the margin. |
| `veto_gap` | A score that's worse by this much or more vetoes. It has to exceed the margin. By default there's no veto. A boundary can give its own, as below. |

Between the margin and the preference gap, a criterion gives (preference gap − shortfall) /
(preference gap − margin) of its weight. With `preference_gap: 10` on cost above, a cost of 122 gets
all of cost's weight at "approved", 124 gets 3/4 of it, and 130 gets none. A veto is all or nothing.

A boundary can have its own `veto_gaps`, each a `VetoGap` that names a criterion. By default it has
none. With `veto_gaps: [VetoGap { criterion: "safety", gap: 10 }]` on "preferred" above, a safety of
75 or less is vetoed there, while "approved" still vetoes at 40 or less. In the item's vote at that
boundary, the gap takes the place of the criterion's. It may be smaller or larger, and the criterion
needn't have one, but it has to exceed the criterion's margin, and can't be below its preference gap.
The profile's vote always uses the criterion's gap, and agreements and sides don't change.

These numbers and the scores are `Amount`s: exact decimals with six places, up to about 9 trillion
either way. `Amount.read(text)` reads one. The agreement level is an exact fraction above 0, such as
`Share(2, 3)` or `Share.percent(60)`.

`Scheme(…)` fails with an `InvalidScheme` that names the fault: a negative weight or margin, a veto
gap within the margin, a preference gap below the margin or above the veto gap, a total weight that's
0 or too large for an Amount, gaps that are too fine, a repeated name, a level of 0, or a profile
that has the wrong size or is worse on some criterion than the one before it. It also fails if a
boundary's own veto gap is within the margin, is below the preference gap, names no criterion or names
one for the second time, and then gives the boundary's category and the name. `grade` fails only with
`WrongScoreCount`.

Agreements are exact, which limits how fine the gaps can be. Take the sum of the weights as their
smallest whole proportions, so that 40, 35 and 25 give 20. Multiply it by the least common multiple
of the nonzero spans from margin to preference gap, in millionths, counting criteria that weigh 0. A
scheme is too fine if that's over 9,223,372,036,854,775,807 (about 9.2 × 10^18), and rounder gaps,
margins or weights will mend it. A scheme without preference gaps is never too fine.

## What you get

| A grade's | Is |
|-|-|
| `cautious` | The highest category whose boundary the item clears, below any boundary that vetoes it, with its `name` and its `rank` from 0. |
| `generous` | The category just below the first boundary that vetoes the item, or that it falls short of. |
| `comparisons` | Two votes for each boundary. `item` is on whether the item is at least as good as the profile, and `profile` is on the reverse. Each has its `agreement`, and the criteria that are `in_favor`, `partly_in_favor`, `against` and among its `vetoes`. |
| `bands` | Both categories at every agreement level. A band runs from just `above` one level `up_to` another, and the result changes from each band to the next. |

A vote's agreement is the weight given, over the total weight. Each criterion is on one of the three
sides, by its shortfall alone, even if it weighs 0. One that's partly in favor is a `PartialSupport`,
with its `name` and the `fraction` of its own weight that it gave. Any agreement or end of a band
that's above 0 can be used as a level.

A vote passes when its agreement reaches the level and it has no vetoes.
`comparison.outcome(scheme.level)` is the first of these that applies:

| Outcome | When | Cautious | Generous |
|-|-|-|-|
| `:vetoed` | A criterion vetoes the item | stops | stops |
| `:cleared` | The item's vote passes | goes on | goes on |
| `:fell_short` | The profile's vote passes | stops | stops |
| `:undecided` | Neither passes | stops | goes on |

If a criterion has a veto gap at one boundary, and a larger gap or none at a higher one, an item can
be vetoed at the lower one and clear the higher. It then stays below the veto in both categories,
though its outcome at the higher boundary is `:cleared`.

Unlike the textbook's optimistic procedure, the generous category never gets past a veto. A higher
level can raise the generous category, since the profile has to reach that level too. So can adding a
veto gap to a criterion, since an item that leads by that much vetoes the profile, whatever the
criterion weighs. Adding a preference gap can lower the generous category, since it helps the
profile's vote too.

Time and memory for a grade grow with criteria × boundaries, and with the length of the names, since
each vote and band holds its own copies. With 10 criteria and 4 boundaries, a million grades take
about two seconds, or about twice as long with a preference gap on every criterion.

## What's proved

For every scheme and item:

- A veto keeps both categories below its boundary, whatever the weights and the level.
- Improving any of an item's scores never lowers either category.
- Adding or widening preference gaps never lowers the cautious category, if the scheme is still
  accepted.
- Giving a boundary its own veto gap never raises either category, if the gap is smaller than the one
  that applied there, or none did. That doesn't hold for a criterion's `veto_gap`, which can raise
  the generous category.
- Both categories follow the rules above, in exact arithmetic, from the scheme and the item's own
  scores alone. So other items can't affect them.
- The cautious category is the highest whose boundary the item clears, unless a lower boundary vetoes
  it. That can only happen if boundaries' own gaps make a lower boundary stricter than a higher one
  on some criterion.
- The generous category is never below the cautious one.
- An item that matches or beats a profile on every criterion gets at least that profile's category.
  One with every criterion against it stays below that category, even generously.
- No item lands in a category that lies between two equal profiles, if the same veto gaps apply at
  both.
- Each vote has the right agreement and the right criteria on each side, with none left out or
  counted twice. Each list of vetoes, each partial fraction and each outcome is right.
- The weights in favor, plus the stated fractions of those partly in favor, make exactly the stated
  agreement.
- Every level above 0 is in exactly one band, which gives the right categories at that level. Each
  band differs from its neighbors.

For anything that you pass in:

- A scheme is refused exactly when it has one of the faults above, and otherwise holds what you gave.
  A refusal names a fault that the scheme really has, and the criterion or category that has it.
- `Share(part, whole)` is refused exactly when it isn't from 0 to 1 or `whole` isn't positive, and an
  item exactly when it has the wrong number of scores. Those refusals hold the numbers at fault.
- A share has the value that you gave, in lowest terms, so two shares are `==` exactly when their
  values are equal. It prints without rounding: like 60% if it's a whole percentage, and otherwise
  like 2/3. Its `to_float()` is from 0 to 1, and right to about 15 decimal places.
- Each of the package's functions ends and never panics, given enough memory. That includes
  `Scheme(…)`, `Share(…)`, `grade` and printing.

The rules are written out in rules.stet, and the proofs can't tell whether those are the rules that
your committee means. They also take Stet's standard library as right. `Amount` is its `Decimal`, so
your own arithmetic on Amounts can still overflow. The claims are in proved.stet and on the types
and functions that they describe.

## What's only tested

- The wording of each refusal's message.
- A criterion's and a boundary's defaults, and an Amount's places and range.
- That schemes with 200,000 criteria, 200,000 boundaries or 1,000 of each are graded within loose
  limits on time and memory, with or without boundaries' own gaps, and so is an item with 100,000
  bands.
- That a program which says `must not panic` and `must terminate` can call every function.
- That the example above and the demo print what they should.

Grades are also tested against a plain model, on generated schemes. The time for a million grades was
measured by hand.
