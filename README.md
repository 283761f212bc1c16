# outranking

This Stet package sorts items into ordered categories, such as rejected, approved and preferred
suppliers. It's for a committee that weighs several criteria, but doesn't want a low cost to make up
for a terrible safety record. It follows the outranking method ELECTRE TRI, works in exact
arithmetic, and gives the reasons for each grade.

## How grading works

You describe your committee's rules as a *scheme*. A scheme has weighted *criteria*, an agreement
*level*, and a *boundary* between each category and the next. Each boundary has a *profile*, which
is a reference score for each criterion.

At each boundary, the criteria hold two votes. The *item's vote* is on whether the item is at least
as good as the profile, and the *profile's vote* is on the reverse. A criterion is in favor if the
score is better, or is worse by no more than its *margin*. It vetoes if the score is worse by its
*veto gap* or more. A vote's *agreement* is the share of the total weight that it gets, and the vote
passes when that reaches the level and nothing vetoes.

The two votes give the boundary one of four outcomes:

- It's `:vetoed` if a criterion vetoes the item's vote.
- It's `:cleared` if the item's vote passes.
- It's `:fell_short` if the item's vote only lacks weight, and the profile's vote passes.
- It's `:undecided` if the item's vote only lacks weight, and the profile's vote fails too.

The item then climbs from the lowest category, in two ways. For its *cautious* category, it stops at
the first boundary that it doesn't clear. For its *generous* category, it also gets past boundaries
that are undecided. Neither gets past a veto.

**The generous category misleads if it's shown alone.** It only says that nothing has ruled the item
out, and a poor item can get the highest one. Always show the cautious category with it.

## Grade an item

Add the package to your project with `stet add PATH/TO/THIS/FOLDER committee/outranking`. Then put
this in src/main.stet, and run it with `stet run`.

```stet
import committee/outranking { Boundary, Criterion, Scheme, Share }

fn main() {
  criteria: List<Criterion> = [
    Criterion { name: "cost", weight: 40, better: :lower, margin: 2 },
    Criterion { name: "quality", weight: 35, margin: 0.5 },
    Criterion { name: "safety", weight: 25, margin: 3, veto_gap: 30 },
  ]

  // From the lowest to the highest. Scores are always in the order of the criteria.
  boundaries: List<Boundary> = [
    Boundary { category: "approved", profile: [120, 6, 70] },
    Boundary { category: "preferred", profile: [100, 8, 85] },
  ]

  // "rejected" is the category below every boundary. Two thirds of the weight has to agree.
  scheme = Scheme(criteria, "rejected", boundaries, Share(2, 3))

  unsafe = scheme.grade([50, 10, 35])
  Console.print("{unsafe.generous.name}, for {unsafe.comparisons[0].item.vetoes.join(", ")}")

  mixed = scheme.grade([90, 7, 90])
  Console.print("cautiously {mixed.cautious.name}, generously {mixed.generous.name}")
  for band in mixed.bands {
    Console.print("cautiously {band.cautious.name} at levels up to {band.up_to}")
  }
}
```

It prints:

```text
rejected, for safety
cautiously approved, generously preferred
cautiously preferred at levels up to 65%
cautiously approved at levels up to 100%
```

The first item has the weight to be approved, but its safety is 35 short of that profile, so safety
vetoes it. The second clears "approved". At "preferred" it has 65% and the profile has 35%, so
neither reaches two thirds, and the boundary is undecided. Its *bands* show that it would have
cleared "preferred" at a level of 65% or less.

demo/main.stet is a longer program, which explains each of its grades.

## Describe a scheme

Scores, weights, margins and gaps are `Amount`s, which are exact decimals with six places, up to
about 9 trillion either way. `Amount.read(text)` reads one. The level is a `Share` above 0, which is
an exact fraction such as `Share(2, 3)` or `Share.percent(60)`.

### Criteria

A `Criterion` needs a `name` and a `weight`, and its other fields are optional.

- `weight` is its say in a vote. Only the proportions matter, and a criterion that weighs 0 can
  still veto.
- `better` says whether `:higher` or `:lower` scores are better. The default is `:higher`.
- `margin` is how much worse a score can be and still get all of the weight. The default is 0.
- `preference_gap` makes the weight fade out past the margin, until a score that's worse by this
  much gets none. By default there's no preference gap, and all of the weight is lost at once.
- `veto_gap` is how much worse a score has to be to veto. A veto is all or nothing. By default the
  criterion has none.

The amount by which a score is worse is its *shortfall*. Between the margin and the preference gap,
a criterion gives (preference gap − shortfall) / (preference gap − margin) of its weight. With
`preference_gap: 10` on cost above, a cost of 122 gets all of cost's weight at "approved", 124 gets
3/4 of it, and 130 gets none.

### Boundaries

A `Boundary` has a `profile`, and names the `category` just above it. Neighboring profiles may be
equal.

A boundary can also have its own `veto_gaps`, though by default it has none. In the item's vote at
that boundary, each takes the place of its criterion's veto gap. It may be smaller or larger, and
the criterion needn't have one. With `veto_gaps: [VetoGap { criterion: "safety", gap: 10 }]` on
"preferred" above, a safety of 75 or less is vetoed there, while "approved" still vetoes at 40 or
less. The profile's vote always uses the criterion's veto gap, and no agreement changes.

### Schemes that are refused

`Scheme(…)` fails with an `InvalidScheme`, which names the fault and any criterion or category that
has it.

| The scheme is refused when | The refusal |
|-|-|
| A criterion's weight is negative. | `:negative_weight` |
| A criterion's margin is negative. | `:negative_margin` |
| A criterion's veto gap doesn't exceed its margin. | `:veto_within_margin` |
| A criterion's preference gap is below its margin. | `:preference_below_margin` |
| A criterion's preference gap is above its veto gap. | `:preference_above_veto` |
| The weights add up to 0. | `:no_weight` |
| The weights add up to more than an Amount holds. | `:too_much_weight` |
| The preference gaps are too fine, as explained below. | `:too_fine` |
| Two criteria have the same name. | `:repeated_criterion` |
| Two categories have the same name. | `:repeated_category` |
| A profile doesn't have one score for each criterion. | `:wrong_profile_size` |
| A profile is worse on some criterion than the one before it. | `:profile_out_of_order` |
| A boundary's own veto gap doesn't exceed the criterion's margin. | `:boundary_veto_within_margin` |
| A boundary's own veto gap is below the criterion's preference gap. | `:boundary_veto_below_preference` |
| A boundary's own veto gap names no criterion. | `:unknown_criterion` |
| A boundary has two veto gaps for one criterion. | `:repeated_veto_gap` |
| The level is 0. | `:zero_level` |

Agreements are exact, which limits how fine the preference gaps can be. With weights of 40, 35 and
25 and no margins, preference gaps of 8, 0.833333 and 3.666667 are too fine, but 8, 0.833 and 3.667
are accepted. Rounder margins or weights can help too. A scheme without preference gaps is never too
fine.

To work out the limit, add up the weights as their smallest whole proportions, so that 40, 35 and 25
give 20. Multiply that by the least common multiple of the nonzero spans from margin to preference
gap, in millionths, counting criteria that weigh 0. The scheme is too fine if the result is over
9,223,372,036,854,775,807 (about 9.2 × 10^18).

## Read a grade

`scheme.grade(scores)` fails with `WrongScoreCount` unless there's one score for each criterion.
Otherwise it returns a `Grade`, which has four fields.

- `cautious` and `generous` are the two categories. Each has a `name`, and a `rank` that counts from
  0 for the lowest.
- `comparisons` has one entry for each boundary, with the `item`'s vote and the `profile`'s.
  `comparison.outcome(scheme.level)` gives the boundary's outcome.
- `bands` gives both categories at every agreement level. A band runs from just `above` one level
  `up_to` another, and the result changes from each band to the next.

A vote has its `agreement`, and lists the criteria that are `in_favor`, `partly_in_favor` and
`against`. Each criterion is on one of those three sides, by its shortfall alone, even if it weighs
0. One that's partly in favor is a `PartialSupport`, with its `name` and the `fraction` of its own
weight that it gave. Those that veto are also listed in `vetoes`.

Agreements and the ends of bands are Shares, and any of them above 0 can be used as a level. Shares
and grades have no JSON form. To save a share, save its `part` and `whole`, which are Ints, and
`Share(part, whole)` gives it back exactly.

Time and memory for a grade grow with criteria × boundaries, and with the length of the names, since
each vote and band holds its own copies. With 10 criteria and 4 boundaries, a million grades take
about two seconds, or about twice as long with a preference gap on every criterion.

## Results that may surprise a committee

Each of these follows from the rules, and is intended. The examples use the scheme above.

- **An item can clear a boundary and still be placed below it.** A lower boundary may have a
  stricter veto than a higher one, and an item that's vetoed there stays below it. At a level of
  60%, give only "approved" its own veto gap of 15 for cost. [500, 9, 90] is vetoed there and clears
  "preferred", and it's rejected both ways at every level.
- **One small lead can give a poor item the highest generous category.** [97, 0, 56] has quality and
  safety against it at both boundaries, and is cautiously rejected. But its lead on cost keeps both
  profiles to 60%, so both boundaries are undecided, and it's generously preferred. [98, 0, 56]
  leads "preferred" by no more than the margin, so it falls short there, and is generously approved.
- **A higher level can raise the generous category,** since the profile has to reach that level too.
  [97, 0, 56] is generously rejected at levels above 40% and up to 60%, and preferred above that.
- **A low level lets an item clear a boundary that most of the weight is against.** At levels up to
  40%, the same item is preferred both ways.
- **Adding or tightening a criterion's veto gap can raise the generous category.** An item that
  leads by that much vetoes the profile's vote, whatever the criterion weighs. [500, 0, 100] is
  cautiously rejected but generously approved, since safety vetoes the profile's vote at "approved".
  Tighten safety's veto gap to 15, and it's generously preferred.
- **The same veto gap can grade differently on the boundaries than on the criterion.** A boundary's
  own veto gaps only ever hold an item back. Move safety's 30 from the criterion to both boundaries,
  and [500, 0, 100] is rejected both ways.
- **Adding a preference gap can lower the generous category,** since it helps the profile's vote
  too.
- **The generous category never gets past a veto,** though the textbook's optimistic procedure can.

## What's proved

For every scheme and item:

- A veto in the item's vote keeps both categories below its boundary, whatever the weights and the
  level.
- Improving any of an item's scores never lowers either category.
- Adding or widening preference gaps never lowers the cautious category, if the scheme is still
  accepted.
- Giving a boundary its own veto gap never raises either category, if the gap is smaller than the
  one that applied there, or none did.
- Both categories follow the rules above, in exact arithmetic, from the scheme and the item's own
  scores alone. So other items can't affect them.
- The cautious category is the highest whose boundary the item clears, unless a lower boundary
  vetoes it. That can only happen if boundaries' own veto gaps make a lower boundary stricter than a
  higher one on some criterion.
- The generous category is never below the cautious one.
- An item that matches or beats a profile on every criterion gets at least that profile's category.
  One with every criterion against it stays below that category, even generously.
- No item lands in the category between two neighboring profiles that are equal, if the same veto
  gaps apply at both.
- Each vote has the right agreement and the right criteria on each side, with none left out or
  counted twice. Each list of vetoes, each partial fraction and each outcome is right.
- The weights in favor, plus the stated fractions of those partly in favor, make exactly the stated
  agreement.
- Every level above 0 is in exactly one band, which gives the right categories at that level. Each
  band differs from its neighbors.

For anything that you pass in:

- A scheme is refused exactly when it has one of the faults above, and otherwise holds what you
  gave. A refusal names a fault that the scheme really has, and the criterion or category that has
  it.
- `Share(part, whole)` is refused exactly when it isn't from 0 to 1 or `whole` isn't positive, and
  an item exactly when it has the wrong number of scores. Those refusals hold the numbers at fault.
- A share has the value that you gave, in lowest terms, so two shares are `==` exactly when their
  values are equal. It prints without rounding: like 60% if it's a whole percentage, and otherwise
  like 2/3. Its `to_float()` is from 0 to 1, and right to about 15 decimal places.
- Each of the package's functions ends and never panics, given enough memory. That includes
  `Scheme(…)`, `Share(…)`, `grade` and printing.

The rules are written out in rules.stet, and the proofs can't tell whether those are the rules that
your committee means. They also take Stet's standard library as right. `Amount` is its `Decimal`, so
your own arithmetic on Amounts can still overflow. The claims are in proved.stet and on the types
and functions that they describe.

## What's only tested

- Each refusal's message has the right wording.
- A criterion's and a boundary's defaults, and an Amount's places and range, are as described above.
- Schemes with 200,000 criteria, 200,000 boundaries or 1,000 of each are graded within loose limits
  on time and memory, with or without boundaries' own veto gaps. So is an item with 100,000 bands.
- A program that says `must not panic` and `must terminate` can call every function.
- The example above and the demo print what they should, and the surprising results are as
  described.

Grades are also tested against a plain model, on generated schemes. The time for a million grades
was measured by hand.
