// Worked examples, through the package's public names.

import outranking {
  Amount, Band, Boundary, Category, Criterion, Outcome, Scheme, Share, Vote, WrongScoreCount,
}

fn suppliers(level: Share) -> Scheme {
  criteria: List<Criterion> = [
    Criterion { name: "cost", weight: 40, better: :lower, margin: 2, veto_gap: 50 },
    Criterion { name: "quality", weight: 35, margin: 0.5 },
    Criterion { name: "safety", weight: 25, margin: 3, veto_gap: 30 },
  ]

  boundaries: List<Boundary> = [
    Boundary { category: "approved", profile: [120, 6, 70] },
    Boundary { category: "preferred", profile: [100, 8, 85] },
  ]

  Scheme(criteria, "rejected", boundaries, level)
}

// Returns the cautious and generous categories at a level of 70%.
fn categories(scores: [Amount]) -> Text {
  grade = suppliers(Share.percent(70)).grade(scores)
  "{grade.cautious.name} {grade.generous.name}"
}

fn outcomes(scores: [Amount]) -> List<Outcome> {
  scheme = suppliers(Share.percent(70))
  scheme.grade(scores).comparisons.map(comparison => comparison.outcome(scheme.level))
}

test "an item that matches a profile, or nearly, is in the category above it" {
  expect categories([120, 6, 70]) == "approved approved"
  expect categories([100, 8, 85]) == "preferred preferred"
  expect categories([102, 7.5, 82]) == "preferred preferred"
}

test "an item that's a little worse everywhere falls short" {
  expect categories([123, 5, 66]) == "rejected rejected"
  expect outcomes([103, 7, 81]) == [:cleared, :fell_short]
}

test "enough weight outvotes a weakness" { expect categories([90, 9, 60]) == "preferred preferred" }

test "the categories differ when neither the item nor the profile wins" {
  expect categories([90, 7, 90]) == "approved preferred"
  expect outcomes([90, 7, 90]) == [:cleared, :undecided]
}

// The textbook's optimistic procedure would call this supplier preferred.
test "a low cost doesn't make up for a terrible safety record, even generously" {
  expect categories([1, 10, 40]) == "rejected rejected"
  expect outcomes([1, 10, 40]) == [:vetoed, :vetoed]
}

test "a veto at a high boundary leaves the lower ones open" {
  expect categories([1, 10, 55]) == "approved approved"
  expect outcomes([1, 10, 55]) == [:cleared, :vetoed]
}

test "an item that leads by a veto gap isn't beaten by the profile" {
  scheme = suppliers(Share.percent(60))
  expect scheme.grade([51, 7, 80]).generous.name == "approved"
  expect scheme.grade([50, 7, 80]).generous.name == "preferred"
  expect scheme.grade([50, 7, 80]).cautious.name == "approved"
}

test "a grade has both votes for each boundary" {
  grade = suppliers(Share.percent(70)).grade([101, 9, 50])
  expect grade.cautious == Category { rank: 1, name: "approved" }
  expect grade.comparisons.map(comparison => comparison.category) == ["approved", "preferred"]
  expect grade.comparisons[1].item == Vote {
    agreement: Share.percent(75),
    in_favor: ["cost", "quality"],
    against: ["safety"],
    vetoes: ["safety"],
  }

  expect grade.comparisons[1].profile == Vote {
    agreement: Share.percent(65),
    in_favor: ["cost", "safety"],
    against: ["quality"],
    vetoes: [],
  }
}

test "an item needs one score for each criterion" {
  expect categories([90, 9]) fails WrongScoreCount { expected: 3, found: 2 }
  expect categories([90, 9, 90, 1]) fails WrongScoreCount { expected: 3, found: 4 }
  expect "{WrongScoreCount { expected: 3, found: 2 }}" == "expected 3 scores, but found 2"
}

test "with no boundaries, there's one category" {
  grade = Scheme([Criterion { name: "cost", weight: 1 }], "all", [], Share(1, 2)).grade([5])
  expect grade.cautious.name == "all" and grade.generous.name == "all"
}

fn bands(scores: [Amount]) -> List<Text> {
  suppliers(Share.percent(70))
    .grade(scores).bands
    .map(band => "{band.above} to {band.up_to}: {band.cautious.name} {band.generous.name}")
}

test "the bands show where each category changes" {
  // Against the upper profile, the item has cost and safety, and the profile has only quality.
  expect bands([90, 7, 90]) == ["0% to 65%: preferred preferred", "65% to 100%: approved preferred"]
}

test "a higher level can raise the generous category, since the profile needs it too" {
  expect bands([90, 7, 80]) == [
    "0% to 40%: preferred preferred",
    "40% to 60%: approved approved",
    "60% to 100%: approved preferred",
  ]
}

test "no level lifts a veto" {
  expect bands([1, 10, 40]) == ["0% to 100%: rejected rejected"]
}

test "a band includes its upper end only" {
  [lower, upper] = suppliers(Share.percent(70)).grade([90, 7, 90]).bands else panic("two bands")
  expect lower.has(Share.percent(65)) and not upper.has(Share.percent(65))
  expect upper.has(Share.percent(100)) and not lower.has(Share.percent(0))
}

test "a level is in the right band, however close it is to an end" {
  found: List<Band> = suppliers(Share.percent(70)).grade([90, 7, 90]).bands
  whole = 9_000_000_000_000_000_000
  end = whole / 100 * 65
  (part, expected) = each(
    (1, [true, false]),
    (end - 1, [true, false]),
    (end + 1, [false, true]),
    (whole - 1, [false, true]),
  )
  expect found.map(band => band.has(Share(part, whole))) == expected
}
