// Worked examples, through the package's public names.

import outranking { Band, Category, Criterion, Scheme, Share, Vote, WrongScoreCount }

import ./helpers { cost, graded, quality, safety, suppliers }

fn with_cost_veto(level: Share = Share.percent(70)) -> Scheme {
  suppliers([Criterion { ..cost, veto_gap: 50 }, quality, safety], level: level)
}

test "an item that matches a profile, or nearly, is in the category above it" {
  expect graded(with_cost_veto(), [120, 6, 70]).categories == "approved approved"
  expect graded(with_cost_veto(), [100, 8, 85]).categories == "preferred preferred"
  expect graded(with_cost_veto(), [102, 7.5, 82]).categories == "preferred preferred"
}

test "an item that's a little worse everywhere falls short" {
  expect graded(with_cost_veto(), [123, 5, 66]).categories == "rejected rejected"
  expect graded(with_cost_veto(), [103, 7, 81]).outcomes == [:cleared, :fell_short]
}

test "enough weight outvotes a weakness" {
  expect graded(with_cost_veto(), [90, 9, 60]).categories == "preferred preferred"
}

test "the categories differ when neither the item nor the profile wins" {
  expect graded(with_cost_veto(), [90, 7, 90]).categories == "approved preferred"
  expect graded(with_cost_veto(), [90, 7, 90]).outcomes == [:cleared, :undecided]
}

// The textbook's optimistic procedure would call this supplier preferred.
test "a low cost doesn't make up for a terrible safety record, even generously" {
  expect graded(with_cost_veto(), [1, 10, 40]).categories == "rejected rejected"
  expect graded(with_cost_veto(), [1, 10, 40]).outcomes == [:vetoed, :vetoed]
}

test "a veto at a high boundary leaves the lower ones open" {
  expect graded(with_cost_veto(), [1, 10, 55]).categories == "approved approved"
  expect graded(with_cost_veto(), [1, 10, 55]).outcomes == [:cleared, :vetoed]
}

test "an item that leads by a veto gap isn't beaten by the profile" {
  scheme = with_cost_veto(Share.percent(60))
  expect scheme.grade([51, 7, 80]).generous.name == "approved"
  expect scheme.grade([50, 7, 80]).generous.name == "preferred"
  expect scheme.grade([50, 7, 80]).cautious.name == "approved"
}

test "a grade has both votes for each boundary" {
  grade = with_cost_veto().grade([101, 9, 50])
  expect grade.cautious == Category { rank: 1, name: "approved" }
  expect grade.comparisons.map(comparison => comparison.category) == ["approved", "preferred"]
  expect grade.comparisons[1].item == Vote {
    agreement: Share.percent(75),
    in_favor: ["cost", "quality"],
    against: ["safety"],
    vetoes: ["safety"],
  }

  expect grade.comparisons[1].profile == Vote {
    agreement: Share.percent(65),
    in_favor: ["cost", "safety"],
    against: ["quality"],
    vetoes: [],
  }
}

test "an item needs one score for each criterion" {
  expect with_cost_veto().grade([90, 9]) fails WrongScoreCount { expected: 3, found: 2 }
  expect with_cost_veto().grade([90, 9, 90, 1]) fails WrongScoreCount { expected: 3, found: 4 }
  expect "{WrongScoreCount { expected: 3, found: 2 }}" == "expected 3 scores, but found 2"
}

test "with no boundaries, there's one category" {
  grade = Scheme([Criterion { name: "cost", weight: 1 }], "all", [], Share(1, 2)).grade([5])
  expect grade.cautious.name == "all" and grade.generous.name == "all"
}

test "with no boundaries, there's one band, and the scores are still counted" {
  scheme = suppliers(boundaries: [])
  grade = graded(scheme, [90, 9, 90])
  expect grade.comparisons.is_empty()
  expect grade.bands == ["0% to 100%: rejected rejected"]
  expect scheme.grade([90, 9]) fails WrongScoreCount { expected: 3, found: 2 }
}

test "the bands show where each category changes" {
  // Against the upper profile, the item has cost and safety, and the profile has only quality.
  expect graded(with_cost_veto(), [90, 7, 90]).bands
    == ["0% to 65%: preferred preferred", "65% to 100%: approved preferred"]
}

test "a higher level can raise the generous category, since the profile needs it too" {
  expect graded(with_cost_veto(), [90, 7, 80]).bands == [
    "0% to 40%: preferred preferred",
    "40% to 60%: approved approved",
    "60% to 100%: approved preferred",
  ]
}

test "no level lifts a veto" {
  expect graded(with_cost_veto(), [1, 10, 40]).bands == ["0% to 100%: rejected rejected"]
}

test "a band includes its upper end only" {
  [lower, upper] = with_cost_veto().grade([90, 7, 90]).bands else panic("two bands")
  expect lower.has(Share.percent(65)) and not upper.has(Share.percent(65))
  expect upper.has(Share.percent(100)) and not lower.has(Share.percent(0))
}

test "a level is in the right band, however close it is to an end" {
  found: List<Band> = with_cost_veto().grade([90, 7, 90]).bands
  whole = 9_000_000_000_000_000_000
  end = whole / 100 * 65
  (part, expected) = each(
    (1, [true, false]),
    (end - 1, [true, false]),
    (end + 1, [false, true]),
    (whole - 1, [false, true]),
  )
  expect found.map(band => band.has(Share(part, whole))) == expected
}
