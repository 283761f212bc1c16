// Compares the package with a plain version of the textbook's two procedures, on generated schemes.
// The numbers are small, so that ties with a margin, a gap or the level are common.

import outranking { Amount, Boundary, Criterion, Grade, Scheme, Share }

type Small = Int where 0 <= it <= 3
type Merit = Int where 0 <= it <= 10
type Twelfths = Int where 1 <= it <= 12

// One criterion, with the item's merit on it. More merit is always better, and becomes a lower
// score if `is_cost`. Each profile needs its `rises` more merit than the one before.
data Row {
  weight: Small,
  is_cost: Bool,
  margin: Small,
  veto: Small?,
  rises: [Small; 3],
  merit: Merit,
}

// The extra row weighs at least 1, since a scheme with no weight is refused.
data Case { first: Row, rest: List<Row>, boundary_count: Small }

fn Case.rows(self) -> List<Row> { [Row { ..@first, weight: max(@first.weight, 1) }] + @rest }
fn Row.needs(self, boundary: Int) -> Int { @rises[..boundary + 1].sum(rise => Int(rise)) }
fn Row.gap(self) -> Int? { @veto.map(extra => @margin + 1 + extra) }

fn Row.score(self, merit: Int) -> Amount {
  Amount(if @is_cost { -merit } else { merit })
}

// The model.

fn lead(row: Row, boundary: Int) -> Int { row.merit - row.needs(boundary) }
fn agrees(row: Row, advantage: Int) -> Bool { advantage + row.margin >= 0 }
fn vetoes(row: Row, advantage: Int) -> Bool { row.gap() is some(gap) and advantage + gap <= 0 }

// `side` is 1 to ask whether the item outranks the profile, and -1 for the reverse.
fn outranks(rows: [Row], boundary: Int, side: Int, part: Int, whole: Int) -> Bool {
  agreeing = rows.filter(row => agrees(row, side * lead(row, boundary)))
  agreeing.sum(row => row.weight) * whole >= rows.sum(row => row.weight) * part
    and not rows.any(row => vetoes(row, side * lead(row, boundary)))
}

// Returns the cautious and generous ranks at the level part/whole.
fn model_ranks(case: Case, part: Int, whole: Int) -> (Int, Int) {
  rows = case.rows()
  var cautious = 0, generous: Int = case.boundary_count
  for boundary in 0..Int(case.boundary_count) {
    clears = outranks(rows, boundary, 1, part, whole)
    is_beaten = outranks(rows, boundary, -1, part, whole) and not clears
    is_vetoed = rows.any(row => vetoes(row, lead(row, boundary)))
    if clears { cautious = boundary + 1 }
    if is_beaten or is_vetoed { generous = min(generous, boundary) }
  }

  (cautious, generous)
}

// The package.

fn Case.scheme(self, level: Share) -> Scheme {
  rows = @rows()
  criteria = List.filled_by(rows.size, at => Criterion {
    name: "{at}",
    weight: Amount(rows[at].weight),
    better: if rows[at].is_cost { :lower } else { :higher },
    margin: Amount(rows[at].margin),
    veto_gap: rows[at].gap().map(gap => Amount(gap)),
  })

  boundaries = List.filled_by(@boundary_count, at => Boundary {
    category: "above {at}",
    profile: rows.map(row => row.score(row.needs(at))),
  })

  Scheme(criteria, "lowest", boundaries, level)
}

fn Case.scores(self) -> List<Amount> { @rows().map(row => row.score(row.merit)) }
fn Case.grade(self, level: Share) -> Grade { @scheme(level).grade(@scores()) }

fn names_where(rows: [Row], matches: fn(Row) -> Bool) -> List<Text> {
  var names = List<Text>()
  for at, row in rows {
    if matches(row) { names.push("{at}") }
  }

  names
}

test "the categories match the model" (case: Case, level: Twelfths) {
  grade = case.grade(Share(level, 12))
  expect (Int(grade.cautious.rank), Int(grade.generous.rank)) == model_ranks(case, level, 12)
}

test "the votes match the model" (case: Case) {
  rows = case.rows()
  comparisons = case.grade(Share(1, 2)).comparisons
  expect comparisons.size == case.boundary_count
  for at, comparison in comparisons {
    for (vote, side) in [(comparison.item, 1), (comparison.profile, -1)] {
      expect vote.in_favor == names_where(rows, row => agrees(row, side * lead(row, at)))
      expect vote.against == names_where(rows, row => not agrees(row, side * lead(row, at)))
      expect vote.vetoes == names_where(rows, row => vetoes(row, side * lead(row, at)))

      weight = rows.filter(row => agrees(row, side * lead(row, at))).sum(row => row.weight)
      expect vote.agreement == Share(weight, rows.sum(row => row.weight))
    }
  }
}

test "the bands match the model at each possible agreement, and between them" (case: Case) {
  bands = case.grade(Share(1, 2)).bands
  whole = 2 * case.rows().sum(row => row.weight)
  for part in 1..=whole {
    level = Share(part, whole)
    found = bands
      .filter(band => band.has(level))
      .map(band => (Int(band.cautious.rank), Int(band.generous.rank)))
    expect found == [model_ranks(case, part, whole)]
  }

  for at in 1..bands.size {
    expect bands[at].above == bands[at - 1].up_to
    expect bands[at].cautious != bands[at - 1].cautious
      or bands[at].generous != bands[at - 1].generous
  }
}

test "improving one score never lowers a category" (case: Case, level: Twelfths, gain: Merit) {
  scheme = case.scheme(Share(level, 12))
  before = scheme.grade(case.scores())
  for at, row in case.rows() {
    var scores = case.scores()
    scores[at] = row.score(row.merit + gain)
    after = scheme.grade(scores)
    expect after.cautious.rank >= before.cautious.rank
    expect after.generous.rank >= before.generous.rank
  }
}

test "grading other items first changes nothing" (
  case: Case,
  level: Twelfths,
  others: List<Merit>,
) {
  scheme = case.scheme(Share(level, 12))
  for merit in others { _ = scheme.grade(case.rows().map(row => row.score(merit))) }
  expect scheme.grade(case.scores()) == case.grade(Share(level, 12))
}
