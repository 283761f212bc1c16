// Compares the package with a plain model of README.md's rules, on generated schemes. Its vetoes
// differ from the textbook's: a veto holds both categories below its boundary, and a boundary's own
// veto gaps apply only in the item's vote.
//
// The numbers are small, so that ties with a margin, a gap or the level are common.

import outranking { Amount, Boundary, Criterion, Grade, PartialSupport, Scheme, Share, VetoGap }

type Small = Int where 0 <= it <= 3
type Merit = Int where 0 <= it <= 10
type Twelfths = Int where 1 <= it <= 12

// One criterion, with the item's merit on it. More merit is always better, and becomes a lower
// score if `is_cost`. Each profile needs its `rises` more merit than the one before. `own_vetoes`
// gives each boundary's own veto gap.
data Row {
  weight: Small,
  is_cost: Bool,
  margin: Small,
  span: Small?,
  veto: Small?,
  own_vetoes: [Small?; 3],
  rises: [Small; 3],
  merit: Merit,
}

// The extra row weighs at least 1, since a scheme with no weight is refused. Without
// `has_own_veto_gaps`, few schemes would be free of them, and most items would be vetoed.
data Case { first: Row, rest: List<Row>, boundary_count: Small, has_own_veto_gaps: Bool }

fn Case.rows(self) -> List<Row> {
  rows = [Row { ..@first, weight: max(@first.weight, 1) }] + @rest
  if @has_own_veto_gaps { rows } else { rows.map(row => Row { ..row, own_vetoes: [none; 3] }) }
}

fn Row.needs(self, boundary: Int) -> Int { @rises[..boundary + 1].sum(rise => Int(rise)) }
fn Row.veto_gap(self) -> Int? { @veto.map(extra => @margin + 1 + extra) }

// A span stops at the veto gap, since a scheme with a wider one is refused.
fn Row.preference_gap(self) -> Int {
  wanted = @margin + (@span else 0)
  min(wanted, @veto_gap() else wanted)
}

// A boundary's veto gap starts at the least that's allowed, and may be on either side of the row's.
fn Row.own_veto_gap(self, boundary: Int) -> Int? {
  @own_vetoes[boundary].map(extra => max(@margin + 1, @preference_gap()) + extra)
}

fn Row.score(self, merit: Int) -> Amount {
  Amount(if @is_cost { -merit } else { merit })
}

// The model.

fn lead(row: Row, boundary: Int) -> Int { row.merit - row.needs(boundary) }
fn agrees(row: Row, advantage: Int) -> Bool { advantage + row.margin >= 0 }

// `side` is 1 for the item's vote, and -1 for the profile's, which never uses the boundary's veto
// gap.
fn vetoes(row: Row, boundary: Int, side: Int) -> Bool {
  applied = if side == 1 and row.own_veto_gap(boundary) is some(own) { own } else { row.veto_gap() }
  applied is some(gap) and side * lead(row, boundary) + gap <= 0
}

// How much of its weight a row gives. Spans are at most 3, so that's a whole number of sixths.
fn sixths(row: Row, advantage: Int) -> Int {
  if agrees(row, advantage) { return 6 }
  if advantage + row.preference_gap() <= 0 { return 0 }
  6 * (row.preference_gap() + advantage) / (row.preference_gap() - row.margin)
}

// `side` is 1 to ask whether the item outranks the profile, and -1 for the reverse.
fn outranks(rows: [Row], boundary: Int, side: Int, part: Int, whole: Int) -> Bool {
  given = rows.sum(row => row.weight * sixths(row, side * lead(row, boundary)))
  given * whole >= 6 * rows.sum(row => row.weight) * part
    and not rows.any(row => vetoes(row, boundary, side))
}

// Returns the cautious and generous ranks at the level part/whole.
fn model_ranks(case: Case, part: Int, whole: Int) -> (Int, Int) {
  rows = case.rows()
  var cautious = 0, generous: Int = case.boundary_count, is_blocked = false
  for boundary in 0..Int(case.boundary_count) {
    clears = outranks(rows, boundary, 1, part, whole)
    is_beaten = outranks(rows, boundary, -1, part, whole) and not clears
    is_vetoed = rows.any(row => vetoes(row, boundary, 1))
    if is_vetoed { is_blocked = true }
    if clears and not is_blocked { cautious = boundary + 1 }
    if is_beaten or is_vetoed { generous = min(generous, boundary) }
  }

  (cautious, generous)
}

// The package.

fn Case.scheme(self, level: Share) -> Scheme {
  rows = @rows()
  criteria = List.filled_by(rows.size, at => Criterion {
    name: "{at}",
    weight: Amount(rows[at].weight),
    better: if rows[at].is_cost { :lower } else { :higher },
    margin: Amount(rows[at].margin),
    preference_gap: rows[at].span.map(_ => Amount(rows[at].preference_gap())),
    veto_gap: rows[at].veto_gap().map(gap => Amount(gap)),
  })

  boundaries = List.filled_by(@boundary_count, at => Boundary {
    category: "above {at}",
    profile: rows.map(row => row.score(row.needs(at))),
    veto_gaps: own_veto_gaps(rows, at),
  })

  Scheme(criteria, "lowest", boundaries, level)
}

// These are listed backward, since a caller needn't follow the order of the criteria.
fn own_veto_gaps(rows: [Row], boundary: Int) -> List<VetoGap> {
  var gaps = List<VetoGap>()
  for at, row in reverse rows {
    if row.own_veto_gap(boundary) is some(gap) {
      gaps.push(VetoGap { criterion: "{at}", gap: Amount(gap) })
    }
  }

  gaps
}

fn Case.scores(self) -> List<Amount> { @rows().map(row => row.score(row.merit)) }
fn Case.grade(self, level: Share) -> Grade { @scheme(level).grade(@scores()) }

fn names_where(rows: [Row], matches: fn(Row) -> Bool) -> List<Text> {
  var names = List<Text>()
  for at, row in rows {
    if matches(row) { names.push("{at}") }
  }

  names
}

test "the categories match the model" (case: Case, level: Twelfths) {
  grade = case.grade(Share(level, 12))
  expect (Int(grade.cautious.rank), Int(grade.generous.rank)) == model_ranks(case, level, 12)
}

test "the votes match the model" (case: Case) {
  rows = case.rows()
  comparisons = case.grade(Share(1, 2)).comparisons
  expect comparisons.size == case.boundary_count
  for at, comparison in comparisons {
    for (vote, side) in [(comparison.item, 1), (comparison.profile, -1)] {
      expect vote.in_favor == names_where(rows, row => agrees(row, side * lead(row, at)))
      expect vote.against == names_where(rows, row => sixths(row, side * lead(row, at)) == 0)
      expect vote.vetoes == names_where(rows, row => vetoes(row, at, side))

      var partials = List<PartialSupport>()
      for index, row in rows {
        part = sixths(row, side * lead(row, at))
        if 0 < part < 6 {
          partials.push(PartialSupport { name: "{index}", fraction: Share(part, 6) })
        }
      }

      expect vote.partly_in_favor == partials

      given = rows.sum(row => row.weight * sixths(row, side * lead(row, at)))
      expect vote.agreement == Share(given, 6 * rows.sum(row => row.weight))
    }
  }
}

test "the bands match the model at each possible agreement, and between them" (case: Case) {
  bands = case.grade(Share(1, 2)).bands
  whole = 12 * case.rows().sum(row => row.weight)
  for part in 1..=whole {
    level = Share(part, whole)
    found = bands
      .filter(band => band.has(level))
      .map(band => (Int(band.cautious.rank), Int(band.generous.rank)))
    expect found == [model_ranks(case, part, whole)]
  }

  for at in 1..bands.size {
    expect bands[at].above == bands[at - 1].up_to
    expect bands[at].cautious != bands[at - 1].cautious
      or bands[at].generous != bands[at - 1].generous
  }
}

test "improving one score never lowers a category" (case: Case, level: Twelfths, gain: Merit) {
  scheme = case.scheme(Share(level, 12))
  before = scheme.grade(case.scores())
  for at, row in case.rows() {
    var scores = case.scores()
    scores[at] = row.score(row.merit + gain)
    after = scheme.grade(scores)
    expect after.cautious.rank >= before.cautious.rank
    expect after.generous.rank >= before.generous.rank
  }
}

test "widening a preference gap never lowers the cautious category" (
  case: Case,
  level: Twelfths,
  span: Small,
) {
  wider = Case { ..case, first: Row { ..case.first, span: max(case.first.span else 0, span) } }
  expect wider.grade(Share(level, 12)).cautious.rank >= case.grade(Share(level, 12)).cautious.rank
}

test "a smaller or added veto gap at a boundary never raises a category" (
  case: Case,
  level: Twelfths,
  extra: Small,
) {
  rows = case.rows()
  before = case.grade(Share(level, 12))
  for at in 0..Int(case.boundary_count) {
    var stricter = Case { ..case, first: rows[0], rest: rows[1..], has_own_veto_gaps: true }
    stricter.first.own_vetoes[at] = extra
    applied = rows[0].own_veto_gap(at) else rows[0].veto_gap()
    if applied is some(gap) and stricter.first.own_veto_gap(at) is some(own) and own > gap {
      continue
    }

    after = stricter.grade(Share(level, 12))
    expect after.cautious.rank <= before.cautious.rank
    expect after.generous.rank <= before.generous.rank
  }
}

test "grading other items first changes nothing" (
  case: Case,
  level: Twelfths,
  others: List<Merit>,
) {
  scheme = case.scheme(Share(level, 12))
  for merit in others { _ = scheme.grade(case.rows().map(row => row.score(merit))) }
  expect scheme.grade(case.scores()) == case.grade(Share(level, 12))
}
