// Grades an item under very large schemes, within limits that quadratic work would break.

import tasks

import outranking { Amount, Boundary, Criterion, Scheme, Share, VetoGap }

// Each scheme takes well under a second, and under 300 MB.
const limits = tasks.Limits { cpu: :total(15s), memory: 512 << 20 }

// Boundary n needs n + 1 on each criterion. The item's scores rise evenly from 0 toward the highest
// profile, which gives the votes as many different agreements as they can have.
fn grade_staircase(criterion_count: Size, boundary_count: Size) -> (Size, Size) {
  criteria = List.filled_by(criterion_count, at => Criterion { name: "{at}", weight: 1 })
  boundaries = List.filled_by(boundary_count, at => Boundary {
    category: "{at}",
    profile: List.filled(criterion_count, Amount(at + 1)),
  })

  scores = List.filled_by(criterion_count, at => Amount(at * boundary_count / criterion_count))
  grade = Scheme(criteria, "lowest", boundaries, Share(3, 4)).grade(scores)
  (grade.cautious.rank, grade.generous.rank)
}

fn check(criterion_count: Size, boundary_count: Size, expected: (Size, Size)) {
  ranks = tasks.isolated(limits: limits, () => grade_staircase(criterion_count, boundary_count))
  if ranks != expected { panic("expected the ranks {expected}, but found {ranks}") }
}

// Every profile is within one preference gap of the item, half of them above it. So each of those
// has its own agreement, and its own band.
fn count_ramp_bands(boundary_count: Size) -> Size {
  ramp = Criterion { name: "ramp", weight: 1, preference_gap: Amount(boundary_count) }
  boundaries =
    List.filled_by(boundary_count, at => Boundary { category: "{at}", profile: [Amount(at + 1)] })

  Scheme([ramp], "lowest", boundaries, Share(3, 4)).grade([Amount(boundary_count / 2)]).bands.size
}

// The profiles are equal, and each boundary names every criterion. The gaps shrink by one at each
// boundary, down to 1, so an item that's 3 short on one criterion is vetoed at the last three.
fn rank_under_own_veto_gaps(criterion_count: Size, boundary_count: Size) -> Size {
  criteria = List.filled_by(criterion_count, at => Criterion { name: "{at}", weight: 1 })
  boundaries = List.filled_by(boundary_count, at => Boundary {
    category: "{at}",
    profile: List.filled(criterion_count, Amount(3)),
    veto_gaps: criteria.map(each => VetoGap {
      criterion: each.name,
      gap: Amount(boundary_count - at),
    }),
  })

  scores = List.filled_by(criterion_count, at => Amount(if at == 0 { 0 } else { 3 }))
  Scheme(criteria, "lowest", boundaries, Share(3, 4)).grade(scores).cautious.rank
}

fn check_own_veto_gaps(criterion_count: Size, boundary_count: Size) {
  rank =
    tasks.isolated(limits: limits, () => rank_under_own_veto_gaps(criterion_count, boundary_count))
  if rank != boundary_count - 3 {
    panic("expected the rank {boundary_count - 3}, but found {rank}")
  }
}

// The item clears the boundaries that three quarters of its scores reach. It falls short of the
// first one that three quarters of its scores don't exceed.
fn main() {
  check(4, 200_000, (50_000, 99_999))
  check(200_000, 8, (2, 4))
  check(1000, 1000, (250, 748))

  check_own_veto_gaps(4, 200_000)
  check_own_veto_gaps(200_000, 8)
  check_own_veto_gaps(1000, 1000)

  bands = tasks.isolated(limits: limits, () => count_ramp_bands(200_000))
  if bands != 100_001 { panic("expected 100001 bands, but found {bands}") }
}
