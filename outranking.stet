// Sorts items into ordered categories by comparing them with boundary profiles. An item clears a
// boundary when enough weight agrees and nothing vetoes.

pub module

// Callers pass in unchecked numbers. These cover every function, including any that's added later.
must not panic
must terminate

import ./boundary
import ./comparison
import ./criterion
import ./grade
import ./refusals
import ./scheme
import ./share
import ./vote

// What you give.
pub type Amount = criterion.Amount
pub type Criterion = criterion.Criterion
pub type Direction = criterion.Direction
pub type Boundary = boundary.Boundary
pub type VetoGap = boundary.VetoGap
pub type Scheme = scheme.Scheme
pub type Share = share.Share

// What you get.
pub type Grade = grade.Grade
pub type Category = grade.Category
pub type Comparison = comparison.Comparison
pub type Outcome = comparison.Outcome
pub type Band = grade.Band
pub type Vote = vote.Vote
pub type PartialSupport = vote.PartialSupport

// What's refused.
pub type InvalidScheme = refusals.InvalidScheme
pub type InvalidShare = share.InvalidShare
pub type WrongScoreCount = refusals.WrongScoreCount
