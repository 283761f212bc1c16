// Sorts items into ordered categories by comparing them with boundary profiles. An item clears a
// boundary when enough weight agrees and nothing vetoes.

pub module

import ./criterion
import ./share
import ./vote

pub type Amount = criterion.Amount
pub type Criterion = criterion.Criterion
pub type Direction = criterion.Direction
pub type Share = share.Share
pub type InvalidShare = share.InvalidShare
pub type Vote = vote.Vote
