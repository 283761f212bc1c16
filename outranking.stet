// Sorts items into ordered categories by comparing them with boundary profiles. An item clears a
// boundary when enough weight agrees and nothing vetoes.

pub module

import ./share

pub type Share = share.Share
pub type InvalidShare = share.InvalidShare
