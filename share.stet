// Exact fractions of the total weight. A committee's "two thirds" has no decimal form, and rounding
// it would decide ties.

part share_proofs

import ./divisors
import ./rules

// A fraction from 0 to 1. It's kept in lowest terms, so `==` compares by value.
pub type Share { pub readonly part: Int, pub readonly whole: Int }
  where 0 <= part <= whole and whole > 0
  claim rules.is_in_lowest_terms(@part, @whole)

pub Share is Equal

pub const zero = Share { part: 0, whole: 1 }
pub const one = Share { part: 1, whole: 1 }

pub data InvalidShare { part: Int, whole: Int }

pub InvalidShare is Shown {
  fn text(self) -> Text { "{@part}/{@whole} isn't a fraction from 0 to 1" }
}

// Returns `part` out of `whole`, as in `Share(2, 3)`.
pub fn Share.new(part: Int, whole: Int) -> Share fails InvalidShare {
  claim never panics
  claim terminates
  claim succeeds == (0 <= part <= whole and whole > 0)
  claim if succeeds { result.part * whole == part * result.whole }
  claim if fails refusal { refusal == InvalidShare { part, whole } }

  if not (0 <= part <= whole and whole > 0) { fail InvalidShare { part, whole } }
  reduced(part, whole)
}

pub fn Share.percent(percent: Int) -> Share fails InvalidShare {
  claim succeeds == (0 <= percent <= 100)
  claim if succeeds { result.part * 100 == percent * result.whole }
  claim if fails refusal { refusal == InvalidShare { part: percent, whole: 100 } }

  Share.new(percent, 100)
}

// Like `Share.new`, for numbers that the package has worked out itself.
pub fn reduced(part: Int, whole: Int) -> Share {
  require 0 <= part <= whole and whole > 0
  claim result.part * whole == part * result.whole

  divisor = part.gcd(whole)
  proof dividing_leaves_lowest_terms(part, whole, divisor)
  Share { part: part / divisor, whole: whole / divisor }
}

// Whether this share is at least as large as `other`.
pub fn Share.reaches(self, other: Share) -> Bool {
  claim result == (@part * other.whole >= other.part * @whole)

  i128(@part) * other.whole >= i128(other.part) * @whole
}

// Returns an approximation from 0 to 1, as for a chart. Use `reaches` to compare shares.
pub fn Share.to_float(self) -> F64 {
  claim 0.0 <= result <= 1.0
  claim (result * F64(@whole) - F64(@part)).abs() <= 1e-15 * F64(@whole)

  F64(@part) / F64(@whole)
}

// A share never prints rounded. It's "60%" if it's a whole percentage, and otherwise like "2/3".
pub Share is Shown {
  fn text(self) -> Text {
    spec percent = @part * 100 / @whole
    claim result == if percent * @whole == @part * 100 { "{percent}%" } else { "{@part}/{@whole}" }

    proof whole_percentages(self, percent)
    if 100 % @whole == 0 { "{@part * (100 / @whole)}%" } else { "{@part}/{@whole}" }
  }
}
