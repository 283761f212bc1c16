// Why a share is in lowest terms, and why each fraction has only one such form. Nothing here is
// built.

part of share

// A factor that was left in both numbers would make a common divisor greater than the greatest.
proof fn dividing_leaves_lowest_terms(part: Int, whole: Int, divisor: Int) {
  require 0 <= part <= whole <= Int.max_value(), whole > 0, divisor == part.gcd(whole)
  claim rules.is_in_lowest_terms(part / divisor, whole / divisor)

  prove every factor in 2..=whole / divisor {
    part / divisor % factor != 0 or whole / divisor % factor != 0
  } by {
    if part / divisor % factor == 0 and whole / divisor % factor == 0 {
      // The product would divide the part.
      product_divides(part, divisor, factor)

      // It would divide the whole too, and so their greatest common divisor, which is smaller.
      product_divides(whole, divisor, factor)
      prove divisor < divisor * factor <= whole
    }
  }
}

proof fn product_divides(number: Int, first: Int, second: Int) {
  require number >= 0, first > 0, second > 0, number % first == 0, number / first % second == 0
  claim number % (first * second) == 0
}

// Equal fractions are both scaled up from one base. In lowest terms, each has to be that base.
pub proof fn lowest_terms_are_unique(a: Share, b: Share) {
  require a.part * b.whole == b.part * a.whole
  claim a == b

  base = common_base(a.part, a.whole, b.part, b.whole)
  scale_is_one(a, base.a_scale, base.part, base.whole)
  scale_is_one(b, base.b_scale, base.part, base.whole)
}

// In lowest terms, a share is a whole percentage just when its whole divides 100.
proof fn whole_percentages(share: Share, percent: Int) {
  require percent == share.part * 100 / share.whole
  claim (percent * share.whole == share.part * 100) == (100 % share.whole == 0)
  claim if 100 % share.whole == 0 { percent == share.part * (100 / share.whole) }

  if percent * share.whole == share.part * 100 {
    base = common_base(share.part, share.whole, percent, 100)
    scale_is_one(share, base.a_scale, base.part, base.whole)
    divisors.multiple_divides(share.whole, base.b_scale)
  }
}

spec data Base { part: Int, whole: Int, a_scale: Int, b_scale: Int }

// Euclid's algorithm on the wholes, with the parts following along.
spec fn common_base(a_part: Int, a_whole: Int, b_part: Int, b_whole: Int) -> Base {
  claim result.a_scale > 0 and result.b_scale > 0
  claim if a_whole > 0 and b_whole > 0 and a_part * b_whole == b_part * a_whole {
    a_part == result.a_scale * result.part
      and a_whole == result.a_scale * result.whole
      and b_part == result.b_scale * result.part
      and b_whole == result.b_scale * result.whole
  }

  decreases max(a_whole + b_whole, 0)

  if a_whole > b_whole > 0 {
    base = common_base(a_part - b_part, a_whole - b_whole, b_part, b_whole)
    Base { ..base, a_scale: base.a_scale + base.b_scale }
  } else if b_whole > a_whole > 0 {
    base = common_base(a_part, a_whole, b_part - a_part, b_whole - a_whole)
    Base { ..base, b_scale: base.a_scale + base.b_scale }
  } else {
    Base { part: a_part, whole: a_whole, a_scale: 1, b_scale: 1 }
  }
}

// Any larger scale would be a factor of both numbers.
proof fn scale_is_one(share: Share, scale: Int, part: Int, whole: Int) {
  require scale > 0, share.part == scale * part, share.whole == scale * whole
  claim scale == 1
}
