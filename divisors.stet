// Facts about divisors and multiples, for the proofs about points. Nothing here is built.

import ./rules { gcd }

pub proof fn multiple_divides(factor: Int, times: Int) {
  require factor > 0, times >= 0
  claim factor * times % factor == 0 and factor * times / factor == times
}

pub proof fn dividing_is_transitive(small: Int, middle: Int, large: Int) {
  require small > 0, middle > 0, large >= 0, middle % small == 0, large % middle == 0
  claim large % small == 0

  prove large == small * (middle / small * (large / middle))

  multiple_divides(small, middle / small * (large / middle))
}

// Each step of Euclid's algorithm keeps the common divisors the same.
proof fn remainder_keeps_divisors(a: Int, b: Int, divisor: Int) {
  require a >= 0, b > 0, divisor > 0, b % divisor == 0
  claim a % b % divisor == a % divisor

  division_is_unique(a, divisor, a / b * (b / divisor) + a % b / divisor, a % b % divisor)
}

pub proof fn divisors_of_gcd(a: Int, b: Int, divisor: Int) {
  require a >= 0, b >= 0, divisor > 0
  claim (gcd(a, b) % divisor == 0) == (a % divisor == 0 and b % divisor == 0)
  decreases b

  if b > 0 {
    divisors_of_gcd(b, a % b, divisor)
    if b % divisor == 0 { remainder_keeps_divisors(a, b, divisor) }
  }
}

pub proof fn gcd_divides(a: Int, b: Int) {
  require a >= 0, b >= 0, a > 0 or b > 0
  claim a % gcd(a, b) == 0 and b % gcd(a, b) == 0

  divisors_of_gcd(a, b, gcd(a, b))
}

// Each of them divides the other.
pub proof fn gcds_agree(a: Int, b: Int) {
  require 0 <= a <= rules.max_whole, 0 <= b <= rules.max_whole
  claim a.gcd(b) == gcd(a, b)

  if a > 0 or b > 0 {
    gcd_divides(a, b)
    divisors_of_gcd(a, b, a.gcd(b))
    prove gcd(a, b) <= max(a, b)
    prove a.gcd(b) % gcd(a, b) == 0
  }
}

pub proof fn lcm_is_a_multiple(a: Int, b: Int) {
  require a > 0, b > 0
  claim rules.lcm(a, b) == a * (b / gcd(a, b))
  claim rules.lcm(a, b) >= a and rules.lcm(a, b) % a == 0 and rules.lcm(a, b) % b == 0

  divisor = gcd(a, b)
  gcd_divides(a, b)
  division_is_unique(a * b, divisor, a * (b / divisor), 0)
  division_is_unique(a * b, divisor, b * (a / divisor), 0)
  multiple_divides(a, b / divisor)
  multiple_divides(b, a / divisor)
}
