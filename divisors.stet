// Facts about divisors and multiples, for the proofs about points and shares. Nothing here is
// built.

import ./rules { gcd }

pub proof fn multiple_divides(factor: Int, times: Int) {
  require factor > 0, times >= 0
  claim factor * times % factor == 0 and factor * times / factor == times
}

pub proof fn dividing_is_transitive(small: Int, middle: Int, large: Int) {
  require small > 0, middle > 0, large >= 0, middle % small == 0, large % middle == 0
  claim large % small == 0
}

pub proof fn divisors_of_gcd(a: Int, b: Int, divisor: Int) {
  require a >= 0, b >= 0, divisor > 0
  claim (gcd(a, b) % divisor == 0) == (a % divisor == 0 and b % divisor == 0)
  decreases b

  if b > 0 { divisors_of_gcd(b, a % b, divisor) }
}

pub proof fn gcd_divides(a: Int, b: Int) {
  require a >= 0, b >= 0, a > 0 or b > 0
  claim a % gcd(a, b) == 0 and b % gcd(a, b) == 0
}

// The standard library's gcd is the one in the rules, since each divides the other.
pub proof fn gcds_agree(a: Int, b: Int) {
  require 0 <= a <= rules.max_whole, 0 <= b <= rules.max_whole
  claim a.gcd(b) == gcd(a, b)

  if a > 0 or b > 0 { gcd_divides(a, b) }
}

pub proof fn lcm_is_a_multiple(a: Int, b: Int) {
  require a > 0, b > 0
  claim rules.lcm(a, b) == a * (b / gcd(a, b))
  claim rules.lcm(a, b) >= a and rules.lcm(a, b) % a == 0 and rules.lcm(a, b) % b == 0

  gcd_divides(a, b)
}
