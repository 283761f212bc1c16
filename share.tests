test "equal fractions are equal shares" {
  expect Share(6, 10) == Share.percent(60)
  expect Share(0, 7) == Share(0, 1)
  expect Share(2, 3) != Share.percent(67)
}

test "large numbers are reduced too" {
  share = Share(6_000_000_000_000_000_002, 9_000_000_000_000_000_003)
  expect (share.part, share.whole) == (2, 3)
}

test "a share is from 0 to 1" {
  (part, whole) = each((-1, 2), (3, 2), (0, 0), (-1, -2))
  expect Share(part, whole) fails InvalidShare { .. }
}

test "the most extreme numbers are accepted or refused, without a panic" {
  (least, most) = (Int.min_value(), Int.max_value())
  expect Share(most, most) == one and Share(0, most) == zero

  (part, whole) = each((least, most), (least, least), (most, least), (0, least), (most, most - 1))
  expect Share(part, whole) fails InvalidShare { .. }
}

test "shares compare exactly, even where floats can't tell them apart" {
  expect Share(2, 3).reaches(Share(4, 6))
  expect Share(2, 3).reaches(Share.percent(66)) and not Share(2, 3).reaches(Share.percent(67))

  most = Int.max_value()
  expect Share(most - 1, most).reaches(Share(most - 2, most - 1))
  expect not Share(most - 2, most - 1).reaches(Share(most - 1, most))
}

expect "{Share(0, 3)} {Share(3, 5)} {Share(2, 3)} {Share(1, 8)} {Share(4, 4)}"
  == "0% 60% 2/3 1/8 100%"

expect "{InvalidShare { part: 3, whole: 2 }}" == "3/2 isn't a fraction from 0 to 1"
expect Share(1, 4).to_float() == 0.25

test "a percentage prints as it was given" {
  percent = each(0..=100)
  expect "{Share.percent(percent)}" == "{percent}%"
}

expect Share.percent(-1) fails InvalidShare { part: -1, whole: 100 }
expect Share.percent(101) fails InvalidShare { part: 101, whole: 100 }

type Part = Int where it >= 0
type Whole = Int where it > 0

test "a share's float is close to it" (a: Part, b: Whole) {
  (part, whole) = (min(Int(a), b), max(Int(a), b))
  trillionths = Int(i128(part) * 1_000_000_000_000 / whole)
  expect (Share(part, whole).to_float() * 1e12 - F64(trillionths)).abs() <= 1.001
}
