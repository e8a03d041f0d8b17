expect Fraction(1, 3).plus(Fraction(1, 6)) == Fraction(1, 2)
expect Fraction(1, 2).minus(Fraction(1, 3)) == Fraction(1, 6)
expect Fraction(1, 3).minus(Fraction(1, 2)) is none
expect Fraction(3, 5).times(Fraction(5, 12)) == Fraction(1, 4)
expect Fraction(1, 4).divided_by(Fraction(3, 4)) == Fraction(1, 3)
expect Fraction.one().divided_by(Fraction.zero()) is none

test "equal values are equal, however they're written" (top: u32, bottom: u32, factor: u16) {
  denominator = u64(bottom) + 1
  scale = u64(factor) + 1
  expect Fraction(u64(top) * scale, denominator * scale) == Fraction(top, denominator)
  expect Fraction(0, denominator) == Fraction.zero()
}

test "a difference far below a float's precision still counts" {
  var speck = Fraction.one()
  for _ in 0..200 { speck = speck.times(Fraction(1, 3)) }
  quarter = Fraction(1, 4)
  expect quarter.plus(speck).exceeds(quarter)
  expect not quarter.exceeds(quarter)
  expect quarter.plus(speck).minus(speck) == quarter
}

test "long sums and differences are reduced too" (a: u64, b: u32, c: u64, d: u32, shared: u64) {
  scale = Nat.from_u64(shared).add(Nat.from_u64(1))
  first = Fraction.ratio(Nat.from_u64(a), Nat.from_u64(u64(b) + 1).mul(scale))
  second = Fraction.ratio(Nat.from_u64(c), Nat.from_u64(u64(d) + 1).mul(scale))
  sum = first.plus(second)
  expect sum.numerator.gcd(sum.denominator) == Nat.from_u64(1)
  expect sum.minus(second) == first
}

test "adding a ratio is adding its fraction" (a: u64, b: u32, c: u64, d: u32, shared: u64) {
  scale = Nat.from_u64(shared).add(Nat.from_u64(1))
  first = Fraction.ratio(Nat.from_u64(a), Nat.from_u64(u64(b) + 1).mul(scale.pow(each(0, 1, 4))))
  (top, bottom) = (Nat.from_u64(c), Nat.from_u64(u64(d) + 1).mul(scale))
  expect first.plus_ratio(top, bottom) == first.plus(Fraction.ratio(top, bottom))
}
