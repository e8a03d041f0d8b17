expect Fraction(1, 3).plus(Fraction(1, 6)) == Fraction(1, 2)
expect Fraction(1, 2).minus(Fraction(1, 3)) == Fraction(1, 6)
expect Fraction(1, 3).minus(Fraction(1, 2)) is none
expect Fraction(3, 5).times(Fraction(5, 12)) == Fraction(1, 4)
expect Fraction(1, 4).divided_by(Fraction(3, 4)) == Fraction(1, 3)
expect Fraction.one().divided_by(Fraction.zero()) is none

test "equal values are equal, however they're written" (top: u32, bottom: u32, factor: u16) {
  denominator = u64(bottom) + 1
  scale = u64(factor) + 1
  expect Fraction(u64(top) * scale, denominator * scale) == Fraction(top, denominator)
  expect Fraction(0, denominator) == Fraction.zero()
}

test "a difference far below a float's precision still counts" {
  var speck = Fraction.one()
  for _ in 0..200 { speck = speck.times(Fraction(1, 3)) }
  quarter = Fraction(1, 4)
  expect quarter.plus(speck).exceeds(quarter)
  expect not quarter.exceeds(quarter)
  expect quarter.plus(speck).minus(speck) == quarter
}
