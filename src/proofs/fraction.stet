part of fraction

pub proof fn Fraction.part_is(self, units: Int, part: Int) {
  claim @equals(part, units) == (@fits(units) and @of(units) == part)
}

pub proof fn Fraction.part_scales(self, units: Int, factor: Int) {
  require @fits(units)
  claim @fits(units * factor) and @of(units * factor) == factor * @of(units)

  @part_is(units * factor, factor * @of(units))
}

pub proof fn Fraction.factor_cancels(self, top: Int, bottom: Int, factor: Int) {
  require factor > 0
  claim @equals(top * factor, bottom * factor) == @equals(top, bottom)
}

pub proof fn Fraction.equals_same(self, a: Int, b: Int, c: Int, d: Int) {
  require b > 0, @equals(a, b), c * b == d * a
  claim @equals(c, d)
}

// If two of the three are these parts of `units`, so is the other.
pub proof fn parts_add(
  sum: Fraction,
  first: Fraction,
  second: Fraction,
  units: Int,
  a: Int,
  b: Int,
) {
  require sum.is_sum_of(first, second), second.equals(b, units)
  claim first.equals(a, units) == sum.equals(a + b, units)

  spec sum_error = sum.top() * units - (a + b) * sum.bottom()
  spec first_error = first.top() * units - a * first.bottom()
  prove sum_error * (first.bottom() * second.bottom())
    == first_error * (sum.bottom() * second.bottom())
  zero_together(
    sum_error,
    first.bottom() * second.bottom(),
    first_error,
    sum.bottom() * second.bottom(),
  )
}

proof fn zero_together(a: Int, b: Int, c: Int, d: Int) {
  require b > 0, d > 0, a * b == c * d
  claim (a == 0) == (c == 0)
}

pub proof fn positive_together(a: Int, b: Int, c: Int, d: Int) {
  require b > 0, d > 0, a * b == c * d
  claim (a > 0) == (c > 0)
}
