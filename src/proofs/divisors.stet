part of divisors

pub proof fn multiple_divides(divisor: Int, times: Int, multiple: Int) {
  require divisor > 0, multiple == divisor * times
  claim divides(divisor, multiple)
}

pub proof fn quotient_is_exact(divisor: Int, multiple: Int) {
  require divides(divisor, multiple)
  claim divisor > 0 and multiple == divisor * (multiple / divisor)
}

proof fn difference_keeps_factors(a: Int, b: Int, of_a: Int, of_b: Int) {
  claim every factor: Whole {
    if divides(factor.value, a) and divides(factor.value, b) {
      divides(factor.value, a * of_a - b * of_b)
    }
  }
}

proof fn remainder_keeps_factors(a: Int, b: Int) {
  require a >= 0, b > 0
  claim has_common_factors(a % b, a, b)
}

pub proof fn quotients_are_coprime(a: Int, b: Int, common: Int) {
  require common > 0, has_common_factors(common, a * common, b * common)
  claim are_coprime(a, b)

  prove every factor: Whole {
    if divides(factor.value, a) and divides(factor.value, b) { divides(factor.value, 1) }
  } by {
    spec d = factor.value
    spec larger = Whole { value: d * common }
    multiple_divides(larger.value, a / d, a * common)
  }
}

// Some `of_first * a + of_second * b` is 1.
spec data Weights { of_first: Int, of_second: Int }

spec fn bezout(a: Int, b: Int) -> Weights {
  opaque

  require a >= 0, b >= 0, are_coprime(a, b)
  decreases b
  claim result.of_first * a + result.of_second * b == 1

  if b == 0 {
    proof only_one_is_coprime_to_zero(a)
    return Weights { of_first: 1, of_second: 0 }
  }

  proof difference_keeps_factors(b, a % b, a / b, -1)
  prove b * (a / b) - (a % b) * -1 == a
  spec next = bezout(b, a % b)
  Weights { of_first: next.of_second, of_second: next.of_first - a / b * next.of_second }
}

proof fn only_one_is_coprime_to_zero(a: Int) {
  require a >= 0, are_coprime(a, 0)
  claim a == 1

  spec factor = Whole { value: if a == 0 { 2 } else { a } }
  prove divides(factor.value, a) and divides(factor.value, 0)
  prove divides(factor.value, 1)
}

pub proof fn lowest_terms_are_unique(a: Int, b: Int, c: Int, d: Int) {
  require a >= 0, b > 0, c >= 0, d > 0, are_coprime(a, b), are_coprime(c, d), a * d == c * b
  claim a == c and b == d

  spec (first, second) = (bezout(a, b), bezout(c, d))

  // Each denominator is a multiple of the other.
  prove d == b * (first.of_first * c + first.of_second * d)

  // And the other way around.
  prove b == d * (second.of_first * a + second.of_second * b)
}

// `top / (b * d)` is the sum or the difference of `a / b` and `c / d`.
pub proof fn sum_cancels_within_square(a: Int, b: Int, c: Int, d: Int, sign: Int, top: Int) {
  require a >= 0, b > 0, c >= 0, d > 0, are_coprime(a, b), are_coprime(c, d)
  require sign == 1 or sign == -1, top == a * d + sign * c * b
  claim has_common_factors(d * d, top, b * d) and has_common_factors(b * b, top, b * d)

  spec (first, second) = (bezout(a, b), bezout(c, d))
  spec (x, y) = (first.of_first * d, first.of_first * sign * c - first.of_second * d)

  // Each square is a difference of multiples of the numerator and the denominator.
  prove top * x - b * d * y == d * d

  spec (u, v) = (second.of_first * sign * b, second.of_first * sign * a - second.of_second * b)
  prove top * u - b * d * v == b * b
}
