// Greatest common divisors, with the proof that `Nat.gcd` lacks: that no common factor is missed.
import big { Nat }

// Lets a claim speak of every whole number, where `every n: Int` would stop at 64 bits.
pub spec data Whole { value: Int }

pub spec fn divides(divisor: Int, multiple: Int) -> Bool {
  opaque
  divisor > 0 and multiple % divisor == 0
}

// Whether every common factor of `a` and `b` is a factor of `common`.
pub spec fn has_common_factors(common: Int, a: Int, b: Int) -> Bool {
  every factor: Whole {
    if divides(factor.value, a) and divides(factor.value, b) { divides(factor.value, common) }
  }
}

pub spec fn are_coprime(a: Int, b: Int) -> Bool {
  opaque
  has_common_factors(1, a, b)
}

// This is Lehmer's algorithm. That the result divides both numbers is left to `divide_exactly`.
pub fn greatest_common(first: Nat, second: Nat) -> Nat {
  claim has_common_factors(result.value(), first.value(), second.value())

  if greatest_common_word(first, second) is some(common) { return common }
  var a = copy first, b = copy second
  loop {
    invariant has_common_factors(a.value(), first.value(), second.value())
    invariant has_common_factors(b.value(), first.value(), second.value())

    if guess_steps(a, b) is some((upper, lower)) {
      (a, b) = (upper.of(a, b), lower.of(a, b))
    } else {
      division = a.div_rem(b) else return a
      proof remainder_keeps_factors(a.value(), b.value())
      a = b
      b = division.remainder
      if greatest_common_word(a, b) is some(common) { return common }
    }
  }
}

// Returns none unless both numbers fit in an Int.
fn greatest_common_word(first: Nat, second: Nat) -> Nat? {
  claim if result is some(common) {
    has_common_factors(common.value(), first.value(), second.value())
  }

  a = try Int.of(try first.to_u64())
  b = try Int.of(try second.to_u64())
  Nat.from_u64(u64(a.gcd(b)))
}

// The difference between so many of one number and so many of another.
data Difference { of_first: u64, of_second: u64 }

fn Difference.of(self, first: Nat, second: Nat) -> Nat {
  claim has_common_factors(result.value(), first.value(), second.value())

  left = first.mul(Nat.from_u64(@of_first))
  right = second.mul(Nat.from_u64(@of_second))
  left.checked_sub(right) else right.checked_sub(left) else panic("one is the larger")
}

// Runs Euclid's algorithm on just the leading 62 bits, for as long as those settle each quotient,
// and returns how to get its last two remainders from the whole numbers.
fn guess_steps(a: Nat, b: Nat) -> (Difference, Difference)? {
  dropped = try Size.of(a.bit_length() - 62)
  if b.compare(a) > 0 { return none }
  var x = bits_from(a, dropped), y = bits_from(b, dropped)
  var upper = Difference { of_first: 1, of_second: 0 }
  var lower = Difference { of_first: 0, of_second: 1 }
  while y > 0 {
    (quotient, rest) = (x / y, x % y)
    next = Difference {
      of_first: upper.of_first + quotient * lower.of_first,
      of_second: upper.of_second + quotient * lower.of_second,
    }

    if rest < next.of_second or y - rest < next.of_second + lower.of_second { break }
    (x, y, upper, lower) = (y, rest, lower, next)
  }

  if upper.of_second == 0 { none } else { (upper, lower) }
}

// The 64 bits that start at this position.
fn bits_from(number: Nat, position: Size) -> u64 {
  low = number.limbs.get(position / 64) else 0
  high = number.limbs.get(position / 64 + 1) else 0
  shift = position % 64
  if shift == 0 { low } else { (low >> shift) | (high <<% (64 - shift)) }
}

pub proof fn multiple_divides(divisor: Int, times: Int, multiple: Int) {
  require divisor > 0, multiple == divisor * times
  claim divides(divisor, multiple)
}

pub proof fn quotient_is_exact(divisor: Int, multiple: Int) {
  require divides(divisor, multiple)
  claim divisor > 0 and multiple == divisor * (multiple / divisor)
}

proof fn difference_keeps_factors(a: Int, b: Int, of_a: Int, of_b: Int) {
  claim every factor: Whole {
    if divides(factor.value, a) and divides(factor.value, b) {
      divides(factor.value, a * of_a - b * of_b)
    }
  }
}

proof fn remainder_keeps_factors(a: Int, b: Int) {
  require a >= 0, b > 0
  claim has_common_factors(a % b, a, b)
}

pub proof fn quotients_are_coprime(a: Int, b: Int, common: Int) {
  require common > 0, has_common_factors(common, a * common, b * common)
  claim are_coprime(a, b)

  prove every factor: Whole {
    if divides(factor.value, a) and divides(factor.value, b) { divides(factor.value, 1) }
  } by {
    spec d = factor.value
    spec larger = Whole { value: d * common }
    quotient_is_exact(d, b)
    multiple_divides(larger.value, a / d, a * common)
  }
}

// Some `of_first * a + of_second * b` is 1.
spec data Weights { of_first: Int, of_second: Int }

spec fn bezout(a: Int, b: Int) -> Weights {
  opaque

  require a >= 0, b >= 0, are_coprime(a, b)
  decreases b
  claim result.of_first * a + result.of_second * b == 1

  if b == 0 {
    proof only_one_is_coprime_to_zero(a)
    return Weights { of_first: 1, of_second: 0 }
  }

  proof difference_keeps_factors(b, a % b, a / b, -1)
  prove b * (a / b) - (a % b) * -1 == a
  spec next = bezout(b, a % b)
  Weights { of_first: next.of_second, of_second: next.of_first - a / b * next.of_second }
}

proof fn only_one_is_coprime_to_zero(a: Int) {
  require a >= 0, are_coprime(a, 0)
  claim a == 1

  spec factor = Whole { value: if a == 0 { 2 } else { a } }
  prove divides(factor.value, a) and divides(factor.value, 0)
  prove divides(factor.value, 1)
}

pub proof fn lowest_terms_are_unique(a: Int, b: Int, c: Int, d: Int) {
  require a >= 0, b > 0, c >= 0, d > 0, are_coprime(a, b), are_coprime(c, d), a * d == c * b
  claim a == c and b == d

  spec (first, second) = (bezout(a, b), bezout(c, d))

  // Each denominator is a multiple of the other.
  prove d == b * (first.of_first * c + first.of_second * d)

  // And the other way around.
  prove b == d * (second.of_first * a + second.of_second * b)
}

// `top / (b * d)` is the sum or the difference of `a / b` and `c / d`.
pub proof fn sum_cancels_within_square(a: Int, b: Int, c: Int, d: Int, sign: Int, top: Int) {
  require a >= 0, b > 0, c >= 0, d > 0, are_coprime(a, b), are_coprime(c, d)
  require sign == 1 or sign == -1, top == a * d + sign * c * b
  claim has_common_factors(d * d, top, b * d) and has_common_factors(b * b, top, b * d)

  spec (first, second) = (bezout(a, b), bezout(c, d))
  spec (x, y) = (first.of_first * d, first.of_first * sign * c - first.of_second * d)

  // Each square is a difference of multiples of the numerator and the denominator.
  prove top * x - b * d * y == d * d

  spec (u, v) = (second.of_first * sign * b, second.of_first * sign * a - second.of_second * b)
  prove top * u - b * d * v == b * b
}
