// Greatest common divisors, with the proof that `Nat.gcd` lacks: that no common factor is missed.
part proofs/divisors

import big { Nat }

// Lets a claim speak of every whole number, where `every n: Int` would stop at 64 bits.
pub spec data Whole { value: Int }

pub spec fn divides(divisor: Int, multiple: Int) -> Bool {
  opaque
  divisor > 0 and multiple % divisor == 0
}

// Whether every common factor of `a` and `b` is a factor of `common`.
pub spec fn has_common_factors(common: Int, a: Int, b: Int) -> Bool {
  every factor: Whole {
    if divides(factor.value, a) and divides(factor.value, b) { divides(factor.value, common) }
  }
}

pub spec fn are_coprime(a: Int, b: Int) -> Bool {
  opaque
  has_common_factors(1, a, b)
}

// This is Lehmer's algorithm. That the result divides both numbers is left to `divide_exactly`.
pub fn greatest_common(first: Nat, second: Nat) -> Nat {
  claim has_common_factors(result.value(), first.value(), second.value())

  if greatest_common_word(first, second) is some(common) { return common }
  var a = copy first, b = copy second
  loop {
    invariant has_common_factors(a.value(), first.value(), second.value())
    invariant has_common_factors(b.value(), first.value(), second.value())

    if guess_steps(a, b) is some((upper, lower)) {
      (a, b) = (upper.of(a, b), lower.of(a, b))
    } else {
      division = a.div_rem(b) else return a
      proof remainder_keeps_factors(a.value(), b.value())
      a = b
      b = division.remainder
      if greatest_common_word(a, b) is some(common) { return common }
    }
  }
}

// Returns none unless both numbers fit in an Int.
fn greatest_common_word(first: Nat, second: Nat) -> Nat? {
  claim if result is some(common) {
    has_common_factors(common.value(), first.value(), second.value())
  }

  a = try Int.of(try first.to_u64())
  b = try Int.of(try second.to_u64())
  Nat.from_u64(u64(a.gcd(b)))
}

// The difference between so many of one number and so many of another.
data Difference { of_first: u64, of_second: u64 }

fn Difference.of(self, first: Nat, second: Nat) -> Nat {
  claim has_common_factors(result.value(), first.value(), second.value())

  left = first.mul(Nat.from_u64(@of_first))
  right = second.mul(Nat.from_u64(@of_second))
  left.checked_sub(right) else right.checked_sub(left) else panic("one is the larger")
}

// Runs Euclid's algorithm on just the leading 62 bits, for as long as those settle each quotient,
// and returns how to get its last two remainders from the whole numbers.
fn guess_steps(a: Nat, b: Nat) -> (Difference, Difference)? {
  dropped = try Size.of(a.bit_length() - 62)
  if b.compare(a) > 0 { return none }
  var x = bits_from(a, dropped), y = bits_from(b, dropped)
  var upper = Difference { of_first: 1, of_second: 0 }
  var lower = Difference { of_first: 0, of_second: 1 }
  while y > 0 {
    (quotient, rest) = (x / y, x % y)
    next = Difference {
      of_first: upper.of_first + quotient * lower.of_first,
      of_second: upper.of_second + quotient * lower.of_second,
    }

    if rest < next.of_second or y - rest < next.of_second + lower.of_second { break }
    (x, y, upper, lower) = (y, rest, lower, next)
  }

  if upper.of_second == 0 { none } else { (upper, lower) }
}

// The 64 bits that start at this position.
fn bits_from(number: Nat, position: Size) -> u64 {
  low = number.limbs.get(position / 64) else 0
  high = number.limbs.get(position / 64 + 1) else 0
  shift = position % 64
  if shift == 0 { low } else { (low >> shift) | (high <<% (64 - shift)) }
}
