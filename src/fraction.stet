// Exact fractions of any size, from zero upward.
part proofs/fraction

import big { Nat }
import ./divisors { are_coprime, greatest_common, has_common_factors }

// Always in lowest terms, so `==` compares values.
pub type Fraction { pub readonly numerator: Nat, pub readonly denominator: Nat }
  claim @denominator.value() > 0
  claim are_coprime(@numerator.value(), @denominator.value())

pub proof fn equal_values_are_equal(first: Fraction, second: Fraction) {
  claim (first == second) == first.equals(second.top(), second.bottom())

  if first.equals(second.top(), second.bottom()) {
    divisors.lowest_terms_are_unique(first.top(), first.bottom(), second.top(), second.bottom())
    first.numerator.equals_by_value(second.numerator)
    first.denominator.equals_by_value(second.denominator)
  }
}

// The numerator and the denominator as exact numbers, for claims.
pub spec fn Fraction.top(self) -> Int { @numerator.value() }
pub spec fn Fraction.bottom(self) -> Int { @denominator.value() }

// Whether this has the value of `top / bottom`.
pub spec fn Fraction.equals(self, top: Int, bottom: Int) -> Bool {
  @top() * bottom == top * @bottom()
}

// Claims have only whole numbers, so they add up fractions as parts of some number of units, such
// as a common denominator. This is whether that part of `units` comes out whole.
pub spec fn Fraction.fits(self, units: Int) -> Bool {
  opaque
  @of(units) * @bottom() == @top() * units
}

pub spec fn Fraction.of(self, units: Int) -> Int {
  opaque
  @top() * units / @bottom()
}

pub spec fn Fraction.is_sum_of(self, first: Fraction, second: Fraction) -> Bool {
  @equals(
    first.top() * second.bottom() + second.top() * first.bottom(),
    first.bottom() * second.bottom(),
  )
}

pub fn Fraction.zero() -> Fraction {
  claim result.top() == 0 and result.bottom() == 1

  Fraction { numerator: Nat.zero(), denominator: Nat.from_u64(1) }
}

pub fn Fraction.one() -> Fraction {
  claim result.top() == 1 and result.bottom() == 1

  Fraction { numerator: Nat.from_u64(1), denominator: Nat.from_u64(1) }
}

pub fn Fraction.new(numerator: u64, denominator: u64) -> Fraction {
  require denominator > 0
  claim result.equals(numerator, denominator)

  Fraction.ratio(Nat.from_u64(numerator), Nat.from_u64(denominator))
}

pub fn Fraction.ratio(numerator: Nat, denominator: Nat) -> Fraction {
  require not denominator.is_zero()
  claim result.equals(numerator.value(), denominator.value())

  divided_through(numerator, denominator, greatest_common(numerator, denominator))
}

fn divided_through(take numerator: Nat, take denominator: Nat, common: Nat) -> Fraction {
  proved require denominator.value() > 0
  proved require has_common_factors(common.value(), numerator.value(), denominator.value())
  claim result.equals(numerator.value(), denominator.value())

  if common.to_u64() == 1 { return Fraction { numerator, denominator } }
  top = divide_exactly(numerator, common)
  bottom = divide_exactly(denominator, common)
  proof divisors.quotients_are_coprime(top.value(), bottom.value(), common.value())
  Fraction { numerator: top, denominator: bottom }
}

// Reduces a sum or a difference, given its numerator over the product of the two denominators. All
// that cancels is in the square of either one, so a long total takes a short term quickly.
fn over_product(take numerator: Nat, first: Fraction, second: Fraction) -> Fraction {
  spec left = first.top() * second.bottom()
  spec right = second.top() * first.bottom()
  proved require numerator.value() == left + right or numerator.value() == left - right
  claim result.equals(numerator.value(), first.bottom() * second.bottom())

  denominator = first.denominator.mul(second.denominator)
  if denominator.to_u64() is not none { return Fraction.ratio(numerator, denominator) }

  is_shorter = first.denominator.compare(second.denominator) < 0
  shorter = if is_shorter { first.denominator } else { second.denominator }
  proof {
    spec sign = if numerator.value() == left + right { 1 } else { -1 }
    divisors.sum_cancels_within_square(
      first.top(),
      first.bottom(),
      second.top(),
      second.bottom(),
      sign,
      numerator.value(),
    )
  }

  common = greatest_common(greatest_common(numerator, shorter.mul(shorter)), denominator)
  divided_through(numerator, denominator, common)
}

// A greatest common divisor isn't proved to divide its numbers, so whatever divides by one does so
// here, where a remainder panics.
pub fn divide_exactly(multiple: Nat, divisor: Nat) -> Nat {
  claim divisor.value() > 0 and result.value() * divisor.value() == multiple.value()

  division = multiple.div_rem(divisor) else panic("a common divisor isn't zero")
  if not division.remainder.is_zero() { panic("a common divisor leaves no remainder") }
  division.quotient
}

pub fn Fraction.is_zero(self) -> Bool {
  claim result == (@top() == 0)

  @numerator.is_zero()
}

pub fn Fraction.exceeds(self, other: Fraction) -> Bool {
  claim result == (@top() * other.bottom() > other.top() * @bottom())

  @numerator.mul(other.denominator).compare(other.numerator.mul(@denominator)) > 0
}

pub fn Fraction.plus(self, other: Fraction) -> Fraction {
  claim result.equals(@top() * other.bottom() + other.top() * @bottom(), @bottom() * other.bottom())

  if other.is_zero() { return self }
  if @is_zero() { return other }
  numerator = @numerator.mul(other.denominator).add(other.numerator.mul(@denominator))
  over_product(numerator, self, other)
}

// Adds `top / bottom`. Where both denominators are long and share most of their factors, this takes
// one slow greatest common divisor, and `ratio` and `plus` would take about five times as long.
pub fn Fraction.plus_ratio(self, top: Nat, bottom: Nat) -> Fraction {
  require not bottom.is_zero()
  claim result.equals(@top() * bottom.value() + top.value() * @bottom(), @bottom() * bottom.value())

  if @is_zero() or bottom.bit_length() < @denominator.bit_length() / 2 {
    return @plus(Fraction.ratio(top, bottom))
  }

  common = greatest_common(@denominator, bottom)
  own_factor = divide_exactly(bottom, common)
  other_factor = divide_exactly(@denominator, common)
  Fraction.ratio(
    @numerator.mul(own_factor).add(top.mul(other_factor)),
    @denominator.mul(own_factor),
  )
}

// Returns none if `other` is larger.
pub fn Fraction.minus(self, other: Fraction) -> Fraction? {
  claim (result is none) == other.exceeds(self)
  claim if result is some(rest) {
    rest.equals(@top() * other.bottom() - other.top() * @bottom(), @bottom() * other.bottom())
  }

  numerator = try @numerator.mul(other.denominator).checked_sub(other.numerator.mul(@denominator))
  over_product(numerator, self, other)
}

pub fn Fraction.times(self, other: Fraction) -> Fraction {
  claim result.equals(@top() * other.top(), @bottom() * other.bottom())

  Fraction.ratio(@numerator.mul(other.numerator), @denominator.mul(other.denominator))
}

// Returns none if `other` is zero.
pub fn Fraction.divided_by(self, other: Fraction) -> Fraction? {
  claim (result is none) == other.is_zero()
  claim if result is some(quotient) {
    quotient.equals(@top() * other.bottom(), @bottom() * other.top())
  }

  if other.is_zero() { return none }
  Fraction.ratio(@numerator.mul(other.denominator), @denominator.mul(other.numerator))
}
