// Exact fractions of any size, from zero upward.
import big { Nat }

// Always in lowest terms, so `==` compares values.
pub type Fraction { pub readonly numerator: Nat, pub readonly denominator: Nat }
  claim @denominator.value() > 0

// The numerator and the denominator as exact numbers, for claims.
pub spec fn Fraction.top(self) -> Int { @numerator.value() }
pub spec fn Fraction.bottom(self) -> Int { @denominator.value() }

// Whether this has the value of `top / bottom`.
pub spec fn Fraction.equals(self, top: Int, bottom: Int) -> Bool {
  @top() * bottom == top * @bottom()
}

pub fn Fraction.zero() -> Fraction {
  claim result.top() == 0 and result.bottom() == 1

  Fraction { numerator: Nat.zero(), denominator: Nat.from_u64(1) }
}

pub fn Fraction.one() -> Fraction {
  claim result.top() == 1 and result.bottom() == 1

  Fraction { numerator: Nat.from_u64(1), denominator: Nat.from_u64(1) }
}

pub fn Fraction.new(numerator: u64, denominator: u64) -> Fraction {
  require denominator > 0
  claim result.equals(numerator, denominator)

  Fraction.ratio(Nat.from_u64(numerator), Nat.from_u64(denominator))
}

pub fn Fraction.ratio(numerator: Nat, denominator: Nat) -> Fraction {
  require not denominator.is_zero()
  claim result.equals(numerator.value(), denominator.value())

  common = numerator.gcd(denominator)
  Fraction {
    numerator: divide_exactly(numerator, common),
    denominator: divide_exactly(denominator, common),
  }
}

// `Nat.gcd` isn't proved, so whatever divides by its result does so here, where a remainder panics.
pub fn divide_exactly(multiple: Nat, divisor: Nat) -> Nat {
  claim divisor.value() > 0 and result.value() * divisor.value() == multiple.value()

  division = multiple.div_rem(divisor) else panic("a common divisor isn't zero")
  if not division.remainder.is_zero() { panic("a common divisor leaves no remainder") }
  division.quotient
}

pub fn Fraction.is_zero(self) -> Bool {
  claim result == (@top() == 0)

  @numerator.is_zero()
}

pub fn Fraction.exceeds(self, other: Fraction) -> Bool {
  claim result == (@top() * other.bottom() > other.top() * @bottom())

  @numerator.mul(other.denominator).compare(other.numerator.mul(@denominator)) > 0
}

pub fn Fraction.plus(self, other: Fraction) -> Fraction {
  claim result.equals(@top() * other.bottom() + other.top() * @bottom(), @bottom() * other.bottom())

  if other.is_zero() { return self }
  if @is_zero() { return other }
  numerator = @numerator.mul(other.denominator).add(other.numerator.mul(@denominator))
  Fraction.ratio(numerator, @denominator.mul(other.denominator))
}

// Returns none if `other` is larger.
pub fn Fraction.minus(self, other: Fraction) -> Fraction? {
  claim (result is none) == other.exceeds(self)
  claim if result is some(rest) {
    rest.equals(@top() * other.bottom() - other.top() * @bottom(), @bottom() * other.bottom())
  }

  numerator = try @numerator.mul(other.denominator).checked_sub(other.numerator.mul(@denominator))
  Fraction.ratio(numerator, @denominator.mul(other.denominator))
}

pub fn Fraction.times(self, other: Fraction) -> Fraction {
  claim result.equals(@top() * other.top(), @bottom() * other.bottom())

  Fraction.ratio(@numerator.mul(other.numerator), @denominator.mul(other.denominator))
}

// Returns none if `other` is zero.
pub fn Fraction.divided_by(self, other: Fraction) -> Fraction? {
  claim (result is none) == other.is_zero()
  claim if result is some(quotient) {
    quotient.equals(@top() * other.bottom(), @bottom() * other.top())
  }

  if other.is_zero() { return none }
  Fraction.ratio(@numerator.mul(other.denominator), @denominator.mul(other.numerator))
}
