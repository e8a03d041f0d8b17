// Reads and writes fractions as an analyst would: "12.5%" or "1/3".
import big { Nat }
import system
import ./fraction { Fraction }

const shown_places = 4

// Reads a percentage or a ratio. A bare number is refused, since "1" could be 1% or everything.
pub fn parse(text: Str) -> Fraction? {
  if text.strip_suffix("%") is some(number) { return parse_percentage(number) }

  (top, some(bottom)) = text.cut('/') else return none
  denominator = try parse_digits(bottom)
  if denominator.is_zero() { return none }
  Fraction.ratio(try parse_digits(top), denominator)
}

fn parse_percentage(number: Str) -> Fraction? {
  (whole, places) = number.cut('.')
  if whole.is_empty() or places == "" { return none }
  decimals = places else ""
  Fraction.ratio(try parse_digits("{whole}{decimals}"), power_of_ten(decimals.size + 2))
}

fn parse_digits(text: Str) -> Nat? { Nat.parse_decimal(text, system.no_limit) }

fn power_of_ten(exponent: Size) -> Nat { Nat.from_u64(10).pow(exponent) }

// Writes a percentage. One that has too many places is cut short, and followed by the exact ratio,
// as in "33.3333...% (1/3)", so that a figure just beside a threshold never looks equal to it.
pub fn percentage(value: Fraction) -> Text {
  scaled = value.numerator.mul(power_of_ten(shown_places + 2))
  division = scaled.div_rem(value.denominator) else panic("a denominator isn't zero")
  digits = division.quotient.decimal().pad_start(shown_places + 1, '0')
  point = digits.size - shown_places
  number = "{digits[..point]}.{digits[point..]}"
  if division.remainder.is_zero() { return "{number.without_trailing_zeros()}%" }
  "{number}...% ({value.numerator}/{value.denominator})"
}
