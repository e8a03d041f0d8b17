expect parse("25%") == Fraction(1, 4)
expect parse("12.5%") == Fraction(1, 8)
expect parse("0.001%") == Fraction(1, 100_000)
expect parse("0%") == Fraction.zero()
expect parse("250/1000") == Fraction(1, 4)

test "every digit counts, however many there are" {
  expect parse("25.{"0".repeat(6000)}1%")?.exceeds(Fraction(1, 4)) == true
}

test "anything but a percentage or a ratio is refused" {
  expect parse(each("", "1", "0.5", "%", ".5%", "5.%", "1.2.3%", "12,5%", "1e2%")) is none
}

test "signs, missing digits and division by zero are refused" {
  expect parse(each("-5%", "+5%", "5.-1%", "-1/2", "1/", "/2", "1/0", "1/2/3", "1/2%")) is none
}

expect percentage(Fraction.zero()) == "0%"
expect percentage(Fraction.one()) == "100%"
expect percentage(Fraction(1, 8)) == "12.5%"
expect percentage(Fraction(1, 1_000_000)) == "0.0001%"
expect percentage(Fraction(2, 3)) == "66.6666...% (2/3)"
expect percentage(Fraction(250_000_001, 1_000_000_000)) == "25.0000...% (250000001/1000000000)"

test "what's written has the exact value in it" (top: u16, bottom: u8) {
  value = Fraction(top, u64(bottom) + 1)
  (short, ratio) = percentage(value).cut('(')
  expect parse(ratio?.trim_suffix(")") else short) == value
}
