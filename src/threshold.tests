fn standing_of(threshold: Str, traced: Str, untraced: Str) -> Standing? {
  stake = Stake { traced: try notation.parse(traced), untraced: try notation.parse(untraced) }
  Threshold.parse(threshold)?.standing(stake)
}

expect standing_of("more than 25%", "25%", "0%") == :cleared
expect standing_of("at least 25%", "25%", "0%") == :reportable
expect standing_of("more than 25%", "25.0000000000000000000001%", "0%") == :reportable
expect standing_of("more than 25%", "20%", "5%") == :cleared
expect standing_of("at least 25%", "20%", "5%") == :undecided
expect standing_of("more than 25%", "0%", "100%") == :undecided
expect standing_of("more than 1/3", "1/3", "0%") == :cleared
expect standing_of("more than 0%", "0%", "0%") == :cleared

expect Threshold.parse("at least 1/10")?.text() == "at least 10%"

test "a threshold has to say how it compares, and be one that a person could miss" {
  expect Threshold.parse(each("25%", "over 25%", "at least", "at least 0%", "at least 101%"))
    is none
}
