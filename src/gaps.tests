// Which gaps there are, and what's behind each. Which of them could change the list is tested on
// examples in deciders.tests, and on random worlds in chasing.tests.
import random
import ./assessment { assess }
import ./samples { amount, sample }
import ./worlds { random_rules, random_worlds, worlds_with_cascades, worlds_with_subsidiaries }

test "gaps that are each too small are named if they're enough together" {
  expect sample(["ann T 70%", "A T 10%", "B T 20%"]).assessed().gaps == [
    Gap { cause: :undocumented(2), ownership: amount("20%"), could_change_list: true },
    Gap { cause: :undocumented(1), ownership: amount("10%"), could_change_list: true },
  ]
}

test "a gap that could only add to someone who's reportable already changes nothing" {
  expect sample(["ann T 80%", "A T 20%"]).assessed().gaps
    == [Gap { cause: :undocumented(1), ownership: amount("20%"), could_change_list: false }]
}

test "a company that the subject merely holds isn't a gap" {
  expect sample(["ann T 100%", "T S 10%", "S S 90%"]).assessed().gaps.is_empty()
}

test "the gaps hold all that's untraced, and one is named exactly when the list isn't final" {
  var rng = random.new(3)
  for world in random_worlds(2000) + worlds_with_subsidiaries(2000) + worlds_with_cascades(1000) {
    found = assess(world.structure(), "0", random_rules(edit rng).thresholds())
    var sum = Fraction.zero()
    for gap in found.gaps { sum = sum.plus(gap.ownership) }
    expect sum == found.ownership.untraced
    expect found.gaps.any(gap => gap.could_change_list) == not found.is_final()
  }
}
