// Which companies are found to be subsidiaries. What that does to a report is tested in
// subsidiary_reports.tests.
import ./control { Voting }
import ./samples { sample }
import ./worlds { random_worlds, worlds_with_cascades, worlds_with_subsidiaries }

// Those of the first company.
fn subsidiaries_in(lines: [Str]) -> List<Party> {
  Voting(sample(lines).structure(), 0).electorates[0].subsidiaries.keys()
}

test "a subsidiary is controlled by votes or by seats, directly or through others" {
  expect subsidiaries_in(["S T 10%", "T S 51%"]) == [:company(1)]
  expect subsidiaries_in(["S T 10%", "M S 0% 0% 2/3", "T M 51%"]) == [:company(1)]
  expect subsidiaries_in(["S T 10%", "T S 30%", "M S 21%", "T M 51%"]) == [:company(1)]
}

test "a company that only might be a subsidiary isn't one, and nor is the company itself" {
  expect subsidiaries_in(["S T 10%", "T S 50%"]).is_empty()
  expect subsidiaries_in(["T T 100%"]).is_empty()
}

test "a company is a subsidiary if it would be once another's votes were suspended" {
  expect subsidiaries_in(["A T 20%", "T A 41%", "S A 19%", "A S 100%"]) == [:company(1)]
  expect subsidiaries_in(["A T 20%", "T A 41%", "S A 18%", "A S 100%"]).is_empty()
}

test "that may take suspending some of the votes, and casting others" {
  // T controls R, which is also A's. It needs R's votes in A, and S's not to be cast.
  in_a = ["A T 20%", "T A 21%", "R A 20%", "S A 19%"]
  expect subsidiaries_in(in_a + ["A S 100%", "T R 100%", "A R 0% 0% 2/3"]) == [:company(1)]
}

test "a subsidiary with no votes in its parent is left out" {
  expect subsidiaries_in(["S T 10% 0% 1/3", "T S 100%"]).is_empty()
}

test "the subsidiaries are those that recounting gives" {
  for world in random_worlds(1000) + worlds_with_subsidiaries(2000) + worlds_with_cascades(2000) {
    electorates = Voting(world.structure(), 0).electorates
    for parent, expected in world.voting_subsidiaries() {
      expect electorates[parent].subsidiaries == Set.of(expected.map(each => Party.company(each)))
    }
  }
}
