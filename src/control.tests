import ./fraction { Fraction }
import ./models { fraction_of, whole }
import ./samples { amount, sample }
import ./worlds { random_worlds }

// The first person's votes in the first company.
fn votes_in(lines: [Str]) -> Fraction {
  Voting(sample(lines).structure(), 0).bloc_of([0]).count_in(0).power.votes
}

test "a chain of majorities passes on all of its votes" {
  expect votes_in(["A T 30%", "B A 51%", "ann B 51%"]) == amount("30%")
}

test "exactly half isn't control" { expect votes_in(["A T 100%", "ann A 50% 50% 1/2"]).is_zero() }

test "minorities combine into control" {
  expect votes_in(["A T 40%", "ann A 30%", "B A 21%", "ann B 100%", "ann T 5%"]) == amount("45%")
}

test "appointing most of the board is control, and shares without votes aren't" {
  expect votes_in(["A T 40%", "ann A 0% 0% 3/5"]) == amount("40%")
  expect votes_in(["A T 40%", "ann A 90% 0%"]).is_zero()
}

test "control can't rest on itself" {
  expect votes_in(["ann T 30%", "S T 30%", "T S 100%"]) == amount("30%")
}

test "a company's own votes aren't cast" {
  expect votes_in(["A T 40%", "ann A 46%", "A A 10%"]) == amount("40%")
  expect votes_in(["ann T 60%", "T T 20%"]) == amount("75%")
}

test "two people may control a company that neither does, and one that both do counts once" {
  lines = each(["A T 40%", "ann A 50%", "bob A 50%"], ["A T 40%", "ann A 60%", "bob A 0% 0% 2/3"])
  expect Voting(sample(lines).structure(), 0).bloc_of([0, 1]).count_in(0).power.votes
    == amount("40%")
}

test "a path has only the companies that it needs, in the order that they were won" {
  path = Voting(sample(["A T 30%", "B A 60%", "ann B 60%", "ann Other 100%"]).structure(), 0)
    .control_path([0], 0)
  expect path.steps.map(step => step.company) == [2, 1]
}

test "power is what recounting gives, and its path bears it out" {
  for world in random_worlds(3000) {
    built = world.structure()
    voting = Voting(built, 0)
    for person in 0..world.person_count() {
      tally = world.commanded_by(person)
      expected = Power {
        votes: fraction_of(tally.votes, tally.castable),
        seats: fraction_of(tally.seats, whole),
      }

      expect voting.bloc_of([person]).count_in(0).power == expected

      path = voting.control_path([person], 0)
      var won: List<Party> = [:person(person)]
      for step in path.steps {
        expect step.total.is_majority() and step.holdings.all(held => won.has(held.0))
        won.push(:company(step.company))
      }

      expect path.in_subject.total == expected
      expect path.in_subject.holdings.all(held => won.has(held.0))
    }
  }
}
