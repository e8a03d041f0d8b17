import random
import ./models { fraction_of, whole }
import ./samples { amount, sample }
import ./worlds { random_members, random_worlds, worlds_with_cascades, worlds_with_subsidiaries }

// The first person's known and possible votes in the first company.
fn votes_in(lines: [Str]) -> Stake {
  built = sample(lines).structure()
  voting = Voting(built, 0)
  PossibleControl(voting).prospect_of([0]).votes_in(0)
}

fn stake(traced: Str, untraced: Str) -> Stake {
  Stake { traced: amount(traced), untraced: amount(untraced) }
}

fn circles_in(lines: [Str]) -> List<List<Size>> {
  self_controlling_circles(Voting(sample(lines).structure(), 0))
}

test "a sliver of undocumented votes can hide a whole company's" {
  expect votes_in(["A T 100%", "ann A 50%", "bob A 49%"]) == stake("0%", "100%")
  expect votes_in(["A T 100%", "ann A 49%", "bob A 50%"]) == stake("0%", "0%")
}

test "anyone could be behind companies that control each other" {
  lines = ["A T 30%", "ann T 10%", "bob T 60%", "A B 60%", "B A 60%", "bob A 40%", "bob B 40%"]
  expect circles_in(lines) == [[1, 2]]
  expect votes_in(lines) == stake("10%", "30%")
}

test "a company can control itself" {
  expect circles_in(["T T 100%"]) == [[0]]
  expect circles_in(["ann T 100%", "T T 0% 0% 2/3"]) == [[0]]
  expect circles_in(["ann T 10%", "T T 90%"]).is_empty()
}

test "a circle with a minority in it doesn't control itself" {
  expect circles_in(["A T 100%", "B A 100%", "T B 50%"]).is_empty()
}

test "the most that someone could command is what the undocumented and uncast votes would give them" {
  for world in random_worlds(3000) + worlds_with_subsidiaries(1500) + worlds_with_cascades(1000) {
    is_all_cast = world.voting_subsidiaries().all(holders => holders.is_empty())
    built = world.structure()
    voting = Voting(built, 0)
    possible = PossibleControl(voting)
    for person in 0..=world.person_count() {
      prospect = possible.prospect_of(if person == world.stranger() { [] } else { [person] })
      best = world.with_gaps_given_to(person).commanded_by(person)
      votes = prospect.votes_in(0).ceiling()
      seats = prospect.seats_in(0).ceiling()
      best_votes = fraction_of(best.votes, best.castable)
      best_seats = fraction_of(best.seats, whole)
      expect not best_votes.exceeds(votes) and not best_seats.exceeds(seats)
      if possible.circles.is_empty() and is_all_cast {
        expect (votes, seats) == (best_votes, best_seats)
      }

      most = world.most_commanded_by(person)
      expect votes == fraction_of(most.votes, most.castable)
      expect seats == fraction_of(most.seats, whole)
    }
  }
}

test "people command together what one person would with all their holdings" {
  var rng = random.new(12)
  for world in random_worlds(2000) + worlds_with_subsidiaries(1500) + worlds_with_cascades(1000) {
    if world.person_count() < 2 { continue }
    members = random_members(world, edit rng)
    known = world.pooled(members).commanded_by(members[0])
    most = world.pooled(members).most_commanded_by(members[0])

    voting = Voting(world.structure(), 0)
    possible = PossibleControl(voting)
    prospect = possible.prospect_of(members)
    (votes, seats) = (prospect.votes_in(0), prospect.seats_in(0))
    expect votes.traced == fraction_of(known.votes, known.castable)
    expect votes.ceiling() == fraction_of(most.votes, most.castable)
    expect seats.traced == fraction_of(known.seats, whole)
    expect seats.ceiling() == fraction_of(most.seats, whole)
    expect voting.control_path(members, 0).in_subject.total
      == Power { votes: votes.traced, seats: seats.traced }
  }
}

test "the circles are those that hold a majority of all their members" {
  for world in random_worlds(3000) {
    found = self_controlling_circles(Voting(world.structure(), 0))
    expect found.map(members => members.map(member => Int(member))).sorted()
      == world.self_controlling_circles().sorted()
  }
}
