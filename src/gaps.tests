import random
import ./assessment { assess }
import ./models { ModelGroup, Rule, Rules, World, whole }
import ./samples { Sample, amount, sample }
import ./worlds {
  document, random_groups, random_rules, random_worlds, worlds_with_cascades,
  worlds_with_subsidiaries,
}

test "gaps that are each too small are named if they're enough together" {
  expect sample(["ann T 70%", "A T 10%", "B T 20%"]).assessed().gaps == [
    Gap { cause: :undocumented(2), ownership: amount("20%"), could_change_list: true },
    Gap { cause: :undocumented(1), ownership: amount("10%"), could_change_list: true },
  ]
}

test "a gap that could only add to someone who's reportable already changes nothing" {
  expect sample(["ann T 80%", "A T 20%"]).assessed().gaps
    == [Gap { cause: :undocumented(1), ownership: amount("20%"), could_change_list: false }]
}

test "a company that the subject merely holds isn't a gap" {
  expect sample(["ann T 100%", "T S 10%", "S S 90%"]).assessed().gaps.is_empty()
}

test "undocumented votes matter with no ownership behind them" {
  expect sample(["ann T 100% 70%", "A T 0% 30%"]).to_chase() == [:undocumented(1)]
  expect sample(["ann T 100%", "A T 0% 0% 2/3"]).to_chase() == [:undocumented(1)]
}

test "a few votes can't matter beside a holder that decides alone" {
  expect sample(["ann T 100% 70%", "A T 0% 30%", "B A 99%"]).to_chase() == [:undocumented(2)]
}

test "a minority matters if part of the undocumented votes could complete it" {
  expect sample(["ann T 100% 70%", "A T 0% 30%", "B A 40%"]).to_chase()
    == [:undocumented(1), :undocumented(2)]
}

test "a circle with nobody behind it is named" {
  expect sample(["ann T 70%", "A T 30%", "A B 100%", "B A 100%"]).to_chase()
    == [:closed_circle([1, 2]), :self_controlling_circle([1, 2])]
}

test "a doubt about votes doesn't name a gap in ownership, or the other way around" {
  expect sample(["ann T 90% 70%", "A T 10% 0%", "A A 100%", "B T 0% 30%"]).to_chase()
    == [:undocumented(2)]
  expect sample(["ann T 70% 99%", "A T 0% 1%"]).to_chase() == [:undocumented(0)]
}

test "only the circle that could decide is named" {
  expect sample(["ann T 100% 69%", "A T 0% 30%", "A A 100%", "B T 0% 1%", "B B 100%"]).to_chase()
    == [:self_controlling_circle([1])]
}

test "a company whose control is settled isn't named, though some of its votes are undocumented" {
  settled = ["A T 0% 30%", "ann A 40%", "C A 40%", "ann C 100%"]
  expect sample(settled + ["ann T 100% 40%", "B T 0% 30%"]).to_chase() == [:undocumented(3)]
}

test "the gaps hold all that's untraced, and one is named exactly when the list isn't final" {
  var rng = random.new(3)
  for world in random_worlds(2000) + worlds_with_subsidiaries(2000) + worlds_with_cascades(1000) {
    found = assess(world.structure(), "0", random_rules(edit rng).thresholds())
    var sum = Fraction.zero()
    for gap in found.gaps { sum = sum.plus(gap.ownership) }
    expect sum == found.ownership.untraced
    expect found.gaps.any(gap => gap.could_change_list) == not found.is_final()
  }
}

test "once the named companies are documented, the others' owners can't change the list" {
  var rng = random.new(4)
  for entered in random_worlds(3000) {
    var world = copy entered
    rules = random_rules(edit rng)
    for gap in assess(world.structure(), "0", rules.thresholds()).gaps {
      if gap.could_change_list and gap.cause is :undocumented(company) {
        document(edit world, company, world.company_count(), edit rng)
      }
    }

    for person in 0..=world.person_count() {
      expect world.with_gaps_given_to(person).is_reportable(person, rules)
        == world.is_reportable(person, rules)
    }
  }
}

test "whoever is behind the circles that are named, the other circles can't change the list" {
  var rng = random.new(7)
  for entered in random_worlds(3000) {
    var world = copy entered, named = List<Int>()
    rules = random_rules(edit rng)
    for gap in assess(world.structure(), "0", rules.thresholds()).gaps {
      if not gap.could_change_list { continue }
      match gap.cause {
        :undocumented(company) => document(edit world, company, world.company_count(), edit rng)
        :self_controlling_circle(members) => named.append(members.map(member => Int(member)))
        :closed_circle(_) | :voting_subsidiaries(_, _, _) => {}
      }
    }

    all = entered.self_controlling_circles().flat_map(members => members)
    others = all.filter(member => not named.has(member))
    for person in 0..=world.person_count() {
      for theirs in [List<Int>(), copy named] {
        expect world.with_gaps_given_to(person).is_reportable(person, rules, theirs + others)
          == world.is_reportable(person, rules, theirs)
      }
    }
  }
}

// Settles the named gaps at random, and expects that the others then make no difference to control.
fn check_other_gaps(entered: World, groups: [ModelGroup], edit rng: random.Rng) {
  rules = random_rules(edit rng)
  found = assess(entered.structure_with(groups), "0", rules.thresholds())
  subsidiaries = entered.voting_subsidiaries()
  var world = copy entered, theirs = List<Int>(), other_circles = List<Int>()
  var silent = List.filled(subsidiaries.size, List<Int>()), all_silent = copy subsidiaries
  for gap in found.gaps {
    match gap.cause {
      :undocumented(company) if gap.could_change_list => {
        document(edit world, company, world.company_count(), edit rng)
      }
      :self_controlling_circle(members) => {
        circle = members.map(member => Int(member))
        if not gap.could_change_list {
          other_circles.append(circle)
        } else if rng.below(2) == 0 {
          // The circle stands for its members' lines too.
          theirs.append(circle)
          for member in circle { silent[member] = subsidiaries[member] }
        } else {
          for member in circle { all_silent[member] = [] }
        }
      }
      :voting_subsidiaries(parent, _, _) if gap.could_change_list => {
        silent[parent] = subsidiaries[parent].filter(_ => rng.below(3) > 0)
        all_silent[parent] = silent[parent]
      }
      else => {}
    }
  }

  // A subsidiary that takes a suspension to make is only silent along with that one.
  (silent, all_silent) = (entered.silenced(silent), entered.silenced(all_silent))
  for person in 0..=world.person_count() {
    if (found.findings.get(person) else found.stranger).standing is :reportable { continue }
    in_groups = groups.filter(group => group.members.has(person)).map(group => copy group.members)
    for people in in_groups + [[Size(person)]] {
      pooled = world.pooled(people)
      best = pooled.with_gaps_given_to(people[0])
      expect rules.catch_control(
        best.commanded_without(all_silent, people[0], theirs + other_circles)
      ) == rules.catch_control(pooled.commanded_without(silent, people[0], theirs))
    }
  }
}

test "however the named gaps turn out, the others can't add anyone by control, even together" {
  var rng = random.new(10)
  for world in worlds_with_subsidiaries(3000) + worlds_with_cascades(3000) {
    check_other_gaps(world, [], edit rng)
  }
}

test "nor can they add anyone through a group" {
  var rng = random.new(19)
  for world in worlds_with_subsidiaries(3000) + worlds_with_cascades(3000) {
    groups = random_groups(world, edit rng)
    check_other_gaps(world, groups, edit rng)
  }
}

test "a gap is named if it matters once a subsidiary that the person controls can't vote" {
  // Ann has S's votes, and P its board. She controls P through S, or else with P's undocumented
  // 10%.
  in_t = ["P T 0% 20%", "ann T 0%", "A T 0% 10%", "bob T 100% 70%"]
  in_p = ["ann P 30%", "S P 25%", "bob P 35%", "ann S 100%", "P S 0% 0% 2/3"]
  expect sample(in_t[..] + in_p).to_chase() == [:undocumented(1), :undocumented(2)]
}

test "the same goes for a subsidiary's votes in the subject" {
  // Ann has 22% with S. A's 8% is enough, but without S it takes the undocumented 3% too.
  in_t = ["ann T 0% 12%", "S T 0% 10%", "A T 0% 8%", "bob T 100% 67%"]
  expect sample(in_t[..] + ["ann S 100%", "T S 0% 0% 2/3"]).to_chase()
    == [:undocumented(0), :undocumented(2)]
}

test "whichever subsidiaries' votes are suspended, the gaps that aren't named can't add anyone" {
  var rng = random.new(11)
  for entered in worlds_with_subsidiaries(3000) {
    built = entered.structure()
    var suspended = copy entered
    for parent, holders in entered.voting_subsidiaries() {
      for holder in holders {
        if rng.below(4) > 0 {
          suspended.suspend(parent, holder, entered.votes[parent][holder])
        }
      }
    }

    // Only the votes count, at every level in turn.
    off = Rule { level: whole, counts_a_tie: false }
    for level in 1..whole {
      rules = Rules { ownership: off, votes: Rule { level, counts_a_tie: false }, board: off }
      found = assess(built, "0", rules.thresholds())
      var world = copy suspended
      for gap in found.gaps {
        if gap.could_change_list and gap.cause is :undocumented(company) {
          document(edit world, company, world.company_count(), edit rng)
        }
      }

      for person in found.people(:undecided) {
        expect rules.catch_control(world.with_gaps_given_to(person).commanded_by(person))
          == rules.catch_control(world.commanded_by(person))
      }
    }
  }
}

// Suspends all the votes of these parents' subsidiaries, until no more are found.
fn settled(entered: World, parents: [Int]) -> World {
  var world = copy entered
  loop {
    subsidiaries = world.subsidiaries_as_entered()
    if parents.all(parent => subsidiaries[parent].is_empty()) { return world }
    for parent in parents {
      for holder in subsidiaries[parent] {
        world.suspend(parent, holder, world.votes[parent][holder])
      }
    }
  }
}

test "settling the other subsidiaries' gaps adds nobody whom the named ones couldn't" {
  var rng = random.new(22)
  for entered in worlds_with_cascades(3000) {
    // A circle has no gaps for its members' subsidiaries.
    if not entered.self_controlling_circles().is_empty() { continue }
    rules = random_rules(edit rng)
    found = assess(entered.structure(), "0", rules.thresholds())
    var documented = copy entered, named = List<Int>()
    for gap in found.gaps.filter(gap => gap.could_change_list) {
      match gap.cause {
        :undocumented(company) =>
          document(edit documented, company, entered.company_count(), edit rng)
        :voting_subsidiaries(parent, _, _) => named.push(parent)
        else => {}
      }
    }

    without_others = settled(documented, named)
    with_others = settled(documented, List.filled_by(entered.company_count(), company => company))
    for person in 0..=entered.person_count() {
      if with_others.is_reportable(person, rules) and not entered.is_reportable(person, rules) {
        expect without_others.is_reportable(person, rules)
      }
    }
  }
}

// Ann controls J, and with it 30% of T's votes, only if A's votes in J are suspended.
fn with_venture(lines: [Str]) -> Sample {
  sample(["bob T 100% 70%", "J T 0% 30%", "ann J 41%", "cy J 39%", "A J 20%"] + lines)
}

fn gap_of(parent: Size, subsidiary: Size, votes: Str) -> Cause {
  :voting_subsidiaries(parent, [subsidiary], amount(votes))
}

test "a gap is named if its suspension makes a subsidiary whose votes could decide" {
  in_a = ["J A 42%", "bob A 38%", "S A 20%"]
  expect with_venture(in_a + ["A S 100%"]).to_chase() == [gap_of(1, 2, "20%"), gap_of(2, 3, "20%")]
}

test "so is one that wins a company on the way to that subsidiary" {
  in_m = ["M A 100%", "J M 42%", "bob M 38%", "S M 20%", "M S 100%"]
  expect with_venture(in_m).to_chase() == [gap_of(1, 2, "20%"), gap_of(3, 4, "20%")]
}

test "a gap on the way isn't named if its suspension makes no difference" {
  in_a = ["M A 90%", "R A 10%", "A R 100%"]
  in_m = ["J M 42%", "bob M 38%", "S M 20%", "M S 100%"]
  expect with_venture(in_a[..] + in_m).to_chase() == [gap_of(1, 2, "20%"), gap_of(3, 5, "20%")]
}

test "two gaps are both named if either would make the subsidiary" {
  in_a = ["M A 30%", "N A 30%", "J A 25%", "bob A 15%"]
  in_m = ["J M 42%", "bob M 38%", "S M 20%", "M S 100%"]
  in_n = ["J N 42%", "bob N 38%", "R N 20%", "N R 100%"]
  expect with_venture(in_a[..] + in_m + in_n).to_chase()
    == [gap_of(1, 2, "20%"), gap_of(3, 5, "20%"), gap_of(4, 6, "20%")]
}

test "a circle is named in place of a member whose suspension makes the subsidiary" {
  in_a = ["M A 30%", "J A 25%", "bob A 45%"]
  expect with_venture(in_a + ["J M 40%", "S M 60%", "M S 100%"]).to_chase()
    == [:self_controlling_circle([3, 4]), gap_of(1, 2, "20%")]
}
