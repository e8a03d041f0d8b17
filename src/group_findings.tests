// The figures and the standings of groups and their members. To the models, a group is one person
// who has been given all its members' holdings. What's printed is in group_reports.tests.
import random
import ./assessment { Assessment, assess }
import ./models { ModelGroup, Rules, World }
import ./samples { Sample, SampleGroup, sample }
import ./structure { Pooling }
import ./worlds {
  document, random_groups, random_rules, random_worlds, under_some_law, worlds_with_cascades,
  worlds_with_subsidiaries,
}

// Ann and Bob are a group.
fn with_pair(pools: Pooling, lines: [Str]) -> Sample {
  sample(lines, groups: [SampleGroup { name: "Pair", members: ["ann", "bob"], pools }])
}

test "a group that pools control isn't tested on ownership" {
  lines = ["ann T 20% 10%", "bob T 20% 10%", "cy T 60% 80%"]
  expect with_pair(:everything, lines).standings() == [:reportable, :reportable, :reportable]
  expect with_pair(:control, lines).standings() == [:cleared, :cleared, :reportable]
  expect with_pair(:control, lines).assessed().group_findings[0].stakes.ownership is none
}

test "someone who's reportable through a group keeps no gap open" {
  case = with_pair(each(Pooling.all), ["ann T 20%", "bob T 20%", "cy T 50%", "A T 10%"])
  expect case.assessed().is_final() and case.to_chase().is_empty()
}

test "nor do they while someone else keeps another gap open" {
  people = ["ann T 20%", "bob T 10%", "cy T 20% 0%", "dee T 40% 60%"]
  case = with_pair(:control, people[..] + ["A T 0% 10%", "B T 10% 0%"])
  expect case.standings() == [:reportable, :reportable, :undecided, :reportable]
  expect case.to_chase() == [:undocumented(2)]
}

test "an undecided group keeps a gap open while any one member isn't reportable" {
  case = with_pair(:control, ["ann T 30% 10%", "bob T 0% 10%", "cy T 70% 70%"])
  expect case.standings() == [:reportable, :undecided, :reportable]
  expect case.to_chase() == [:undocumented(0)]
}

test "undocumented shares can't change the list through a group that pools control" {
  lines = ["ann T 10%", "bob T 10%", "cy T 70%", "A T 10% 0%", "B T 0% 10%"]
  expect with_pair(:control, lines).to_chase() == [:undocumented(2)]
  expect with_pair(:everything, lines).to_chase() == [:undocumented(1), :undocumented(2)]
}

test "a member's own ownership keeps a gap open beside a group that's cleared" {
  case = with_pair(:control, ["ann T 20% 0%", "bob T 10% 0%", "cy T 60% 100%", "A T 10% 0%"])
  expect case.assessed().group_findings[0].standing is :cleared
  expect case.standings() == [:undecided, :cleared, :reportable]
  expect case.to_chase() == [:undocumented(1)]
}

test "a company that the members control together isn't named for its undocumented votes" {
  in_t = ["A T 0% 20%", "B T 0% 10%", "cy T 100% 70%"]
  case = with_pair(:control, in_t[..] + ["ann A 30%", "bob A 30%", "cy A 35%"])
  expect case.to_chase() == [:undocumented(2)]
}

data Trial { world: World, groups: List<ModelGroup>, rules: Rules }

fn random_trials(edit rng: random.Rng) -> List<Trial> {
  (random_worlds(1000) + worlds_with_subsidiaries(1000) + worlds_with_cascades(500)).map(world => {
    Trial { world, groups: random_groups(world, edit rng), rules: random_rules(edit rng) }
  })
}

fn Trial.assessed(self) -> Assessment {
  assess(@world.structure_with(@groups), "0", @rules.thresholds())
}

test "a group has the figures and the standing of one person with all its members' holdings" {
  var rng = random.new(13)
  for trial in random_trials(edit rng) {
    for index, finding in trial.assessed().group_findings {
      group = trial.groups[index]
      pooled = trial.world.pooled(group.members).structure()
      thresholds = trial.rules.for_group(group).thresholds()
      one = copy assess(pooled, "0", thresholds).findings[group.members[0]]
      expect finding.standing == one.standing
      expect (finding.stakes.votes, finding.stakes.board) == (one.stakes.votes, one.stakes.board)
      expect finding.stakes.ownership
        == if group.pools is :everything { some(one.stakes.ownership) } else { none }
    }
  }
}

test "the model reports the same people, alone or through their groups" {
  var rng = random.new(14)
  for trial in random_trials(edit rng) {
    for person, finding in trial.assessed().findings {
      expect (finding.standing is :reportable)
        == trial.world.is_listed(person, trial.groups, trial.rules)
    }
  }
}

test "nobody is cleared whose group could meet a threshold, whoever holds the rest, under any law" {
  var rng = random.new(15)
  for trial in random_trials(edit rng) {
    var documented = trial.world
    for company in 0..documented.company_count() { document(edit documented, company, 0, edit rng) }
    suspended = under_some_law(trial.world, edit rng)
    for person in trial.assessed().people(:cleared) {
      for world in [documented, suspended.with_gaps_given_to(person)] {
        expect not world.is_listed(person, trial.groups, trial.rules)
      }
    }
  }
}

test "adding a group takes nobody off the list, clears nobody, and changes nobody's own figures" {
  var rng = random.new(16)
  for trial in random_trials(edit rng) {
    added = trial.groups.last() else continue
    before = Trial { ..trial, groups: trial.groups[..trial.groups.size - 1] }.assessed()
    after = trial.assessed()
    expect after.ownership == before.ownership and after.stranger == before.stranger
    expect after.gaps.map(gap => gap.cause) == before.gaps.map(gap => gap.cause)
    for person, was in before.findings {
      now = after.findings[person]
      expect now.stakes == was.stakes
      if was.standing is :reportable { expect now.standing is :reportable }
      if now.standing is :cleared { expect was.standing is :cleared }
      if not added.members.has(person) { expect now.standing == was.standing }
    }
  }
}

test "a gap is named exactly when the list isn't final, and the others can't add anyone" {
  var rng = random.new(17)
  for trial in random_trials(edit rng) {
    found = trial.assessed()
    named = found.gaps.filter(gap => gap.could_change_list)
    expect named.is_empty() == found.is_final()
    for entered in [copy trial.world, under_some_law(trial.world, edit rng)] {
      var world = copy entered
      for gap in named {
        if gap.cause is :undocumented(company) {
          document(edit world, company, world.company_count(), edit rng)
        }
      }

      for person in found.people(:undecided) {
        expect world.with_gaps_given_to(person).is_listed(person, trial.groups, trial.rules)
          == world.is_listed(person, trial.groups, trial.rules)
      }
    }
  }
}
