// The figures and the standings of groups and their members. To the models, a group is one person
// who has been given all its members' holdings. What's printed is in group_reports.tests.
import random
import ./assessment { assess }
import ./samples { with_pair }
import ./worlds { Trial, document, random_trials, under_some_law }

test "a group that pools control isn't tested on ownership" {
  lines = ["ann T 20% 10%", "bob T 20% 10%", "cy T 60% 80%"]
  expect with_pair(:everything, lines).standings() == [:reportable, :reportable, :reportable]
  expect with_pair(:control, lines).standings() == [:cleared, :cleared, :reportable]
  expect with_pair(:control, lines).assessed().group_findings[0].stakes.ownership is none
}

test "a group has the figures and the standing of one person with all its members' holdings" {
  var rng = random.new(13)
  for trial in random_trials(edit rng) {
    for index, finding in trial.assessed().group_findings {
      group = trial.groups[index]
      pooled = trial.world.pooled(group.members).structure()
      thresholds = trial.rules.for_group(group).thresholds()
      one = copy assess(pooled, "0", thresholds).findings[group.members[0]]
      expect finding.standing == one.standing
      expect (finding.stakes.votes, finding.stakes.board) == (one.stakes.votes, one.stakes.board)
      expect finding.stakes.ownership
        == if group.pools is :everything { some(one.stakes.ownership) } else { none }
    }
  }
}

test "the model reports the same people, alone or through their groups" {
  var rng = random.new(14)
  for trial in random_trials(edit rng) {
    for person, finding in trial.assessed().findings {
      expect (finding.standing is :reportable)
        == trial.world.is_listed(person, trial.groups, trial.rules)
    }
  }
}

test "nobody is cleared whose group could meet a threshold, whoever holds the rest, under any law" {
  var rng = random.new(15)
  for trial in random_trials(edit rng) {
    var documented = trial.world
    for company in 0..documented.company_count() { document(edit documented, company, 0, edit rng) }
    suspended = under_some_law(trial.world, edit rng)
    for person in trial.assessed().people(:cleared) {
      for world in [documented, suspended.with_gaps_given_to(person)] {
        expect not world.is_listed(person, trial.groups, trial.rules)
      }
    }
  }
}

test "adding a group takes nobody off the list, clears nobody, and changes nobody's own figures" {
  var rng = random.new(16)
  for trial in random_trials(edit rng) {
    added = trial.groups.last() else continue
    before = Trial { ..trial, groups: trial.groups[..trial.groups.size - 1] }.assessed()
    after = trial.assessed()
    expect after.ownership == before.ownership and after.stranger == before.stranger
    expect after.gaps.map(gap => gap.cause) == before.gaps.map(gap => gap.cause)
    for person, was in before.findings {
      now = after.findings[person]
      expect now.stakes == was.stakes
      if was.standing is :reportable { expect now.standing is :reportable }
      if now.standing is :cleared { expect was.standing is :cleared }
      if not added.members.has(person) { expect now.standing == was.standing }
    }
  }
}
