import random
import ./samples { sample, usual_thresholds }
import ./structure { EntryError }
import ./worlds {
  document, random_rules, random_worlds, under_some_law, worlds_with_cascades,
  worlds_with_subsidiaries,
}

test "small holdings by several routes add up to a reportable one" {
  lines = ["ann T 10%", "A T 40%", "bob T 50%", "ann A 40%", "bob A 60%"]
  expect sample(lines).standings() == [:reportable, :reportable]
  expect sample(lines).assessed().is_final()
}

test "untraced shares keep undecided only those whom they could put over" {
  lines = ["ann T 20%", "bob T 15%", "cy T 55%", "A T 10% 0%", "cy T 0% 10%"]
  expect sample(lines).standings() == [:undecided, :cleared, :reportable]
  expect sample(lines).assessed().people(:undecided) == [0]
  expect not sample(lines).assessed().is_final()
}

test "control makes someone reportable who owns little" {
  expect sample(["A T 30%", "ann A 51%", "bob A 49%", "cy T 70%"]).standings()
    == [:reportable, :cleared, :reportable]
  expect sample(["ann T 0% 0% 2/3", "bob T 100%"]).standings() == [:reportable, :reportable]
}

test "a list isn't final while someone who wasn't entered could belong on it" {
  expect not sample(["ann T 74%"]).assessed().is_final()
  expect sample(["ann T 75%"]).assessed().is_final()
}

test "the subject has to be a company" {
  expect assess(
    sample(["ann T 1%"]).structure(),
    "ann",
    usual_thresholds(),
  ) fails EntryError.not_a_company(_)
}

test "the model reports the same people" {
  var rng = random.new(1)
  for world in random_worlds(2000) {
    rules = random_rules(edit rng)
    for person, finding in assess(world.structure(), "0", rules.thresholds()).findings {
      expect (finding.standing is :reportable) == world.is_reportable(person, rules)
    }
  }
}

test "whoever turns out to hold what's undocumented, only the undecided can change" {
  var rng = random.new(2)
  for world in random_worlds(1500) {
    rules = random_rules(edit rng)
    found = assess(world.structure(), "0", rules.thresholds())
    for person in 0..=world.person_count() {
      standing = (found.findings.get(person) else found.stranger).standing
      if standing is :undecided { continue }
      expect world.with_gaps_given_to(person).is_reportable(person, rules)
        == (standing is :reportable)

      var documented = copy world
      for company in 0..world.company_count() { document(edit documented, company, 0, edit rng) }
      expect documented.is_reportable(person, rules) == (standing is :reportable)
    }
  }
}

test "nobody is cleared who'd be reportable if some or all of the subsidiaries' votes weren't cast" {
  var rng = random.new(9)
  for entered in worlds_with_subsidiaries(1500) {
    rules = random_rules(edit rng)
    found = assess(entered.structure(), "0", rules.thresholds())
    subsidiaries = entered.voting_subsidiaries()
    for attempt in 0..4 {
      var world = copy entered
      for parent, holders in subsidiaries {
        for holder in holders {
          all = world.votes[parent][holder]
          part = [0, all, rng.below(all)][rng.below(3)]
          world.suspend(parent, holder, if attempt == 0 { all } else { part })
        }
      }

      for person in 0..=world.person_count() {
        if (found.findings.get(person) else found.stranger).standing is :cleared {
          expect not world.with_gaps_given_to(person).is_reportable(person, rules)
        }
      }
    }
  }
}

test "nor anyone who'd be reportable once each suspension had made its own new subsidiaries" {
  var rng = random.new(21)
  for entered in worlds_with_cascades(1500) {
    rules = random_rules(edit rng)
    found = assess(entered.structure(), "0", rules.thresholds())
    for _ in 0..4 {
      world = under_some_law(entered, edit rng)
      for person in 0..=world.person_count() {
        if (found.findings.get(person) else found.stranger).standing is :cleared {
          expect not world.with_gaps_given_to(person).is_reportable(person, rules)
        }
      }
    }
  }
}
