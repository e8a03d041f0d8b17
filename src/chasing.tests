// No gap that could change the list goes unnamed. Each test settles the named gaps of random worlds
// as an analyst might find them, and expects that the other gaps then add nobody. They differ in
// which of the other gaps go the person's way, and in what they look at:
//
//   The test              The other gaps         What it covers that the rest don't
//   "through a group"     undocumented           a group's ownership
//   "at any level"        undocumented           each threshold on votes in turn, so near misses
//   "behind the circles"  undocumented, circles  ownership, for the cleared and the stranger too
//   "even together"       every kind at once     gaps that only matter beside another kind
//   "one after another"   subsidiaries           suspensions that are entered, and not modeled
//
// end_to_end.tests also calls `check_documenting`, on the gaps that a report prints.
import random
import ./assessment { Assessment, assess }
import ./models { ModelGroup, Rule, Rules, World, whole }
import ./worlds {
  document, random_groups, random_rules, random_trials, random_worlds, under_some_law,
  worlds_with_cascades, worlds_with_subsidiaries,
}

// The gaps that are said to be able to change the list. A closed circle isn't among them, since
// these tests never give one's shares to anybody.
pub data Named {
  undocumented: List<Int> = [],
  // Those that are controlled from within.
  circles: List<List<Int>> = [],
  // Those whose subsidiaries hold votes in them.
  parents: List<Int> = [],
}

fn named_in(found: Assessment) -> Named {
  var named = Named {}
  for gap in found.gaps.filter(gap => gap.could_change_list) {
    match gap.cause {
      :undocumented(company) => named.undocumented.push(company)
      :self_controlling_circle(members) => named.circles.push(members.map(member => Int(member)))
      :voting_subsidiaries(parent, _, _) => named.parents.push(parent)
      :closed_circle(_) => {}
    }
  }

  named
}

// Hands what's undocumented in the named companies to people at random.
fn Named.documented(self, entered: World, edit rng: random.Rng) -> World {
  var world = copy entered
  for company in @undocumented {
    document(edit world, company, world.company_count(), edit rng)
  }

  world
}

// The members of the circles that aren't named.
fn Named.in_other_circles(self, entered: World) -> List<Int> {
  entered.self_controlling_circles()
    .filter(members => not @circles.has(members))
    .flat_map(members => members)
}

// Once the named companies are documented, giving one of these people all that's left doesn't
// change whether they're listed.
pub fn check_documenting(
  entered: World,
  named: Named,
  people: [Size],
  groups: [ModelGroup],
  rules: Rules,
  edit rng: random.Rng,
) {
  world = named.documented(entered, edit rng)
  for person in people {
    expect world.with_gaps_given_to(person).is_listed(person, groups, rules)
      == world.is_listed(person, groups, rules)
  }
}

test "the other undocumented companies add nobody through a group, under any law" {
  var rng = random.new(17)
  for trial in random_trials(edit rng) {
    found = trial.assessed()
    expect found.gaps.any(gap => gap.could_change_list) == not found.is_final()
    undecided = found.people(:undecided)
    for world in [copy trial.world, under_some_law(trial.world, edit rng)] {
      check_documenting(world, named_in(found), undecided, trial.groups, trial.rules, edit rng)
    }
  }
}

test "nor do their votes add anyone at any level, whichever subsidiaries' votes are suspended" {
  var rng = random.new(11)
  for entered in worlds_with_subsidiaries(3000) {
    built = entered.structure()
    var suspended = copy entered
    for parent, holders in entered.voting_subsidiaries() {
      for holder in holders {
        if rng.below(4) > 0 {
          suspended.suspend(parent, holder, entered.votes[parent][holder])
        }
      }
    }

    off = Rule { level: whole, counts_a_tie: false }
    for level in 1..whole {
      rules = Rules { ownership: off, votes: Rule { level, counts_a_tie: false }, board: off }
      found = assess(built, "0", rules.thresholds())
      check_documenting(suspended, named_in(found), found.people(:undecided), [], rules, edit rng)
    }
  }
}

test "whoever is behind the circles that are named, the other circles and companies add nobody" {
  var rng = random.new(each(u64(4), 7))
  for entered in random_worlds(3000) {
    rules = random_rules(edit rng)
    named = named_in(assess(entered.structure(), "0", rules.thresholds()))
    world = named.documented(entered, edit rng)
    others = named.in_other_circles(entered)
    for person in 0..=world.person_count() {
      best = world.with_gaps_given_to(person)
      for theirs in [List<Int>(), named.circles.flat_map(members => members)] {
        expect best.is_reportable(person, rules, theirs + others)
          == world.is_reportable(person, rules, theirs)
      }
    }
  }
}

// Settles the named gaps of every kind, and expects that the others then make no difference to
// control.
fn check_every_kind(entered: World, groups: [ModelGroup], edit rng: random.Rng) {
  rules = random_rules(edit rng)
  found = assess(entered.structure_with(groups), "0", rules.thresholds())
  named = named_in(found)
  world = named.documented(entered, edit rng)

  // Of the other gaps' subsidiaries, `silent` has none and `all_silent` has all.
  subsidiaries = entered.voting_subsidiaries()
  var silent = List.filled(subsidiaries.size, List<Int>()), all_silent = copy subsidiaries
  for parent in named.parents {
    silent[parent] = subsidiaries[parent].filter(_ => rng.below(3) > 0)
    all_silent[parent] = silent[parent]
  }

  // A circle stands for its members' subsidiaries too.
  var theirs = List<Int>()
  for circle in named.circles {
    is_theirs = rng.below(2) == 0
    if is_theirs { theirs.extend(circle) }
    for member in circle {
      if is_theirs { silent[member] = subsidiaries[member] } else { all_silent[member] = [] }
    }
  }

  // A subsidiary that takes a suspension to make is only silent along with that one.
  (silent, all_silent) = (entered.silenced(silent), entered.silenced(all_silent))
  with_others = theirs + named.in_other_circles(entered)
  for person in 0..=world.person_count() {
    if (found.findings.get(person) else found.stranger).standing is :reportable { continue }
    in_groups = groups.filter(group => group.members.has(person)).map(group => copy group.members)
    for people in in_groups + [[Size(person)]] {
      pooled = world.pooled(people)
      best = pooled.with_gaps_given_to(people[0])
      expect rules.catch_control(best.commanded_without(all_silent, people[0], with_others))
        == rules.catch_control(pooled.commanded_without(silent, people[0], theirs))
    }
  }
}

test "however the named gaps turn out, the others can't add anyone by control, even together" {
  (seed, has_groups) = each((u64(10), false), (u64(19), true))
  var rng = random.new(seed)
  for world in worlds_with_subsidiaries(3000) + worlds_with_cascades(3000) {
    groups = if has_groups { random_groups(world, edit rng) } else { [] }
    check_every_kind(world, groups, edit rng)
  }
}

// Suspends all the votes of these parents' subsidiaries, until no more are found.
fn suspended_in(entered: World, parents: [Int]) -> World {
  var world = copy entered
  loop {
    subsidiaries = world.subsidiaries_as_entered()
    if parents.all(parent => subsidiaries[parent].is_empty()) { return world }
    for parent in parents {
      for holder in subsidiaries[parent] {
        world.suspend(parent, holder, world.votes[parent][holder])
      }
    }
  }
}

test "suspending the other subsidiaries one after another adds nobody whom the named ones couldn't" {
  var rng = random.new(22)
  for entered in worlds_with_cascades(3000) {
    // A circle has no gaps for its members' subsidiaries.
    if not entered.self_controlling_circles().is_empty() { continue }
    rules = random_rules(edit rng)
    named = named_in(assess(entered.structure(), "0", rules.thresholds()))
    world = named.documented(entered, edit rng)
    without_others = suspended_in(world, named.parents)
    with_others = suspended_in(world, List.filled_by(entered.company_count(), company => company))
    for person in 0..=entered.person_count() {
      if with_others.is_reportable(person, rules) and not entered.is_reportable(person, rules) {
        expect without_others.is_reportable(person, rules)
      }
    }
  }
}
