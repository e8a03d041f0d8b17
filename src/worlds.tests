// Draws random structures, groups and thresholds, and random ways that their gaps could turn out.
// The models that judge them are in models.tests.
import random
import ./assessment { Assessment, assess }
import ./models { ModelGroup, Rule, Rules, World, whole }
import ./structure { Pooling }

// This many worlds of four companies and three people, where circles and ties are dense, and then a
// fifth as many of other sizes.
pub fn random_worlds(count: Int) -> List<World> {
  small = List.filled_by(count, seed => random_world(seed, companies: 4, people: 3))
  small + List.filled_by(count / 5, seed => world_of_any_size(seed))
}

// From 1 to 12 companies, and from no people to 14.
pub fn world_of_any_size(seed: Int) -> World {
  random_world(seed, companies: 1 + seed % 12, people: seed / 12 % 15)
}

fn random_world(seed: Int, companies: Int, people: Int) -> World {
  var rng = random.new(u64(seed)), world = World { shares: [], votes: [], seats: [] }
  holders = companies + people
  for _ in 0..companies {
    shares = random_row(holders, edit rng)
    world.shares.push(shares)
    world.votes.push(if rng.below(2) == 0 { shares } else { random_row(holders, edit rng) })
    has_seats = rng.below(4) == 0
    world.seats.push(if has_seats { random_row(holders, edit rng) } else { empty_row(holders) })
  }

  world
}

// The same worlds, where up to three companies have been given a subsidiary that holds votes in
// them. Few have one otherwise.
pub fn worlds_with_subsidiaries(count: Int) -> List<World> {
  var rng = random.new(8), worlds = random_worlds(count)
  for edit world in worlds {
    holders = world.company_count() + world.person_count()
    for _ in 0..=rng.below(3) {
      parent = rng.below(world.company_count())
      subsidiary = rng.below(world.company_count())
      majority = row_with(parent, 7 + rng.below(6), holders, edit rng)
      if rng.below(3) == 0 {
        // Someone else often has its votes, and so controls it too.
        world.seats[subsidiary] = majority
        world.votes[subsidiary] = row_with(rng.below(holders), rng.below(13), holders, edit rng)
      } else {
        world.votes[subsidiary] = majority
      }

      world.votes[parent] = row_with(subsidiary, 1 + rng.below(6), holders, edit rng)
    }
  }

  worlds
}

// The same worlds, with a row of companies in which each is just short of controlling the one
// before, and that one holds votes in it. So one suspension often makes a subsidiary after another.
pub fn worlds_with_cascades(count: Int) -> List<World> {
  var rng = random.new(20), worlds = worlds_with_subsidiaries(count)
  for edit world in worlds {
    if world.company_count() < 3 { continue }
    holders = world.company_count() + world.person_count()
    var row = List.filled_by(world.company_count(), company => company)
    rng.shuffle(edit row)
    row.truncate(3 + rng.below(3))
    world.votes[row[0]] = row_with(row[1], 7 + rng.below(6), holders, edit rng)
    for at in 1..row.size {
      above = row.get(at + 1) else holders - 1
      (held_above, held_below) = (5 + rng.below(2), 1 + rng.below(3))
      var votes = row_with(above, held_above + held_below, holders, edit rng)
      votes[above] -= held_below
      votes[row[at - 1]] += held_below
      world.votes[row[at]] = votes
    }
  }

  worlds
}

// Two or more different people in any order, and most often two or three.
pub fn random_members(world: World, edit rng: random.Rng) -> List<Size> {
  require world.person_count() >= 2

  var people = List.filled_by(world.person_count(), person => Size(person))
  rng.shuffle(edit people)
  people.truncate([2, 2, 3, 2 + rng.below(people.size - 1)][rng.below(4)])
  people
}

// Up to three groups, which often share members.
pub fn random_groups(world: World, edit rng: random.Rng) -> List<ModelGroup> {
  if world.person_count() < 2 { return [] }
  List.filled_by(1 + rng.below(3), _ => {
    ModelGroup { members: random_members(world, edit rng), pools: Pooling.all[rng.below(2)] }
  })
}

// The last place is the stranger's.
fn empty_row(holders: Int) -> List<Int> { List.filled(holders + 1, 0) }

fn random_row(holders: Int, edit rng: random.Rng) -> List<Int> { row_with(0, 0, holders, edit rng) }

// A random row in which one holder has at least this amount.
fn row_with(holder: Int, amount: Int, holders: Int, edit rng: random.Rng) -> List<Int> {
  var row = empty_row(holders), left = whole - amount - [0, 0, 0, 1, 2, 4, 7, whole][rng.below(8)]
  row[holder] = amount
  while left > 0 {
    part = 1 + rng.below(left)
    row[rng.below(holders)] += part
    left -= part
  }

  row
}

pub fn random_rules(edit rng: random.Rng) -> Rules {
  Rules {
    ownership: random_rule(edit rng),
    votes: random_rule(edit rng),
    board: random_rule(edit rng),
  }
}

fn random_rule(edit rng: random.Rng) -> Rule {
  Rule { level: [1, 3, 3, 6, 9, whole][rng.below(6)], counts_a_tie: rng.below(2) == 0 }
}

// Suspends none, some or all of each subsidiary's votes in its parent, and then looks for
// subsidiaries again, as an analyst would after settling those gaps.
pub fn under_some_law(entered: World, edit rng: random.Rng) -> World {
  var world = entered
  for _ in 0..=rng.below(5) {
    for parent, holders in world.subsidiaries_as_entered() {
      for holder in holders {
        all = world.votes[parent][holder]
        world.suspend(parent, holder, [0, all, all, rng.below(all)][rng.below(4)])
      }
    }
  }

  world
}

// Hands out a company's undocumented shares and votes in random pieces, to holders numbered from
// `first_holder` up. From 0, that includes the companies.
pub fn document(edit world: World, company: Int, first_holder: Int, edit rng: random.Rng) {
  fill_row(edit world.shares[company], first_holder, edit rng)
  fill_row(edit world.votes[company], first_holder, edit rng)
}

fn fill_row(edit row: List<Int>, first_holder: Int, edit rng: random.Rng) {
  while row.sum() < whole {
    piece = 1 + rng.below(whole - row.sum())
    row[first_holder + rng.below(row.size - first_holder)] += piece
  }
}

// A world with groups and thresholds.
pub data Trial { world: World, groups: List<ModelGroup>, rules: Rules }

pub fn random_trials(edit rng: random.Rng) -> List<Trial> {
  (random_worlds(1000) + worlds_with_subsidiaries(1000) + worlds_with_cascades(500)).map(world => {
    Trial { world, groups: random_groups(world, edit rng), rules: random_rules(edit rng) }
  })
}

pub fn Trial.assessed(self) -> Assessment {
  assess(@world.structure_with(@groups), "0", @rules.thresholds())
}
