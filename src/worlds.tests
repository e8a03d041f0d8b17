// Random structures, and slow models of the spec that share no code with the library.
import random
import ./fraction { Fraction }
import ./structure { Pooling, Rights, Structure }
import ./threshold { Threshold, Thresholds }

// Everything is counted in twelfths, so that ties at a quarter and at a half are common.
pub const whole = 12

// Each table is indexed by company and then by holder, where the people come after the companies.
// The subject is company 0.
pub data World { shares: List<List<Int>>, votes: List<List<Int>>, seats: List<List<Int>> }

pub fn World.company_count(self) -> Int { @shares.size }
pub fn World.person_count(self) -> Int { @shares[0].size - @company_count() - 1 }

// A person who isn't entered, and holds nothing until a test hands them something.
pub fn World.stranger(self) -> Int { @person_count() }

// A person who never holds anything.
fn World.nobody(self) -> Int { @stranger() + 1 }

pub fn World.holder_of(self, person: Int) -> Int { @company_count() + person }

// This many worlds of four companies and three people, where circles and ties are dense, and then a
// fifth as many of other sizes.
pub fn random_worlds(count: Int) -> List<World> {
  small = List.filled_by(count, seed => random_world(seed, companies: 4, people: 3))
  small + List.filled_by(count / 5, seed => world_of_any_size(seed))
}

// From 1 to 12 companies, and from no people to 14.
pub fn world_of_any_size(seed: Int) -> World {
  random_world(seed, companies: 1 + seed % 12, people: seed / 12 % 15)
}

fn random_world(seed: Int, companies: Int, people: Int) -> World {
  var rng = random.new(u64(seed)), world = World { shares: [], votes: [], seats: [] }
  holders = companies + people
  for _ in 0..companies {
    shares = random_row(holders, edit rng)
    world.shares.push(shares)
    world.votes.push(if rng.below(2) == 0 { shares } else { random_row(holders, edit rng) })
    has_seats = rng.below(4) == 0
    world.seats.push(if has_seats { random_row(holders, edit rng) } else { empty_row(holders) })
  }

  world
}

// The same worlds, where up to three companies have been given a subsidiary that holds votes in
// them. Few have one otherwise.
pub fn worlds_with_subsidiaries(count: Int) -> List<World> {
  var rng = random.new(8), worlds = random_worlds(count)
  for edit world in worlds {
    holders = world.company_count() + world.person_count()
    for _ in 0..=rng.below(3) {
      parent = rng.below(world.company_count())
      subsidiary = rng.below(world.company_count())
      majority = row_with(parent, 7 + rng.below(6), holders, edit rng)
      if rng.below(3) == 0 {
        // Someone else often has its votes, and so controls it too.
        world.seats[subsidiary] = majority
        world.votes[subsidiary] = row_with(rng.below(holders), rng.below(13), holders, edit rng)
      } else {
        world.votes[subsidiary] = majority
      }

      world.votes[parent] = row_with(subsidiary, 1 + rng.below(6), holders, edit rng)
    }
  }

  worlds
}

// The same worlds, with a row of companies in which each is just short of controlling the one
// before, and that one holds votes in it. So one suspension often makes a subsidiary after another.
pub fn worlds_with_cascades(count: Int) -> List<World> {
  var rng = random.new(20), worlds = worlds_with_subsidiaries(count)
  for edit world in worlds {
    if world.company_count() < 3 { continue }
    holders = world.company_count() + world.person_count()
    var row = List.filled_by(world.company_count(), company => company)
    rng.shuffle(edit row)
    row.truncate(3 + rng.below(3))
    world.votes[row[0]] = row_with(row[1], 7 + rng.below(6), holders, edit rng)
    for at in 1..row.size {
      above = row.get(at + 1) else holders - 1
      (held_above, held_below) = (5 + rng.below(2), 1 + rng.below(3))
      var votes = row_with(above, held_above + held_below, holders, edit rng)
      votes[above] -= held_below
      votes[row[at - 1]] += held_below
      world.votes[row[at]] = votes
    }
  }

  worlds
}

// Gives every undocumented share and vote to one person.
pub fn World.with_gaps_given_to(self, person: Int) -> World {
  var world = self
  for edit row in world.shares { row[@holder_of(person)] += whole - row.sum() }
  for edit row in world.votes { row[@holder_of(person)] += whole - row.sum() }
  world
}

// Gives all of these people's holdings to the first of them, who then stands for their group.
pub fn World.pooled(self, members: [Size]) -> World {
  from = members[1..].map(member => @holder_of(member))
  to = @holder_of(members[0])
  World {
    shares: moved(@shares, from, to),
    votes: moved(@votes, from, to),
    seats: moved(@seats, from, to),
  }
}

fn moved(rows: [List<Int>], from: [Int], to: Int) -> List<List<Int>> {
  var after = copy rows
  for edit row in after {
    for holder in from {
      row[to] += row[holder]
      row[holder] = 0
    }
  }

  after
}

// Two or more different people in any order, and most often two or three.
pub fn World.random_members(self, edit rng: random.Rng) -> List<Size> {
  require @person_count() >= 2

  var people = List.filled_by(@person_count(), person => Size(person))
  rng.shuffle(edit people)
  people.truncate([2, 2, 3, 2 + rng.below(people.size - 1)][rng.below(4)])
  people
}

pub data ModelGroup { members: List<Size>, pools: Pooling }

// Up to three groups, which often share members.
pub fn World.random_groups(self, edit rng: random.Rng) -> List<ModelGroup> {
  if @person_count() < 2 { return [] }
  List.filled_by(1 + rng.below(3), _ => {
    ModelGroup { members: @random_members(edit rng), pools: Pooling.all[rng.below(2)] }
  })
}

// The last place is the stranger's.
fn empty_row(holders: Int) -> List<Int> { List.filled(holders + 1, 0) }

fn random_row(holders: Int, edit rng: random.Rng) -> List<Int> { row_with(0, 0, holders, edit rng) }

// A random row in which one holder has at least this amount.
fn row_with(holder: Int, amount: Int, holders: Int, edit rng: random.Rng) -> List<Int> {
  var row = empty_row(holders), left = whole - amount - [0, 0, 0, 1, 2, 4, 7, whole][rng.below(8)]
  row[holder] = amount
  while left > 0 {
    part = 1 + rng.below(left)
    row[rng.below(holders)] += part
    left -= part
  }

  row
}

pub fn World.structure(self) -> Structure {
  var built = Structure()
  for company in 0..@company_count() { built.add_company("{company}") }
  for person in 0..@person_count() { built.add_person("{@holder_of(person)}") }
  for company in 0..@company_count() {
    for holder in 0..@company_count() + @person_count() {
      rights = Rights {
        shares: fraction_of(@shares[company][holder], whole),
        votes: fraction_of(@votes[company][holder], whole),
        seats: fraction_of(@seats[company][holder], whole),
      }

      if rights != Rights {} { built.add_holding("{holder}", "{company}", rights) }
    }
  }

  built
}

pub fn World.structure_with(self, groups: [ModelGroup]) -> Structure {
  var built = @structure()
  for index, group in groups {
    names = group.members.map(member => "{@holder_of(member)}")
    built.add_group("Group {index}", names.map(name => name[..]), group.pools)
  }

  built
}

pub fn fraction_of(top: Int, bottom: Int) -> Fraction { Fraction(u64(top), u64(bottom)) }

// Whether any of each company's shares lead to a person or to undocumented shares.
fn World.has_way_out(self) -> List<Bool> {
  var is_open = @shares.map(row => row[..@company_count()].sum() < whole)
  for _ in 0..@company_count() {
    for company in 0..@company_count() {
      for holder in 0..@company_count() {
        if @shares[company][holder] > 0 and is_open[holder] { is_open[company] = true }
      }
    }
  }

  is_open
}

// The numerator and denominator of what someone owns of the subject, if they directly hold
// `direct[c]` of each company c. What they own of a company is what they hold of it, plus each
// holding company's share times what they own of that one. Cramer's rule solves those equations.
pub fn World.owned_through(self, direct: [Int]) -> (Int, Int) {
  is_open = @has_way_out()
  var matrix = List.filled_by(
    @company_count(),
    company => List.filled_by(@company_count(), holder => {
      held = if is_open[company] { @shares[company][holder] } else { 0 }
      (if holder == company { whole } else { 0 }) - held
    }),
  )

  bottom = determinant(matrix)
  for company, amount in direct { matrix[company][0] = amount }
  (determinant(matrix), bottom)
}

pub fn World.owned_by(self, person: Int) -> (Int, Int) {
  @owned_through(@shares.map(row => row[@holder_of(person)]))
}

// Bareiss's method, in which every division is exact.
fn determinant(matrix: [List<Int>]) -> Int {
  var rows = matrix.map(row => row.map(entry => i128(entry))), previous: i128 = 1, sign = 1
  for step in 0..rows.size {
    found = step + (rows[step..].find_where(row => row[step] != 0) else return 0)
    if found != step { sign = -sign }
    rows.swap(step, found)
    pivot = copy rows[step]
    for edit row in rows[step + 1..] {
      for column in step + 1..row.size {
        row[column] = (row[column] * pivot[step] - row[step] * pivot[column]) / previous
      }
    }

    previous = pivot[step]
  }

  sign * Int(previous)
}

expect determinant([[0, 2, 1], [3, 0, 4], [5, 6, 0]]) == 58
expect determinant([[1, 2], [2, 4]]) == 0

// The votes and the seats that a holder commands in a company, given the companies they control.
pub data Tally { votes: Int, castable: Int, seats: Int }

pub fn World.tally(self, holder: Int, controls: [Bool], company: Int) -> Tally {
  own = @votes[company][company]
  suspended = if own == whole { 0 } else { own }
  var tally = Tally { votes: 0, castable: whole - suspended, seats: 0 }
  for member, votes in @votes[company] {
    if member == holder or (member < @company_count() and controls[member]) {
      tally.votes += if member == company { votes - suspended } else { votes }
      tally.seats += @seats[company][member]
    }
  }

  tally
}

pub fn Tally.is_majority(self) -> Bool { 2 * @votes > @castable or 2 * @seats > whole }

// Counts every company again until nothing can change. The person starts out with `directed`.
pub fn World.controlled_by(self, person: Int, directed: [Int] = []) -> List<Bool> {
  var controls = List.filled_by(@company_count(), company => directed.has(company))
  for _ in 0..@company_count() {
    for company in 0..@company_count() {
      if @tally(@holder_of(person), controls, company).is_majority() { controls[company] = true }
    }
  }

  controls
}

pub fn World.commanded_by(self, person: Int) -> Tally {
  @tally(@holder_of(person), @controlled_by(person), 0)
}

// For each company, the other companies that it controls and that hold votes in it, with every vote
// cast.
pub fn World.subsidiaries_as_entered(self) -> List<List<Int>> {
  all = List.filled_by(@company_count(), company => company)
  all.map(parent => {
    controls = @controlled_by(@nobody(), [parent])
    all.filter(other => other != parent and controls[other] and @votes[parent][other] > 0)
  })
}

// The same, with those that it would control if some of these votes weren't cast, until no more are
// found.
pub fn World.voting_subsidiaries(self) -> List<List<Int>> {
  all = List.filled_by(@company_count(), company => company)
  @silenced(all.map(_ => all))
}

// Just the ones that are found if the law only suspends the votes of each company's `chosen`.
pub fn World.silenced(self, chosen: [List<Int>]) -> List<List<Int>> {
  var silent = List.filled(@company_count(), List<Int>())
  loop {
    next = List.filled_by(@company_count(), parent => {
      controls = @controlled_without(silent, @nobody(), [parent])
      chosen[parent].filter(other => {
        other != parent and controls[other] and @votes[parent][other] > 0
      })
    })

    if next == silent { return silent }
    silent = next
  }
}

// Stops some of a holder's votes from being cast, by making them the company's own.
pub fn World.suspend(edit self, company: Int, holder: Int, votes: Int) {
  @votes[company][holder] -= votes
  @votes[company][company] += votes
}

// Suspends none, some or all of each subsidiary's votes in its parent, and then looks for
// subsidiaries again, as an analyst would after settling those gaps.
pub fn World.under_some_law(self, edit rng: random.Rng) -> World {
  var world = self
  for _ in 0..=rng.below(5) {
    for parent, holders in world.subsidiaries_as_entered() {
      for holder in holders {
        all = world.votes[parent][holder]
        world.suspend(parent, holder, [0, all, all, rng.below(all)][rng.below(4)])
      }
    }
  }

  world
}

// What the person would command if each company's `silent` holders cast no votes in it, unless the
// person controls them. The person starts out with `directed`.
pub fn World.commanded_without(
  self,
  silent: [List<Int>],
  person: Int,
  directed: [Int] = [],
) -> Tally {
  @tally_without(silent, person, @controlled_without(silent, person, directed), 0)
}

fn World.controlled_without(self, silent: [List<Int>], person: Int, directed: [Int]) -> List<Bool> {
  var controls = List.filled_by(@company_count(), company => directed.has(company))
  loop {
    next = List.filled_by(@company_count(), company => {
      controls[company] or @tally_without(silent, person, controls, company).is_majority()
    })

    if next == controls { return controls }
    controls = next
  }
}

fn World.tally_without(
  self,
  silent: [List<Int>],
  person: Int,
  controls: [Bool],
  company: Int,
) -> Tally {
  tally = @tally(@holder_of(person), controls, company)
  uncast = silent[company].sum(each => if controls[each] { 0 } else { @votes[company][each] })
  Tally { ..tally, castable: max(tally.castable - uncast, 1) }
}

// What the person would command with every undocumented vote, if they were behind every circle too,
// and no subsidiary voted against them in its parent.
pub fn World.most_commanded_by(self, person: Int) -> Tally {
  directed = @self_controlling_circles().flat_map(members => members)
  @with_gaps_given_to(person).commanded_without(@voting_subsidiaries(), person, directed)
}

// For each company, which companies are above it by a chain of such holdings. It's above itself.
fn World.above(self, holds: fn(Int, Int) -> Bool) -> List<List<Bool>> {
  count = @company_count()
  var is_above = List.filled_by(count, company => {
    List.filled_by(count, holder => holder == company or holds(company, holder))
  })

  for middle in 0..count {
    for company in 0..count {
      for holder in 0..count {
        if is_above[company][middle] and is_above[middle][holder] {
          is_above[company][holder] = true
        }
      }
    }
  }

  is_above
}

pub fn World.above_by_say(self) -> List<List<Bool>> {
  @above((company, holder) => @votes[company][holder] + @seats[company][holder] > 0)
}

// Divides the companies into circles whose members are all above each other.
fn circles_of(is_above: [List<Bool>]) -> List<List<Int>> {
  all = List.filled_by(is_above.size, company => company)
  var circles = List<List<Int>>()
  for company in all {
    circles.push_unique(all.filter(other => is_above[company][other] and is_above[other][company]))
  }

  circles
}

// The largest part of each circle that holds a majority of all its members.
pub fn World.self_controlling_circles(self) -> List<List<Int>> {
  nobody = -1
  var circles = circles_of(@above_by_say())
  for edit members in circles {
    for _ in 0..@company_count() {
      inside = List.filled_by(@company_count(), company => members.has(company))
      members.retain(company => @tally(nobody, inside, company).is_majority())
    }
  }

  circles.filter(members => not members.is_empty())
}

// The circles that hold every share of all their members.
pub fn World.closed_circles(self) -> List<List<Int>> {
  circles_of(@above((company, holder) => @shares[company][holder] > 0)).filter(members => {
    members.all(company => members.sum(holder => @shares[company][holder]) == whole)
  })
}

// What someone would own of the subject if they had all the shares of these companies.
pub fn World.owned_behind(self, members: [Int]) -> Fraction {
  var world = self
  for company in members {
    for holder, edit amount in world.shares[company] {
      amount = if holder == @holder_of(@stranger()) { whole } else { 0 }
    }
  }

  (top, bottom) = world.owned_by(@stranger())
  fraction_of(top, bottom)
}

// What's behind the company's undocumented shares.
pub fn World.undocumented_at(self, company: Int) -> Fraction {
  var gap = List.filled(@company_count(), 0)
  gap[company] = whole - @shares[company].sum()
  (top, bottom) = @owned_through(gap)
  fraction_of(top, bottom)
}

// Each level is in twelfths.
pub data Rule { level: Int, counts_a_tie: Bool }
pub data Rules { ownership: Rule, votes: Rule, board: Rule }

pub fn random_rules(edit rng: random.Rng) -> Rules {
  Rules {
    ownership: random_rule(edit rng),
    votes: random_rule(edit rng),
    board: random_rule(edit rng),
  }
}

fn random_rule(edit rng: random.Rng) -> Rule {
  Rule { level: [1, 3, 3, 6, 9, whole][rng.below(6)], counts_a_tie: rng.below(2) == 0 }
}

pub fn Rules.thresholds(self) -> Thresholds {
  Thresholds {
    ownership: @ownership.threshold(),
    votes: @votes.threshold(),
    board: @board.threshold(),
  }
}

fn Rule.threshold(self) -> Threshold {
  Threshold {
    comparison: if @counts_a_tie { :at_least } else { :more_than },
    level: fraction_of(@level, whole),
  }
}

fn Rule.catches(self, top: Int, bottom: Int) -> Bool {
  top * whole > @level * bottom or (@counts_a_tie and top * whole == @level * bottom)
}

pub fn World.is_reportable(self, person: Int, rules: Rules, directed: [Int] = []) -> Bool {
  (top, bottom) = @owned_by(person)
  tally = @tally(@holder_of(person), @controlled_by(person, directed), 0)
  rules.ownership.catches(top, bottom) or rules.catch_control(tally)
}

// No figure is more than the whole, so that turns a test off.
pub fn Rules.for_group(self, group: ModelGroup) -> Rules {
  if group.pools is :everything { return self }
  Rules { ..self, ownership: Rule { level: whole, counts_a_tie: false } }
}

pub fn World.is_group_reportable(self, group: ModelGroup, rules: Rules) -> Bool {
  @pooled(group.members).is_reportable(group.members[0], rules.for_group(group))
}

// Whether the person is reportable alone or through a group.
pub fn World.is_listed(self, person: Int, groups: [ModelGroup], rules: Rules) -> Bool {
  @is_reportable(person, rules)
    or groups.any(group => group.members.has(person) and @is_group_reportable(group, rules))
}

pub fn Rules.catch_control(self, tally: Tally) -> Bool {
  @votes.catches(tally.votes, tally.castable) or @board.catches(tally.seats, whole)
}

// Hands out a company's undocumented shares and votes in random pieces, to holders numbered from
// `first_holder` up. From 0, that includes the companies.
pub fn World.document(edit self, company: Int, first_holder: Int, edit rng: random.Rng) {
  fill_row(edit @shares[company], first_holder, edit rng)
  fill_row(edit @votes[company], first_holder, edit rng)
}

fn fill_row(edit row: List<Int>, first_holder: Int, edit rng: random.Rng) {
  while row.sum() < whole {
    piece = 1 + rng.below(whole - row.sum())
    row[first_holder + rng.below(row.size - first_holder)] += piece
  }
}

// Every way from the last of `route`, a holder, down to the subject that visits nobody twice. Each
// comes as its companies, and the product of its holdings in twelfths.
pub fn World.chains_after(self, route: [Int], product: Int) -> List<(List<Int>, Int)> {
  holder = route[route.size - 1]
  if holder == 0 { return [(copy route[1..], product)] }
  var found = List<(List<Int>, Int)>()
  for company, row in @shares {
    if row[holder] > 0 and not route.has(company) {
      found.append(@chains_after(route + [company], product * row[holder]))
    }
  }

  found
}
