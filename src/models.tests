// A structure as plain tables, and slow models of the spec that share no code with the library.
// Nothing here is random. The structures are drawn in worlds.tests.
import ./fraction { Fraction }
import ./structure { Pooling, Rights, Structure }
import ./threshold { Threshold, Thresholds }

// Everything is counted in twelfths, so that ties at a quarter and at a half are common.
pub const whole = 12

// Each table is indexed by company and then by holder, where the people come after the companies.
// The subject is company 0.
pub data World { shares: List<List<Int>>, votes: List<List<Int>>, seats: List<List<Int>> }

pub fn World.company_count(self) -> Int { @shares.size }
pub fn World.person_count(self) -> Int { @shares[0].size - @company_count() - 1 }

// A person who isn't entered, and holds nothing until a test hands them something.
pub fn World.stranger(self) -> Int { @person_count() }

// A person who never holds anything.
fn World.nobody(self) -> Int { @stranger() + 1 }

pub fn World.holder_of(self, person: Int) -> Int { @company_count() + person }

// Gives every undocumented share and vote to one person.
pub fn World.with_gaps_given_to(self, person: Int) -> World {
  var world = self
  for edit row in world.shares { row[@holder_of(person)] += whole - row.sum() }
  for edit row in world.votes { row[@holder_of(person)] += whole - row.sum() }
  world
}

// Gives all of these people's holdings to the first of them, who then stands for their group.
pub fn World.pooled(self, members: [Size]) -> World {
  from = members[1..].map(member => @holder_of(member))
  to = @holder_of(members[0])
  World {
    shares: moved(@shares, from, to),
    votes: moved(@votes, from, to),
    seats: moved(@seats, from, to),
  }
}

fn moved(rows: [List<Int>], from: [Int], to: Int) -> List<List<Int>> {
  var after = copy rows
  for edit row in after {
    for holder in from {
      row[to] += row[holder]
      row[holder] = 0
    }
  }

  after
}

pub data ModelGroup { members: List<Size>, pools: Pooling }

pub fn World.structure(self) -> Structure {
  var built = Structure()
  for company in 0..@company_count() { built.add_company("{company}") }
  for person in 0..@person_count() { built.add_person("{@holder_of(person)}") }
  for company in 0..@company_count() {
    for holder in 0..@company_count() + @person_count() {
      rights = Rights {
        shares: fraction_of(@shares[company][holder], whole),
        votes: fraction_of(@votes[company][holder], whole),
        seats: fraction_of(@seats[company][holder], whole),
      }

      if rights != Rights {} { built.add_holding("{holder}", "{company}", rights) }
    }
  }

  built
}

pub fn World.structure_with(self, groups: [ModelGroup]) -> Structure {
  var built = @structure()
  for index, group in groups {
    names = group.members.map(member => "{@holder_of(member)}")
    built.add_group("Group {index}", names.map(name => name[..]), group.pools)
  }

  built
}

pub fn fraction_of(top: Int, bottom: Int) -> Fraction { Fraction(u64(top), u64(bottom)) }

// Whether any of each company's shares lead to a person or to undocumented shares.
fn World.has_way_out(self) -> List<Bool> {
  var is_open = @shares.map(row => row[..@company_count()].sum() < whole)
  for _ in 0..@company_count() {
    for company in 0..@company_count() {
      for holder in 0..@company_count() {
        if @shares[company][holder] > 0 and is_open[holder] { is_open[company] = true }
      }
    }
  }

  is_open
}

// The numerator and denominator of what someone owns of the subject, if they directly hold
// `direct[c]` of each company c. What they own of a company is what they hold of it, plus each
// holding company's share times what they own of that one. Cramer's rule solves those equations.
pub fn World.owned_through(self, direct: [Int]) -> (Int, Int) {
  is_open = @has_way_out()
  var matrix = List.filled_by(
    @company_count(),
    company => List.filled_by(@company_count(), holder => {
      held = if is_open[company] { @shares[company][holder] } else { 0 }
      (if holder == company { whole } else { 0 }) - held
    }),
  )

  bottom = determinant(matrix)
  for company, amount in direct { matrix[company][0] = amount }
  (determinant(matrix), bottom)
}

pub fn World.owned_by(self, person: Int) -> (Int, Int) {
  @owned_through(@shares.map(row => row[@holder_of(person)]))
}

// Bareiss's method, in which every division is exact.
fn determinant(matrix: [List<Int>]) -> Int {
  var rows = matrix.map(row => row.map(entry => i128(entry))), previous: i128 = 1, sign = 1
  for step in 0..rows.size {
    found = step + (rows[step..].find_where(row => row[step] != 0) else return 0)
    if found != step { sign = -sign }
    rows.swap(step, found)
    pivot = copy rows[step]
    for edit row in rows[step + 1..] {
      for column in step + 1..row.size {
        row[column] = (row[column] * pivot[step] - row[step] * pivot[column]) / previous
      }
    }

    previous = pivot[step]
  }

  sign * Int(previous)
}

expect determinant([[0, 2, 1], [3, 0, 4], [5, 6, 0]]) == 58
expect determinant([[1, 2], [2, 4]]) == 0

// The votes and the seats that a holder commands in a company, given the companies they control.
pub data Tally { votes: Int, castable: Int, seats: Int }

pub fn World.tally(self, holder: Int, controls: [Bool], company: Int) -> Tally {
  own = @votes[company][company]
  suspended = if own == whole { 0 } else { own }
  var tally = Tally { votes: 0, castable: whole - suspended, seats: 0 }
  for member, votes in @votes[company] {
    if member == holder or (member < @company_count() and controls[member]) {
      tally.votes += if member == company { votes - suspended } else { votes }
      tally.seats += @seats[company][member]
    }
  }

  tally
}

pub fn Tally.is_majority(self) -> Bool { 2 * @votes > @castable or 2 * @seats > whole }

// Counts every company again until nothing can change. The person starts out with `directed`.
pub fn World.controlled_by(self, person: Int, directed: [Int] = []) -> List<Bool> {
  var controls = List.filled_by(@company_count(), company => directed.has(company))
  for _ in 0..@company_count() {
    for company in 0..@company_count() {
      if @tally(@holder_of(person), controls, company).is_majority() { controls[company] = true }
    }
  }

  controls
}

pub fn World.commanded_by(self, person: Int) -> Tally {
  @tally(@holder_of(person), @controlled_by(person), 0)
}

// For each company, the other companies that it controls and that hold votes in it, with every vote
// cast.
pub fn World.subsidiaries_as_entered(self) -> List<List<Int>> {
  all = List.filled_by(@company_count(), company => company)
  all.map(parent => {
    controls = @controlled_by(@nobody(), [parent])
    all.filter(other => other != parent and controls[other] and @votes[parent][other] > 0)
  })
}

// The same, with those that it would control if some of these votes weren't cast, until no more are
// found.
pub fn World.voting_subsidiaries(self) -> List<List<Int>> {
  all = List.filled_by(@company_count(), company => company)
  @silenced(all.map(_ => all))
}

// Just the ones that are found if the law only suspends the votes of each company's `chosen`.
pub fn World.silenced(self, chosen: [List<Int>]) -> List<List<Int>> {
  var silent = List.filled(@company_count(), List<Int>())
  loop {
    next = List.filled_by(@company_count(), parent => {
      controls = @controlled_without(silent, @nobody(), [parent])
      chosen[parent].filter(other => {
        other != parent and controls[other] and @votes[parent][other] > 0
      })
    })

    if next == silent { return silent }
    silent = next
  }
}

// Stops some of a holder's votes from being cast, by making them the company's own.
pub fn World.suspend(edit self, company: Int, holder: Int, votes: Int) {
  @votes[company][holder] -= votes
  @votes[company][company] += votes
}

// What the person would command if each company's `silent` holders cast no votes in it, unless the
// person controls them. The person starts out with `directed`.
pub fn World.commanded_without(
  self,
  silent: [List<Int>],
  person: Int,
  directed: [Int] = [],
) -> Tally {
  @tally_without(silent, person, @controlled_without(silent, person, directed), 0)
}

fn World.controlled_without(self, silent: [List<Int>], person: Int, directed: [Int]) -> List<Bool> {
  var controls = List.filled_by(@company_count(), company => directed.has(company))
  loop {
    next = List.filled_by(@company_count(), company => {
      controls[company] or @tally_without(silent, person, controls, company).is_majority()
    })

    if next == controls { return controls }
    controls = next
  }
}

fn World.tally_without(
  self,
  silent: [List<Int>],
  person: Int,
  controls: [Bool],
  company: Int,
) -> Tally {
  tally = @tally(@holder_of(person), controls, company)
  uncast = silent[company].sum(each => if controls[each] { 0 } else { @votes[company][each] })
  Tally { ..tally, castable: max(tally.castable - uncast, 1) }
}

// What the person would command with every undocumented vote, if they were behind every circle too,
// and no subsidiary voted against them in its parent.
pub fn World.most_commanded_by(self, person: Int) -> Tally {
  directed = @self_controlling_circles().flat_map(members => members)
  @with_gaps_given_to(person).commanded_without(@voting_subsidiaries(), person, directed)
}

// For each company, which companies are above it by a chain of such holdings. It's above itself.
fn World.above(self, holds: fn(Int, Int) -> Bool) -> List<List<Bool>> {
  count = @company_count()
  var is_above = List.filled_by(count, company => {
    List.filled_by(count, holder => holder == company or holds(company, holder))
  })

  for middle in 0..count {
    for company in 0..count {
      for holder in 0..count {
        if is_above[company][middle] and is_above[middle][holder] {
          is_above[company][holder] = true
        }
      }
    }
  }

  is_above
}

pub fn World.above_by_say(self) -> List<List<Bool>> {
  @above((company, holder) => @votes[company][holder] + @seats[company][holder] > 0)
}

// Divides the companies into circles whose members are all above each other.
fn circles_of(is_above: [List<Bool>]) -> List<List<Int>> {
  all = List.filled_by(is_above.size, company => company)
  var circles = List<List<Int>>()
  for company in all {
    circles.push_unique(all.filter(other => is_above[company][other] and is_above[other][company]))
  }

  circles
}

// The largest part of each circle that holds a majority of all its members.
pub fn World.self_controlling_circles(self) -> List<List<Int>> {
  nobody = -1
  var circles = circles_of(@above_by_say())
  for edit members in circles {
    for _ in 0..@company_count() {
      inside = List.filled_by(@company_count(), company => members.has(company))
      members.retain(company => @tally(nobody, inside, company).is_majority())
    }
  }

  circles.filter(members => not members.is_empty())
}

// The circles that hold every share of all their members.
pub fn World.closed_circles(self) -> List<List<Int>> {
  circles_of(@above((company, holder) => @shares[company][holder] > 0)).filter(members => {
    members.all(company => members.sum(holder => @shares[company][holder]) == whole)
  })
}

// What someone would own of the subject if they had all the shares of these companies.
pub fn World.owned_behind(self, members: [Int]) -> Fraction {
  var world = self
  for company in members {
    for holder, edit amount in world.shares[company] {
      amount = if holder == @holder_of(@stranger()) { whole } else { 0 }
    }
  }

  (top, bottom) = world.owned_by(@stranger())
  fraction_of(top, bottom)
}

// What's behind the company's undocumented shares.
pub fn World.undocumented_at(self, company: Int) -> Fraction {
  var gap = List.filled(@company_count(), 0)
  gap[company] = whole - @shares[company].sum()
  (top, bottom) = @owned_through(gap)
  fraction_of(top, bottom)
}

// Each level is in twelfths.
pub data Rule { level: Int, counts_a_tie: Bool }
pub data Rules { ownership: Rule, votes: Rule, board: Rule }

pub fn Rules.thresholds(self) -> Thresholds {
  Thresholds {
    ownership: @ownership.threshold(),
    votes: @votes.threshold(),
    board: @board.threshold(),
  }
}

fn Rule.threshold(self) -> Threshold {
  Threshold {
    comparison: if @counts_a_tie { :at_least } else { :more_than },
    level: fraction_of(@level, whole),
  }
}

fn Rule.catches(self, top: Int, bottom: Int) -> Bool {
  top * whole > @level * bottom or (@counts_a_tie and top * whole == @level * bottom)
}

pub fn World.is_reportable(self, person: Int, rules: Rules, directed: [Int] = []) -> Bool {
  (top, bottom) = @owned_by(person)
  tally = @tally(@holder_of(person), @controlled_by(person, directed), 0)
  rules.ownership.catches(top, bottom) or rules.catch_control(tally)
}

// No figure is more than the whole, so that turns a test off.
pub fn Rules.for_group(self, group: ModelGroup) -> Rules {
  if group.pools is :everything { return self }
  Rules { ..self, ownership: Rule { level: whole, counts_a_tie: false } }
}

pub fn World.is_group_reportable(self, group: ModelGroup, rules: Rules) -> Bool {
  @pooled(group.members).is_reportable(group.members[0], rules.for_group(group))
}

// Whether the person is reportable alone or through a group.
pub fn World.is_listed(self, person: Int, groups: [ModelGroup], rules: Rules) -> Bool {
  @is_reportable(person, rules)
    or groups.any(group => group.members.has(person) and @is_group_reportable(group, rules))
}

pub fn Rules.catch_control(self, tally: Tally) -> Bool {
  @votes.catches(tally.votes, tally.castable) or @board.catches(tally.seats, whole)
}

// Every way from the last of `route`, a holder, down to the subject that visits nobody twice. Each
// comes as its companies, and the product of its holdings in twelfths.
pub fn World.chains_after(self, route: [Int], product: Int) -> List<(List<Int>, Int)> {
  holder = route[route.size - 1]
  if holder == 0 { return [(copy route[1..], product)] }
  var found = List<(List<Int>, Int)>()
  for company, row in @shares {
    if row[holder] > 0 and not route.has(company) {
      found.append(@chains_after(route + [company], product * row[holder]))
    }
  }

  found
}
