// Random structures, and slow models of the spec that share no code with the library.
import random
import ./fraction { Fraction }
import ./structure { Rights, Structure }
import ./threshold { Threshold, Thresholds }

// Everything is counted in twelfths, so that ties at a quarter and at a half are common.
pub const whole = 12

// Each table is indexed by company and then by holder, where the people come after the companies.
// The subject is company 0.
pub data World { shares: List<List<Int>>, votes: List<List<Int>>, seats: List<List<Int>> }

pub fn World.company_count(self) -> Int { @shares.size }
pub fn World.person_count(self) -> Int { @shares[0].size - @company_count() - 1 }

// A person who isn't entered, and holds nothing until a test hands them something.
pub fn World.stranger(self) -> Int { @person_count() }

pub fn World.holder_of(self, person: Int) -> Int { @company_count() + person }

// This many worlds of four companies and three people, where circles and ties are dense, and then a
// fifth as many of other sizes.
pub fn random_worlds(count: Int) -> List<World> {
  small = List.filled_by(count, seed => random_world(seed, companies: 4, people: 3))
  small + List.filled_by(count / 5, seed => world_of_any_size(seed))
}

// From 1 to 12 companies, and from no people to 14.
pub fn world_of_any_size(seed: Int) -> World {
  random_world(seed, companies: 1 + seed % 12, people: seed / 12 % 15)
}

fn random_world(seed: Int, companies: Int, people: Int) -> World {
  var rng = random.new(u64(seed)), world = World { shares: [], votes: [], seats: [] }
  holders = companies + people
  for _ in 0..companies {
    shares = random_row(holders, edit rng)
    world.shares.push(shares)
    world.votes.push(if rng.below(2) == 0 { shares } else { random_row(holders, edit rng) })
    has_seats = rng.below(4) == 0
    world.seats.push(if has_seats { random_row(holders, edit rng) } else { empty_row(holders) })
  }

  world
}

// Gives every undocumented share and vote to one person.
pub fn World.with_gaps_given_to(self, person: Int) -> World {
  var world = self
  for edit row in world.shares { row[@holder_of(person)] += whole - row.sum() }
  for edit row in world.votes { row[@holder_of(person)] += whole - row.sum() }
  world
}

// The last place is the stranger's.
fn empty_row(holders: Int) -> List<Int> { List.filled(holders + 1, 0) }

fn random_row(holders: Int, edit rng: random.Rng) -> List<Int> {
  var row = empty_row(holders), left = whole - [0, 0, 0, 1, 2, 4, 7, whole][rng.below(8)]
  while left > 0 {
    part = 1 + rng.below(left)
    row[rng.below(holders)] += part
    left -= part
  }

  row
}

pub fn World.structure(self) -> Structure {
  var built = Structure()
  for company in 0..@company_count() { built.add_company("{company}") }
  for person in 0..@person_count() { built.add_person("{@holder_of(person)}") }
  for company in 0..@company_count() {
    for holder in 0..@company_count() + @person_count() {
      rights = Rights {
        shares: fraction_of(@shares[company][holder], whole),
        votes: fraction_of(@votes[company][holder], whole),
        seats: fraction_of(@seats[company][holder], whole),
      }

      if rights != Rights {} { built.add_holding("{holder}", "{company}", rights) }
    }
  }

  built
}

pub fn fraction_of(top: Int, bottom: Int) -> Fraction { Fraction(u64(top), u64(bottom)) }

// Whether any of each company's shares lead to a person or to undocumented shares.
fn World.has_way_out(self) -> List<Bool> {
  var is_open = @shares.map(row => row[..@company_count()].sum() < whole)
  for _ in 0..@company_count() {
    for company in 0..@company_count() {
      for holder in 0..@company_count() {
        if @shares[company][holder] > 0 and is_open[holder] { is_open[company] = true }
      }
    }
  }

  is_open
}

// The numerator and denominator of what someone owns of the subject, if they directly hold
// `direct[c]` of each company c. What they own of a company is what they hold of it, plus each
// holding company's share times what they own of that one. Cramer's rule solves those equations.
pub fn World.owned_through(self, direct: [Int]) -> (Int, Int) {
  is_open = @has_way_out()
  var matrix = List.filled_by(
    @company_count(),
    company => List.filled_by(@company_count(), holder => {
      held = if is_open[company] { @shares[company][holder] } else { 0 }
      (if holder == company { whole } else { 0 }) - held
    }),
  )

  bottom = determinant(matrix)
  for company, amount in direct { matrix[company][0] = amount }
  (determinant(matrix), bottom)
}

pub fn World.owned_by(self, person: Int) -> (Int, Int) {
  @owned_through(@shares.map(row => row[@holder_of(person)]))
}

// Bareiss's method, in which every division is exact.
fn determinant(matrix: [List<Int>]) -> Int {
  var rows = matrix.map(row => row.map(entry => i128(entry))), previous: i128 = 1, sign = 1
  for step in 0..rows.size {
    found = step + (rows[step..].find_where(row => row[step] != 0) else return 0)
    if found != step { sign = -sign }
    rows.swap(step, found)
    pivot = copy rows[step]
    for edit row in rows[step + 1..] {
      for column in step + 1..row.size {
        row[column] = (row[column] * pivot[step] - row[step] * pivot[column]) / previous
      }
    }

    previous = pivot[step]
  }

  sign * Int(previous)
}

expect determinant([[0, 2, 1], [3, 0, 4], [5, 6, 0]]) == 58
expect determinant([[1, 2], [2, 4]]) == 0

// The votes and the seats that a holder commands in a company, given the companies they control.
pub data Tally { votes: Int, castable: Int, seats: Int }

fn World.tally(self, holder: Int, controls: [Bool], company: Int) -> Tally {
  own = @votes[company][company]
  suspended = if own == whole { 0 } else { own }
  var tally = Tally { votes: 0, castable: whole - suspended, seats: 0 }
  for member, votes in @votes[company] {
    if member == holder or (member < @company_count() and controls[member]) {
      tally.votes += if member == company { votes - suspended } else { votes }
      tally.seats += @seats[company][member]
    }
  }

  tally
}

// Counts every company again until nothing can change.
pub fn World.commanded_by(self, person: Int) -> Tally {
  var controls = List.filled(@company_count(), false)
  for _ in 0..@company_count() {
    for company in 0..@company_count() {
      tally = @tally(@holder_of(person), controls, company)
      controls[company] = 2 * tally.votes > tally.castable or 2 * tally.seats > whole
    }
  }

  @tally(@holder_of(person), controls, 0)
}

// Each level is in twelfths.
pub data Rule { level: Int, counts_a_tie: Bool }
pub data Rules { ownership: Rule, votes: Rule, board: Rule }

pub fn random_rules(edit rng: random.Rng) -> Rules {
  Rules {
    ownership: random_rule(edit rng),
    votes: random_rule(edit rng),
    board: random_rule(edit rng),
  }
}

fn random_rule(edit rng: random.Rng) -> Rule {
  Rule { level: [1, 3, 3, 6, 9, whole][rng.below(6)], counts_a_tie: rng.below(2) == 0 }
}

pub fn Rules.thresholds(self) -> Thresholds {
  Thresholds {
    ownership: @ownership.threshold(),
    votes: @votes.threshold(),
    board: @board.threshold(),
  }
}

fn Rule.threshold(self) -> Threshold {
  Threshold {
    comparison: if @counts_a_tie { :at_least } else { :more_than },
    level: fraction_of(@level, whole),
  }
}

fn Rule.catches(self, top: Int, bottom: Int) -> Bool {
  top * whole > @level * bottom or (@counts_a_tie and top * whole == @level * bottom)
}

pub fn World.is_reportable(self, person: Int, rules: Rules) -> Bool {
  (top, bottom) = @owned_by(person)
  tally = @commanded_by(person)
  rules.ownership.catches(top, bottom)
    or rules.votes.catches(tally.votes, tally.castable)
    or rules.board.catches(tally.seats, whole)
}

// Hands out a company's undocumented shares and votes in random pieces, to holders numbered from
// `first_holder` up. From 0, that includes the companies.
pub fn World.document(edit self, company: Int, first_holder: Int, edit rng: random.Rng) {
  fill_row(edit @shares[company], first_holder, edit rng)
  fill_row(edit @votes[company], first_holder, edit rng)
}

fn fill_row(edit row: List<Int>, first_holder: Int, edit rng: random.Rng) {
  while row.sum() < whole {
    piece = 1 + rng.below(whole - row.sum())
    row[first_holder + rng.below(row.size - first_holder)] += piece
  }
}

// Every way from the last of `route`, a holder, down to the subject that visits nobody twice. Each
// comes as its companies, and the product of its holdings in twelfths.
pub fn World.chains_after(self, route: [Int], product: Int) -> List<(List<Int>, Int)> {
  holder = route[route.size - 1]
  if holder == 0 { return [(copy route[1..], product)] }
  var found = List<(List<Int>, Int)>()
  for company, row in @shares {
    if row[holder] > 0 and not route.has(company) {
      found.append(@chains_after(route + [company], product * row[holder]))
    }
  }

  found
}
