// Traces majority control. Unlike ownership, it isn't multiplied: whoever controls a company
// commands all of the votes and board seats that the company holds.
import ./fraction { Fraction }
import ./side { is_cast, is_electorate_of, is_power_of }
import ./structure { Company, Party, Structure }

// Parts of a company's votes that can be cast, and of its board.
pub data Power { votes: Fraction = Fraction.zero(), seats: Fraction = Fraction.zero() }

pub fn Power.plus(self, other: Power) -> Power {
  Power { votes: @votes.plus(other.votes), seats: @seats.plus(other.seats) }
}

pub fn Power.is_majority(self) -> Bool {
  claim result == (2 * @votes.top() > @votes.bottom() or 2 * @seats.top() > @seats.bottom())

  half = Fraction(1, 2)
  @votes.exceeds(half) or @seats.exceeds(half)
}

// Who has a say in one company.
pub data Electorate { holders: Map<Party, Power>, undocumented_votes: Fraction }

fn electorate_of(company: Company, itself: Party) -> Electorate {
  claim is_electorate_of(result, company, itself)

  own_votes = company.holders.get(itself)?.votes else Fraction.zero()
  var holders = Map<Party, Power>()
  for holder, rights in company.holders {
    invariant every done, _ in holders { company.holders.has(done) and not _rest.has(done) }
    invariant every done, held in company.holders {
      _rest.has(done) or is_power_of(holders.get(done), held, own_votes, done == itself)
    }

    power = Power { votes: cast(rights.votes, own_votes, holder == itself), seats: rights.seats }
    if power != Power {} { holders[holder] = power }
  }

  Electorate { holders, undocumented_votes: cast(company.undocumented.votes, own_votes, false) }
}

// A company can't vote its own shares, so everyone else's votes are parts of the rest. If there's
// no rest, its votes stay with itself.
fn cast(votes: Fraction, own_votes: Fraction, are_own: Bool) -> Fraction {
  claim is_cast(result, votes, own_votes, are_own)

  rest = Fraction.one().minus(own_votes) else panic("nobody holds more than every vote")
  part = votes.divided_by(rest) else return votes
  proof part.equals_same(
    votes.top() * rest.bottom(),
    votes.bottom() * rest.top(),
    votes.top() * own_votes.bottom(),
    votes.bottom() * (own_votes.bottom() - own_votes.top()),
  )
  if are_own { Fraction.zero() } else { part }
}

// A structure, with each company's electorate.
pub type Voting { pub readonly structure: Structure, pub readonly electorates: List<Electorate> }
  claim @electorates.size == @structure.companies.size
  claim every index, electorate in @electorates {
    is_electorate_of(electorate, @structure.companies[index], :company(index))
  }

pub fn Voting.new(take structure: Structure) -> Voting {
  claim identical(result.structure, old structure)

  electorates = List.filled_by(structure.companies.size, index => {
    electorate_of(structure.companies[index], :company(index))
  })

  Voting { structure, electorates }
}

// The companies that someone controls, and the power that they and those companies have together.
pub type Bloc {
  // Each company's value counts those that were won before it.
  turns: Map<Size, Size> = Map(),
  powers: Map<Size, Power> = Map(),
}

pub fn Bloc.empty() -> Bloc { Bloc {} }

pub fn Bloc.controls(self, company: Size) -> Bool { @turns.has(company) }

pub fn Bloc.power_in(self, company: Size) -> Power { @powers.get(company) else Power {} }

// The power of a bloc that was gained on top of `base`.
pub fn Bloc.power_over(self, base: Bloc, company: Size) -> Power {
  @powers.get(company) else base.power_in(company)
}

// What the documents show that the person commands.
pub fn Voting.bloc_of(self, person: Size) -> Bloc { @gains(person, Bloc {}) }

// What the person would gain if they also had `base`. It leaves out the companies that `base`
// controls, and its powers include those of `base`, but only where the person adds to them.
pub fn Voting.gains(self, person: Size, base: Bloc) -> Bloc {
  var bloc = Bloc {}
  @spread(edit bloc, base, [:person(person)])
  bloc
}

// What someone would command if they held every undocumented vote and directed these companies.
pub fn Voting.bloc_of_stranger(self, directed: Set<Size>) -> Bloc {
  var bloc = Bloc {}, joining = List<Party>()
  for company, electorate in @electorates {
    power = Power { votes: electorate.undocumented_votes }
    bloc.powers[company] = power
    if power.is_majority() or directed.has(company) {
      bloc.turns[company] = bloc.turns.size
      joining.push(:company(company))
    }
  }

  @spread(edit bloc, Bloc {}, joining)
  bloc
}

// A company joins only on the strength of those that joined before it, so control never rests on
// itself.
fn Voting.spread(self, edit bloc: Bloc, base: Bloc, take joining: List<Party>) {
  while joining.pop() is some(member) {
    for company in @structure.held_by(member) {
      held = @electorates[company].holders.get(member) else continue
      power = bloc.power_over(base, company).plus(held)
      if power.is_majority() and not bloc.controls(company) and not base.controls(company) {
        bloc.turns[company] = bloc.turns.size
        joining.push(:company(company))
      }

      bloc.powers[company] = power
    }
  }
}

// The holdings in one company that a person commands, and what they add up to.
pub data Command { company: Size, holdings: List<(Party, Power)>, total: Power }

// Why a person has their power in the subject. Each step is a majority in a company, made up of
// their own holdings and those of companies in earlier steps.
pub data ControlPath { steps: List<Command>, in_subject: Command }

pub fn Voting.control_path(self, person: Size, subject: Size) -> ControlPath {
  bloc = @bloc_of(person)
  in_subject = @command(person, bloc, subject, before_turn: bloc.turns.size)

  var steps = List<Command>(), seen = Set<Size>(), needed = in_subject.holdings.map(held => held.0)
  while needed.pop() is some(holder) {
    :company(company) = holder else continue
    if not seen.add(company) { continue }
    step = @command(person, bloc, company, before_turn: bloc.turns[company])
    needed.append(step.holdings.map(held => held.0))
    steps.push(step)
  }

  steps.sort_by(step => bloc.turns[step.company])
  ControlPath { steps, in_subject }
}

fn Voting.command(self, person: Size, bloc: Bloc, company: Size, before_turn: Size) -> Command {
  var holdings = List<(Party, Power)>(), total = Power {}
  for holder, power in @electorates[company].holders {
    is_commanded = match holder {
      :person(index) => index == person
      :company(index) => bloc.turns.get(index) is some(turn) and turn < before_turn
    }

    if is_commanded {
      holdings.push((holder, power))
      total = total.plus(power)
    }
  }

  Command { company, holdings, total }
}
