// Works out how much control could be hidden by what isn't documented.
part proofs/possible_control

import ./control { Bloc, Electorate, Power, Voting }
import ./fraction { Fraction }
import ./side { Say, Side, alone, is_command, unknown }
import ./structure { has_a_say }
import ./threshold { Stake, Threshold, Thresholds }

pub type PossibleControl {
  pub readonly voting: read Voting,
  // Groups of companies that hold a majority of each other, so that no holding says who directs
  // them.
  pub readonly circles: List<List<Size>>,
  pub readonly in_circles: Set<Size>,
  // All that anyone could command without a documented holding.
  stranger: Bloc,
  // For each company, the companies in its electorate. There may be far more people.
  corporate_holders: List<List<(Size, Power)>>,
}
  claim @stranger.is_of(unknown(@in_circles, @voting), @stranger, @voting)
  claim every member in @stranger.side.members { member is :company(_) }

pub fn PossibleControl.new(voting: Voting) -> PossibleControl {
  claim identical(result.voting, voting)

  circles = self_controlling_circles(voting)
  in_circles = Set.of(circles.flat_map(members => members))
  stranger = voting.bloc_of_stranger(in_circles)
  corporate_holders = voting.electorates.map(companies_in)
  PossibleControl { voting, circles, in_circles, stranger, corporate_holders }
}

fn companies_in(electorate: Electorate) -> List<(Size, Power)> {
  var companies = List<(Size, Power)>()
  for holder, power in electorate.holders {
    if holder is :company(index) { companies.push((index, power)) }
  }

  companies
}

// For each company, whether it's the subject or has a chain of votes or seats that leads there.
pub fn PossibleControl.companies_with_a_say_in(self, subject: Size) -> List<Bool> {
  require subject < @voting.structure.companies.size

  @voting.structure.holder_graph(has_a_say).reached([subject])
}

fn self_controlling_circles(voting: Voting) -> List<List<Size>> {
  groups = voting.structure.holder_graph(has_a_say).strongly_connected_components().to_lists()
  groups
    .map(group => self_controlling_part(voting, group))
    .filter(members => not members.is_empty())
}

// Drops members until the ones that are left hold a majority of each of them.
fn self_controlling_part(voting: Voting, group: [Int]) -> List<Size> {
  var unchecked = group.map(company => Size(company))
  var members = Set.of(unchecked)
  while unchecked.pop() is some(company) {
    if not members.has(company) { continue }
    var inside = Power {}
    for holder, power in voting.electorates[company].holders {
      if holder is :company(index) and members.has(index) { inside = inside.plus(power) }
    }

    if not inside.is_majority() {
      _ = members.swap_remove(company)
      unchecked.extend(voting.structure.held_by(:company(company)))
    }
  }

  members.keys().sorted()
}

// What one person is known to command, and what they'd command if all that's unknown were theirs.
pub type Prospect {
  pub readonly possible: read PossibleControl,
  // This is none for anyone who hasn't been entered.
  pub readonly person: Size?,
  known: Bloc,
  gains: Bloc,
}
  claim @known.is_of(alone(@person), @known, @possible.voting)
  claim if @person is none {
    @gains.is_empty()
  } else {
    @gains.is_of(
      @possible.stranger.side.joined_by(alone(@person).members),
      @possible.stranger,
      @possible.voting,
    )
  }

pub spec fn Prospect.gives(self, stake: Stake, say: Say, company: Size) -> Bool {
  is_command(stake, say, @person, @possible.in_circles, company, @possible.voting)
}

pub fn PossibleControl.prospect_of(self, person: Size) -> Prospect {
  claim identical(result.possible, self) and result.person == person

  Prospect {
    possible: self,
    person,
    known: @voting.bloc_of(person),
    gains: @voting.gains(person, @stranger),
  }
}

// The prospect of anyone who hasn't been entered.
pub fn PossibleControl.prospect_of_stranger(self) -> Prospect {
  claim identical(result.possible, self) and result.person is none

  Prospect { possible: self, person: none, known: Bloc.empty(), gains: Bloc.empty() }
}

pub fn Prospect.votes_in(self, company: Size) -> Stake {
  claim if company < @possible.voting.electorates.size { @gives(result, :votes, company) }

  known = @known.power_in(company)
  most = @most_power_in(company)
  stake = stake_between(known.votes, most.votes)
  proof if company < @possible.voting.electorates.size {
    stake_is_command(self, company, known, most, :votes, stake)
  }

  stake
}

pub fn Prospect.seats_in(self, company: Size) -> Stake {
  claim if company < @possible.voting.electorates.size { @gives(result, :seats, company) }

  known = @known.power_in(company)
  most = @most_power_in(company)
  stake = stake_between(known.seats, most.seats)
  proof if company < @possible.voting.electorates.size {
    stake_is_command(self, company, known, most, :seats, stake)
  }

  stake
}

fn Prospect.most_power_in(self, company: Size) -> Power {
  @gains.power_over(@possible.stranger, company)
}

fn stake_between(known: Fraction, most: Fraction) -> Stake {
  claim result.traced == known and most.is_sum_of(result.untraced, known)

  Stake { traced: known, untraced: most.minus(known) else panic("more votes never lose control") }
}

// The companies whose undocumented votes, and whose place in a circle, could decide whether
// somebody is reportable.
pub data Deciders { by_votes: Set<Size> = Set(), by_circle: Set<Size> = Set() }

// Adds what could decide whether this person meets the thresholds for control, which they aren't
// known to meet. It works upward from the subject, through the companies whose allegiance is open
// and could tip the count. It may add a company that can't decide anything, since ruling out every
// combination is a subset-sum problem, but it never misses one that can.
pub fn Prospect.add_deciders(self, subject: Size, thresholds: Thresholds, edit deciders: Deciders) {
  majority = Threshold { comparison: :more_than, level: Fraction(1, 2) }
  var unvisited = @contest(subject, thresholds.votes, thresholds.board, edit deciders)
  var visited = Set<Size>()
  while unvisited.pop() is some(company) {
    if not visited.add(company) { continue }
    if @possible.in_circles.has(company) { _ = deciders.by_circle.add(company) }
    unvisited.append(@contest(company, majority, majority, edit deciders))
  }
}

// Notes whether the company's own undocumented votes matter, and returns the holders that do.
fn Prospect.contest(
  self,
  company: Size,
  for_votes: Threshold,
  for_seats: Threshold,
  edit deciders: Deciders,
) -> List<Size> {
  electorate = @possible.voting.electorates[company]
  var open_votes = List<(Size, Fraction)>(), open_seats = List<(Size, Fraction)>()
  for (index, power) in @possible.corporate_holders[company] {
    if not @is_open(index) { continue }
    if not power.votes.is_zero() { open_votes.push((index, power.votes)) }
    if not power.seats.is_zero() { open_seats.push((index, power.seats)) }
  }

  known = @known.power_in(company)
  by_votes = swing(for_votes, known.votes, electorate.undocumented_votes, open_votes)
  if by_votes.undocumented_matters { _ = deciders.by_votes.add(company) }
  by_votes.holders + swing(for_seats, known.seats, Fraction.zero(), open_seats).holders
}

// Whether the person might control the company, but isn't known to.
fn Prospect.is_open(self, company: Size) -> Bool {
  not @known.controls(company)
    and (@gains.controls(company) or @possible.stranger.controls(company))
}

data Swing { holders: List<Size>, undocumented_matters: Bool }

// A holder that's enough by itself always matters. The smaller ones only do if they're enough
// together, and the undocumented votes count among those, since they may come in any pieces.
fn swing(
  threshold: Threshold,
  known: Fraction,
  undocumented: Fraction,
  open: [(Size, Fraction)],
) -> Swing {
  var decisive = List<Size>(), with_small = known.plus(undocumented)
  for (holder, amount) in open {
    if threshold.is_met_by(known.plus(amount)) {
      decisive.push(holder)
    } else {
      with_small = with_small.plus(amount)
    }
  }

  if not threshold.is_met_by(with_small) {
    return Swing { holders: decisive, undocumented_matters: false }
  }

  Swing { holders: open.map(held => held.0), undocumented_matters: not undocumented.is_zero() }
}
