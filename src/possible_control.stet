// Works out how much control could be hidden by what isn't documented, or by the votes of
// subsidiaries in their parents, which the law may suspend.
part proofs/possible_control

import ./control { Bloc, Electorate, Power, Voting }
import ./fraction { Fraction }
import ./side { Say, Side, alone, is_command, unknown }
import ./structure { Party, are_different, has_a_say }
import ./subsidiaries { Families }
import ./threshold { Stake, Threshold, Thresholds }

pub type PossibleControl {
  pub readonly voting: read Voting,
  // Groups of companies that hold a majority of each other, so that no holding says who directs
  // them.
  pub readonly circles: List<List<Size>>,
  pub readonly in_circles: Set<Size>,
  // All that anyone could command without a documented holding.
  stranger: Bloc,
  // For each company, the companies in its electorate. There may be far more people.
  corporate_holders: List<List<(Size, Power)>>,
}
  claim @stranger.is_of(unknown(@in_circles, @voting), @stranger, @voting)
  claim every member in @stranger.side.members { member is :company(_) }

pub fn PossibleControl.new(voting: Voting) -> PossibleControl {
  claim identical(result.voting, voting)

  circles = self_controlling_circles(voting)
  in_circles = Set.of(circles.flat_map(members => members))
  stranger = voting.bloc_of_stranger(in_circles)
  corporate_holders = voting.electorates.map(electorate => electorate.companies())
  PossibleControl { voting, circles, in_circles, stranger, corporate_holders }
}

fn self_controlling_circles(voting: Voting) -> List<List<Size>> {
  groups = voting.structure.holder_graph(has_a_say).strongly_connected_components().to_lists()
  groups
    .map(group => self_controlling_part(voting, group))
    .filter(members => not members.is_empty())
}

// Drops members until the ones that are left hold a majority of each of them.
fn self_controlling_part(voting: Voting, group: [Int]) -> List<Size> {
  var unchecked = group.map(company => Size(company))
  var members = Set.of(unchecked)
  while unchecked.pop() is some(company) {
    if not members.has(company) { continue }
    var inside = Power {}
    for holder, power in voting.electorates[company].holders {
      if holder is :company(index) and members.has(index) { inside = inside.plus(power) }
    }

    if not inside.is_majority() {
      _ = members.swap_remove(company)
      unchecked.extend(voting.structure.held_by(:company(company)))
    }
  }

  members.keys().sorted()
}

// What some people are known to command together, and what they'd command if all that's unknown
// were theirs.
pub type Prospect {
  pub readonly possible: read PossibleControl,
  // One person or a group's members. It's empty for anyone who hasn't been entered.
  pub readonly people: List<Size>,
  known: Bloc,
  gains: Bloc,
}
  claim @known.is_of(alone(@people), @known, @possible.voting)
  claim @gains.is_of(
    @possible.stranger.side.joined_by(alone(@people).members),
    @possible.stranger,
    @possible.voting,
  )

pub spec fn Prospect.gives(self, stake: Stake, say: Say, company: Size) -> Bool {
  is_command(stake, say, @people, @possible.in_circles, company, @possible.voting)
}

pub fn PossibleControl.prospect_of(self, people: [Size]) -> Prospect {
  proved require are_different(people)
  claim identical(result.possible, self) and result.people == people

  Prospect {
    possible: self,
    people,
    known: @voting.bloc_of(people),
    gains: @voting.gains(people, @stranger),
  }
}

pub fn Prospect.votes_in(self, company: Size) -> Stake {
  require @possible.voting.has_a_say[company]
  claim @gives(result, :votes, company)

  known = @known.power_in(company)
  most = @most_power_in(company)
  uncast = @uncast_in(company)
  ceiling = part_of_cast(most.votes, uncast)
  stake = stake_between(known.votes, ceiling)
  proof {
    votes_are_scaled(
      ceiling,
      most.votes,
      uncast,
      @gains.side,
      @possible.voting.electorates[company],
    )
    stake_is_command(self, company, known, ceiling, :votes, stake)
  }

  stake
}

pub fn Prospect.seats_in(self, company: Size) -> Stake {
  require @possible.voting.has_a_say[company]
  claim @gives(result, :seats, company)

  known = @known.power_in(company)
  most = @most_power_in(company)
  stake = stake_between(known.seats, most.seats)
  proof stake_is_command(self, company, known, most.seats, :seats, stake)
  stake
}

fn Prospect.most_power_in(self, company: Size) -> Power {
  @gains.power_over(@possible.stranger, company)
}

// The votes of the company's subsidiaries that the people couldn't control.
fn Prospect.uncast_in(self, company: Size) -> Fraction {
  @gains.uncast_over(@possible.stranger, company)
}

// What these votes count for, if those others aren't cast. Subsidiaries that hold all of their
// parent's votes are in a circle with it, so they could be anyone's, and some votes are always
// cast.
fn part_of_cast(votes: Fraction, uncast: Fraction) -> Fraction {
  claim is_part_of_cast(result, votes, uncast)

  cast = Fraction.one().minus(uncast) else panic("nobody holds more than every vote")
  if votes.exceeds(cast) { panic("nobody holds more than every vote") }
  if uncast.is_zero() { return votes }
  part = votes.divided_by(cast) else panic("some votes are always cast")
  proof part.equals_same(
    votes.top() * cast.bottom(),
    votes.bottom() * cast.top(),
    votes.top() * uncast.bottom(),
    votes.bottom() * (uncast.bottom() - uncast.top()),
  )
  part
}

fn stake_between(known: Fraction, most: Fraction) -> Stake {
  claim result.traced == known and most.is_sum_of(result.untraced, known)

  Stake { traced: known, untraced: most.minus(known) else panic("more votes never lose control") }
}

const majority = Threshold { comparison: :more_than, level: Fraction(1, 2) }

// The companies whose undocumented votes, whose place in a circle, and whose subsidiaries' votes
// could decide whether somebody is reportable.
pub data Deciders {
  by_votes: Set<Size> = Set(),
  by_circle: Set<Size> = Set(),
  by_subsidiaries: Set<Size> = Set(),
}

// Adds what could decide whether these people meet the thresholds for control, which they aren't
// known to meet. It works upward from the subject, through the companies whose allegiance is open
// and could tip the count. It may add a company that can't decide anything, since ruling out every
// combination is a subset-sum problem, but it never misses one that can.
pub fn Prospect.add_deciders(self, subject: Size, thresholds: Thresholds, edit deciders: Deciders) {
  sure = subsidiaries.controlled_under_any_law(@people, @possible.voting)
  direct = @direct_powers()

  var unvisited = @contest(subject, direct, sure, thresholds.votes, thresholds.board, edit deciders)
  var visited = Set<Size>()
  while unvisited.pop() is some(company) {
    if not visited.add(company) { continue }
    if @possible.in_circles.has(company) { _ = deciders.by_circle.add(company) }
    unvisited.append(@contest(company, direct, sure, majority, majority, edit deciders))
  }
}

// What the people hold themselves, by company.
fn Prospect.direct_powers(self) -> Map<Size, Power> {
  var powers = Map<Size, Power>()
  for person in @people {
    for company in @possible.voting.held_by(:person(person)) {
      held = @possible.voting.electorates[company].holders.get(:person(person)) else continue
      powers[company] = if powers.get(company) is some(had) { had.plus(held) } else { held }
    }
  }

  powers
}

// Notes whether the company's own undocumented votes matter, and whether leaving its subsidiaries'
// uncast does. Returns the holders that matter.
fn Prospect.contest(
  self,
  company: Size,
  direct: Map<Size, Power>,
  sure: Set<Party>,
  for_votes: Threshold,
  for_seats: Threshold,
  edit deciders: Deciders,
) -> List<Size> {
  // A company at the top has nothing more to tell once it's named, and every person may lead to it.
  if @possible.corporate_holders[company].is_empty() and deciders.by_votes.has(company) {
    return []
  }

  electorate = @possible.voting.electorates[company]
  own = direct.get(company) else Power {}
  var seats = Ballot { sure: own.seats }
  var votes = Ballot {
    sure: own.votes,
    undocumented: electorate.undocumented_votes,
    uncast: @uncast_in(company),
  }

  for (holder, power) in @possible.corporate_holders[company] {
    is_sure = sure.has(:company(holder))
    if not is_sure and not @could_control(holder) { continue }
    votes.add(holder, power.votes, is_sure, electorate.subsidiaries.has(:company(holder)))
    seats.add(holder, power.seats, is_sure, may_be_uncast: false)
  }

  by_votes = swing(for_votes, votes)
  if by_votes.undocumented_matters { _ = deciders.by_votes.add(company) }
  if by_votes.uncast_matters { _ = deciders.by_subsidiaries.add(company) }
  if seats.open.is_empty() { return by_votes.holders }
  by_votes.holders + swing(for_seats, seats).holders
}

fn Prospect.could_control(self, company: Size) -> Bool {
  @gains.controls(company) or @possible.stranger.controls(company)
}

// If a parent's subsidiaries could decide, so could the suspensions that make them its
// subsidiaries. A circle that's controlled from within stands for those in its members.
pub fn PossibleControl.add_makers(self, edit deciders: Deciders) {
  families = Families(@voting)
  var parents = deciders.by_subsidiaries.keys().filter(parent => not @in_circles.has(parent))
  while parents.pop() is some(parent) {
    for maker in @makers_for(parent, families) {
      if @in_circles.has(maker) {
        _ = deciders.by_circle.add(maker)
      } else if deciders.by_subsidiaries.add(maker) {
        parents.push(maker)
      }
    }
  }
}

// The companies in which suspending votes could win the parent a subsidiary that it doesn't control
// as entered. Like `add_deciders`, it works upward through the holders that could tip each count.
fn PossibleControl.makers_for(self, parent: Size, families: Families) -> List<Size> {
  as_entered = families.as_entered(parent)
  var unvisited = @corporate_holders[parent].map(((holder, _)) => holder).filter(holder => {
    @voting.electorates[parent].subsidiaries.has(:company(holder)) and not as_entered.has(holder)
  })

  if unvisited.is_empty() { return [] }
  (sure, most) = (families.under_any_law(parent), families.at_most(parent))
  var makers = List<Size>(), visited = Set<Size>()
  while unvisited.pop() is some(company) {
    if not visited.add(company) { continue }

    // The company's own subsidiaries are the parent's too, so each has its place on the ballot.
    var votes = Ballot { sure: Fraction.zero() }, seats = Ballot { sure: Fraction.zero() }
    for (holder, power) in @corporate_holders[company] {
      if not most.has(holder) { continue }
      may_be_uncast = @voting.electorates[company].subsidiaries.has(:company(holder))
      votes.add(holder, power.votes, sure.has(holder), may_be_uncast)
      seats.add(holder, power.seats, sure.has(holder), may_be_uncast: false)
    }

    by_votes = swing(majority, votes)
    if by_votes.uncast_matters { makers.push(company) }
    unvisited.append(by_votes.holders + swing(majority, seats).holders)
  }

  makers
}

// How one company's votes, or its seats, stand for a person, a group or a parent.
data Ballot {
  sure: Fraction,
  // Those of subsidiaries that are the person's, and at worst aren't cast.
  sure_if_cast: Fraction = Fraction.zero(),
  // Those of subsidiaries that can't be the person's, and at best aren't cast.
  uncast: Fraction = Fraction.zero(),
  undocumented: Fraction = Fraction.zero(),
  open: List<Holding> = [],
}

data Holding { holder: Size, amount: Fraction, may_be_uncast: Bool }

fn Ballot.add(edit self, holder: Size, amount: Fraction, is_sure: Bool, may_be_uncast: Bool) {
  if amount.is_zero() { return }
  if not is_sure {
    @open.push(Holding { holder, amount, may_be_uncast })
  } else if may_be_uncast {
    @sure_if_cast = @sure_if_cast.plus(amount)
  } else {
    @sure = @sure.plus(amount)
  }
}

data Swing { holders: List<Size>, undocumented_matters: Bool = false, uncast_matters: Bool = false }

// A holder that's enough by itself always matters. The smaller ones only do if they're enough
// together, and the undocumented votes count among those, since they may come in any pieces. So
// does leaving a subsidiary's votes uncast.
fn swing(threshold: Threshold, ballot: Ballot) -> Swing {
  least = ballot.sure.plus(worth_uncast(ballot.sure_if_cast, threshold))
  var decisive = List<Size>()
  var with_small = ballot.sure.plus(ballot.sure_if_cast).plus(ballot.undocumented)
  var uncast = ballot.uncast, small_subsidiaries = List<Fraction>()
  for held in ballot.open {
    if threshold.is_met_by(least.plus(held.amount)) {
      decisive.push(held.holder)
      if held.may_be_uncast { uncast = uncast.plus(held.amount) }
    } else {
      with_small = with_small.plus(held.amount)
      if held.may_be_uncast { small_subsidiaries.push(held.amount) }
    }
  }

  from_uncast = worth_uncast(uncast, threshold)
  most = with_small.plus(from_uncast)
  if not threshold.is_met_by(most) { return Swing { holders: decisive } }

  Swing {
    holders: ballot.open.map(held => held.holder),
    undocumented_matters: not ballot.undocumented.is_zero(),
    // The small subsidiaries were counted as the person's, so one has to be enough uncast instead.
    uncast_matters: not from_uncast.is_zero() or small_subsidiaries.any(amount => {
      others = most.minus(amount) else panic("a small holder's votes were counted")
      threshold.is_met_by(others.plus(worth_uncast(amount, threshold)))
    }),
  }
}

// Leaving votes uncast brings a threshold of a quarter as much nearer as gaining a quarter of them.
fn worth_uncast(votes: Fraction, threshold: Threshold) -> Fraction {
  if votes.is_zero() { votes } else { votes.times(threshold.level) }
}
