// Works out how much control could be hidden by what isn't documented, or by the votes of
// subsidiaries in their parents, which the law may suspend.
part proofs/possible_control

import ./control { Bloc, Voting }
import ./electorate { Count, Electorate, Power }
import ./fraction { Fraction }
import ./side { Say, Side, alone, is_command, unknown }
import ./structure { are_different, has_a_say }
import ./threshold { Stake }

pub type PossibleControl {
  pub readonly voting: read Voting,
  // The circles of companies that hold a majority of each other, so that no holding says who
  // directs them.
  pub readonly circles: List<List<Size>>,
  pub readonly in_circles: Set<Size>,
  // All that anyone could command without a documented holding.
  stranger: Bloc,
}
  claim @stranger.is_of(unknown(@in_circles, @voting), @stranger, @voting)
  claim every member in @stranger.side.members { member is :company(_) }

pub fn PossibleControl.new(voting: Voting) -> PossibleControl {
  claim identical(result.voting, voting)

  circles = self_controlling_circles(voting)
  in_circles = Set.of(circles.flat_map(members => members))
  stranger = voting.bloc_of_stranger(in_circles)
  PossibleControl { voting, circles, in_circles, stranger }
}

fn self_controlling_circles(voting: Voting) -> List<List<Size>> {
  circles = voting.structure.holder_graph(has_a_say).strongly_connected_components().to_lists()
  circles
    .map(circle => self_controlling_part(voting, circle))
    .filter(members => not members.is_empty())
}

// Drops members until the ones that are left hold a majority of each of them.
fn self_controlling_part(voting: Voting, circle: [Int]) -> List<Size> {
  var unchecked = circle.map(company => Size(company))
  var members = Set.of(unchecked)
  while unchecked.pop() is some(company) {
    if not members.has(company) { continue }
    var inside = Power {}
    for holder, power in voting.electorates[company].holders {
      if holder is :company(index) and members.has(index) { inside = inside.plus(power) }
    }

    if not inside.is_majority() {
      _ = members.swap_remove(company)
      unchecked.extend(voting.structure.held_by(:company(company)))
    }
  }

  members.keys().sorted()
}

// What some people are known to command together, and what they'd command if all that's unknown
// were theirs.
pub type Prospect {
  pub readonly possible: read PossibleControl,
  // One person or a group's members. It's empty for anyone who hasn't been entered.
  pub readonly people: List<Size>,
  known: Bloc,
  gains: Bloc,
}
  claim are_different(@people)
  claim @known.is_of(alone(@people), @known, @possible.voting)
  claim @gains.is_of(
    @possible.stranger.side.joined_by(alone(@people).members),
    @possible.stranger,
    @possible.voting,
  )

pub spec fn Prospect.gives(self, stake: Stake, say: Say, company: Size) -> Bool {
  is_command(stake, say, @people, @possible.in_circles, company, @possible.voting)
}

pub fn PossibleControl.prospect_of(self, people: [Size]) -> Prospect {
  proved require are_different(people)
  claim identical(result.possible, self) and result.people == people

  Prospect {
    possible: self,
    people,
    known: @voting.bloc_of(people),
    gains: @voting.gains(people, @stranger),
  }
}

pub fn Prospect.votes_in(self, company: Size) -> Stake {
  require @possible.voting.above_by_say[company]
  claim @gives(result, :votes, company)

  known = @known.count_in(company).power
  most = @most_in(company)
  ceiling = part_of_cast(most.power.votes, most.uncast)
  stake = stake_between(known.votes, ceiling)
  proof {
    votes_are_scaled(
      ceiling,
      most.power.votes,
      most.uncast,
      @gains.side,
      @possible.voting.electorates[company],
    )
    stake_is_command(self, company, known, ceiling, :votes, stake)
  }

  stake
}

pub fn Prospect.seats_in(self, company: Size) -> Stake {
  require @possible.voting.above_by_say[company]
  claim @gives(result, :seats, company)

  known = @known.count_in(company).power
  most = @most_in(company).power
  stake = stake_between(known.seats, most.seats)
  proof stake_is_command(self, company, known, most.seats, :seats, stake)
  stake
}

// Its uncast votes are those of the company's subsidiaries that the people couldn't control.
pub fn Prospect.most_in(self, company: Size) -> read Count {
  @gains.count_over(@possible.stranger, company)
}

pub fn Prospect.could_control(self, company: Size) -> Bool {
  @gains.controls(company) or @possible.stranger.controls(company)
}

// What these votes count for, if those others aren't cast. Subsidiaries that hold all of their
// parent's votes are in a circle with it, so they could be anyone's, and some votes are always
// cast.
fn part_of_cast(votes: Fraction, uncast: Fraction) -> Fraction {
  claim is_part_of_cast(result, votes, uncast)

  cast = Fraction.one().minus(uncast) else panic("nobody holds more than every vote")
  if votes.exceeds(cast) { panic("nobody holds more than every vote") }
  if uncast.is_zero() { return votes }
  part = votes.divided_by(cast) else panic("some votes are always cast")
  proof part.equals_same(
    votes.top() * cast.bottom(),
    votes.bottom() * cast.top(),
    votes.top() * uncast.bottom(),
    votes.bottom() * (uncast.bottom() - uncast.top()),
  )
  part
}

fn stake_between(known: Fraction, most: Fraction) -> Stake {
  claim result.traced == known and most.is_sum_of(result.untraced, known)

  Stake { traced: known, untraced: most.minus(known) else panic("more votes never lose control") }
}
