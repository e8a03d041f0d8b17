// Works out how much control could be hidden by what isn't documented.
import ./control { Bloc, Power, Voting }
import ./fraction { Fraction }
import ./structure { Rights }
import ./threshold { Stake }

pub type PossibleControl {
  pub readonly voting: read Voting,
  // Groups of companies that hold a majority of each other, so that no holding says who directs
  // them.
  pub readonly circles: List<List<Size>>,
  // All that anyone could command without a documented holding.
  stranger: Bloc,
}

pub fn PossibleControl.new(voting: Voting) -> PossibleControl {
  circles = self_controlling_circles(voting)
  stranger = voting.bloc_of_stranger(Set.of(circles.flat_map(members => members)))
  PossibleControl { voting, circles, stranger }
}

fn has_a_say(rights: Rights) -> Bool { not rights.votes.is_zero() or not rights.seats.is_zero() }

fn self_controlling_circles(voting: Voting) -> List<List<Size>> {
  groups = voting.structure.holder_graph(has_a_say).strongly_connected_components().to_lists()
  groups
    .map(group => self_controlling_part(voting, group))
    .filter(members => not members.is_empty())
}

// Drops members until the ones that are left hold a majority of each of them.
fn self_controlling_part(voting: Voting, group: [Int]) -> List<Size> {
  var unchecked = group.map(company => Size(company))
  var members = Set.of(unchecked)
  while unchecked.pop() is some(company) {
    if not members.has(company) { continue }
    var inside = Power {}
    for holder, power in voting.electorates[company].holders {
      if holder is :company(index) and members.has(index) { inside = inside.plus(power) }
    }

    if not inside.is_majority() {
      _ = members.swap_remove(company)
      unchecked.extend(voting.structure.held_by(:company(company)))
    }
  }

  members.keys().sorted()
}

// What one person is known to command, and what they'd command if all that's unknown were theirs.
pub type Prospect { possible: read PossibleControl, known: Bloc, gains: Bloc }

pub fn PossibleControl.prospect_of(self, person: Size) -> Prospect {
  Prospect {
    possible: self,
    known: @voting.bloc_of(person),
    gains: @voting.gains(person, @stranger),
  }
}

// The prospect of anyone who hasn't been entered.
pub fn PossibleControl.prospect_of_stranger(self) -> Prospect {
  Prospect { possible: self, known: Bloc.empty(), gains: Bloc.empty() }
}

pub fn Prospect.votes_in(self, company: Size) -> Stake {
  stake_between(@known.power_in(company).votes, @most_power_in(company).votes)
}

pub fn Prospect.seats_in(self, company: Size) -> Stake {
  stake_between(@known.power_in(company).seats, @most_power_in(company).seats)
}

fn Prospect.most_power_in(self, company: Size) -> Power {
  @gains.power_over(@possible.stranger, company)
}

fn stake_between(known: Fraction, most: Fraction) -> Stake {
  Stake { traced: known, untraced: most.minus(known) else panic("more votes never lose control") }
}
