// The places above a company where the trail ends short of a person, or depends on the law.
import ./fraction { Fraction }
import ./ownership { Ownership }
import ./possible_control { PossibleControl }
import ./structure { Company, Party }

pub type Cause =
  | undocumented(company: Size)  // Some of its shares or votes have no known holder.
  | closed_circle(members: List<Size>)  // They wholly own each other.
  | self_controlling_circle(members: List<Size>)  // They hold a majority of each other.
  // They hold these votes in it, as entered, which the law may suspend.
  | voting_subsidiaries(parent: Size, subsidiaries: List<Size>, votes: Fraction)

pub data Gap {
  cause: Cause,
  // How much of the subject is behind it. All the gaps together have what's untraced.
  ownership: Fraction,
  could_change_list: Bool,
}

// Lists the gaps, with the most ownership first and those of subsidiaries last.
pub fn find(
  owned: Ownership,
  possible: PossibleControl,
  could_change_list: fn(Cause, Fraction) -> Bool,
) -> List<Gap> {
  above_by_say = possible.voting.above_by_say
  var found = List<(Cause, Fraction)>()
  for company, electorate in possible.voting.electorates {
    share = owned.undocumented_at(company)
    hides_votes = above_by_say[company] and not electorate.undocumented_votes.is_zero()
    if hides_votes or not share.is_zero() { found.push((:undocumented(company), share)) }
  }

  for circle in owned.closed_circles { found.push((:closed_circle(circle.members), circle.share)) }
  for members in possible.circles {
    if above_by_say[members[0]] {
      found.push((:self_controlling_circle(members), Fraction.zero()))
    }
  }

  for parent, electorate in possible.voting.electorates {
    if electorate.subsidiaries.is_empty() { continue }
    if not above_by_say[parent] or possible.in_circles.has(parent) { continue }
    company = possible.voting.structure.companies[parent]
    found.push((voting_subsidiaries(parent, company, electorate.subsidiaries), Fraction.zero()))
  }

  var gaps = found.map(((cause, share)) => {
    Gap { cause, ownership: share, could_change_list: could_change_list(cause, share) }
  })

  gaps.sort_with((first, second) => first.ownership.exceeds(second.ownership))
  gaps
}

fn voting_subsidiaries(parent: Size, company: Company, subsidiaries: Set<Party>) -> Cause {
  var members = List<Size>(), votes = Fraction.zero()
  for holder in subsidiaries {
    :company(member) = holder else panic("a subsidiary is a company")
    members.push(member)
    votes = votes.plus(company.holders[holder].votes)
  }

  :voting_subsidiaries(parent, members.sorted(), votes)
}
