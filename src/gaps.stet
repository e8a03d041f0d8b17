// The places above a company where the trail ends short of a person, or depends on the law.
import ./fraction { Fraction }
import ./ownership { Ownership }
import ./possible_control { Deciders, PossibleControl }
import ./structure { Company, Party }

pub type Cause =
  | undocumented(company: Size)  // Some of its shares or votes have no known holder.
  | closed_circle(members: List<Size>)  // They wholly own each other.
  | self_controlling_circle(members: List<Size>)  // They hold a majority of each other.
  // They hold these votes in it, as entered, which the law may suspend.
  | voting_subsidiaries(parent: Size, subsidiaries: List<Size>, votes: Fraction)

pub data Gap {
  cause: Cause,
  // How much of the subject is behind it. All the gaps together have what's untraced.
  ownership: Fraction,
  could_change_list: Bool,
}

// Lists the gaps, with the most ownership first and those of subsidiaries last. If anyone is
// undecided by ownership, their own or a group's, every gap that has some could change the list,
// since the others could bring that figure just short.
pub fn find(
  owned: Ownership,
  possible: PossibleControl,
  ownership_is_open: Bool,
  deciders: Deciders,
) -> List<Gap> {
  has_a_say = possible.voting.has_a_say
  var gaps = List<Gap>()
  for company, electorate in possible.voting.electorates {
    share = owned.undocumented_at(company)
    hides_votes = has_a_say[company] and not electorate.undocumented_votes.is_zero()
    if share.is_zero() and not hides_votes { continue }
    could_change_list =
      (ownership_is_open and not share.is_zero()) or deciders.by_votes.has(company)
    gaps.push(Gap { cause: :undocumented(company), ownership: share, could_change_list })
  }

  for circle in owned.closed_circles {
    cause = Cause.closed_circle(circle.members)
    gaps.push(Gap { cause, ownership: circle.share, could_change_list: ownership_is_open })
  }

  for members in possible.circles {
    if not has_a_say[members[0]] { continue }
    gaps.push(Gap {
      cause: :self_controlling_circle(members),
      ownership: Fraction.zero(),
      could_change_list: members.any(member => deciders.by_circle.has(member)),
    })
  }

  for parent, electorate in possible.voting.electorates {
    if electorate.subsidiaries.is_empty() { continue }
    if not has_a_say[parent] or possible.in_circles.has(parent) { continue }
    company = possible.voting.structure.companies[parent]
    gaps.push(Gap {
      cause: voting_subsidiaries(parent, company, electorate.subsidiaries),
      ownership: Fraction.zero(),
      could_change_list: deciders.by_subsidiaries.has(parent),
    })
  }

  gaps.sort_with((first, second) => first.ownership.exceeds(second.ownership))
  gaps
}

fn voting_subsidiaries(parent: Size, company: Company, subsidiaries: Set<Party>) -> Cause {
  var members = List<Size>(), votes = Fraction.zero()
  for holder in subsidiaries {
    :company(member) = holder else panic("a subsidiary is a company")
    members.push(member)
    votes = votes.plus(company.holders[holder].votes)
  }

  :voting_subsidiaries(parent, members.sorted(), votes)
}
