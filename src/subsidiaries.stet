// Finds the subsidiaries that hold votes in their parents. Some countries suspend those votes, and
// a case doesn't say which law applies.
import ./control { Power, Voting }
import ./structure { Party, as_parties, has_a_say }

// For each company, the other companies that it controls and that hold votes in it.
pub fn find(voting: Voting) -> List<Set<Party>> {
  groups = voting.structure.holder_graph(has_a_say).strongly_connected_components().labels
  List.filled_by(voting.electorates.size, parent => {
    // Such a subsidiary is in a circle of holdings with its parent, as is every company between
    // them.
    family = controlled_by([:company(parent)], voting, (_, held) => groups[held] == groups[parent])
    var found = Set<Party>()
    for holder, power in voting.electorates[parent].holders {
      if holder != :company(parent) and family.has(holder) and not power.votes.is_zero() {
        _ = found.add(holder)
      }
    }

    found
  })
}

// The people and the companies that they control without any say that a voting subsidiary has in
// its parent.
pub fn controlled_under_any_law(people: [Size], voting: Voting) -> Set<Party> {
  controlled_by(as_parties(people), voting, (holder, held) => {
    not voting.electorates[held].subsidiaries.has(holder)
  })
}

// The parties and all that they would control, if a holder only had a say in a company where it
// `counts`.
fn controlled_by(parties: [Party], voting: Voting, counts: fn(Party, Size) -> Bool) -> Set<Party> {
  var members = Set.of(parties), joining = copy parties, powers = Map<Size, Power>()
  while joining.pop() is some(member) {
    for company in voting.structure.held_by(member) {
      if not counts(member, company) or members.has(:company(company)) { continue }
      held = voting.electorates[company].holders.get(member) else continue
      power = if powers.get(company) is some(had) { had.plus(held) } else { held }
      if power.is_majority() {
        _ = members.add(:company(company))
        joining.push(:company(company))
      } else {
        powers[company] = power
      }
    }
  }

  members
}
