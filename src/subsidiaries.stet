// Finds the subsidiaries that hold votes in their parents. Some countries suspend those votes, and
// a case doesn't say which law applies.
import ./control { Power, Voting }
import ./fraction { Fraction }
import ./structure { Party, as_parties, has_a_say }

// For each company, the other companies that hold votes in it, and that it controls, or would if
// some of the subsidiaries' votes in their parents weren't cast.
pub fn find(voting: Voting) -> List<Set<Party>> {
  var families = Families(voting)
  var due = Set.of(List.filled_by(voting.electorates.size, company => Size(company)))

  // For each company, those that fell short of controlling it, and might not if fewer votes were
  // cast.
  var contenders = List.filled(voting.electorates.size, List<Size>())
  while not due.is_empty() {
    for parent in due.keys() {
      _ = due.swap_remove(parent)
      family = families.at_most(parent)
      for company, _ in family.powers {
        if not family.has(company) { contenders[company].push(parent) }
      }

      if families.silence_in(parent, family) { due.extend(replace(edit contenders[parent], [])) }
    }
  }

  families.silent.map(silent => silent.holders)
}

// The holders whose votes in one company needn't be cast, and those votes in all.
data Silent { holders: Set<Party> = Set(), votes: Fraction = Fraction.zero() }

// Says what each company controls within its own circle of holdings. A subsidiary that holds votes
// in its parent is in that circle, as is every company between them.
pub type Families { voting: read Voting, circles: List<u32>, silent: List<Silent> }

pub fn Families.new(voting: Voting) -> Families {
  Families {
    voting,
    circles: voting.structure.holder_graph(has_a_say).strongly_connected_components().labels,
    silent: voting.electorates.map(electorate => {
      Silent { holders: electorate.subsidiaries, votes: electorate.votes_of_subsidiaries() }
    }),
  }
}

// The parent and what it controls if every vote is cast.
pub fn Families.as_entered(self, parent: Size) -> Family {
  family_of([:company(parent)], @voting, [], (_, held) => @circles[held] == @circles[parent])
}

// The same, if no subsidiary voted against it.
pub fn Families.at_most(self, parent: Size) -> Family {
  family_of([:company(parent)], @voting, @silent, (_, held) => @circles[held] == @circles[parent])
}

// The same, without any say that a voting subsidiary has in its parent.
pub fn Families.under_any_law(self, parent: Size) -> Family {
  family_of([:company(parent)], @voting, [], (holder, held) => {
    @circles[held] == @circles[parent] and not @silent[held].holders.has(holder)
  })
}

// Notes the members that hold votes in the parent, and returns whether any of them is new.
fn Families.silence_in(edit self, parent: Size, family: Family) -> Bool {
  edit silent = @silent[parent]
  count = silent.holders.size
  for holder, power in @voting.electorates[parent].holders {
    if holder == :company(parent) or power.votes.is_zero() { continue }
    if family.members.has(holder) and silent.holders.add(holder) {
      silent.votes = silent.votes.plus(power.votes)
    }
  }

  silent.holders.size > count
}

// The people and the companies above the subject that they control, without any say that a voting
// subsidiary has in its parent.
pub fn controlled_under_any_law(people: [Size], voting: Voting) -> Set<Party> {
  family = family_of(as_parties(people), voting, [], (holder, held) => {
    voting.has_a_say[held] and not voting.electorates[held].subsidiaries.has(holder)
  })

  family.members
}

// Some parties with all that they control, and their power in companies that they hadn't yet won.
pub type Family { members: Set<Party>, powers: Map<Size, Power> }

pub fn Family.has(self, company: Size) -> Bool { @members.has(:company(company)) }

// A holder only has a say in a company where it `counts`, and one that's silent there casts no
// votes until it joins. If `silent` is empty, every vote is cast.
fn family_of(
  parties: [Party],
  voting: Voting,
  silent: [Silent],
  counts: fn(Party, Size) -> Bool,
) -> Family {
  var members = Set.of(parties), joining = copy parties
  var powers = Map<Size, Power>(), uncast_in = Map<Size, Fraction>()
  while joining.pop() is some(member) {
    for company in voting.structure.held_by(member) {
      if not counts(member, company) or members.has(:company(company)) { continue }
      held = voting.electorates[company].holders.get(member) else continue
      power = if powers.get(company) is some(had) { had.plus(held) } else { held }
      var is_won = power.is_majority()
      if not is_won and silent.get(company) is some(those) and not those.holders.is_empty() {
        edit uncast = uncast_in.get_or_insert(company, those.votes)
        if those.holders.has(member) {
          uncast = uncast.minus(held.votes) else panic("its votes are uncast until it joins")
        }

        is_won = power.is_majority_without(uncast)
      }

      if is_won {
        _ = members.add(:company(company))
        joining.push(:company(company))
      } else {
        powers[company] = power
      }
    }
  }

  Family { members, powers }
}
