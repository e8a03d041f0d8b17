// Finds the subsidiaries that hold votes in their parents. Some countries suspend those votes, and
// a case doesn't say which law applies.
import ./electorate { Count, Electorate }
import ./structure { Party, Structure, has_a_say }

// Gives each electorate its subsidiaries. They're the other companies that hold votes in it, and
// that it controls, or would if some of the subsidiaries' votes in their parents weren't cast.
pub fn mark(structure: Structure, edit electorates: [Electorate]) {
  claim every index, electorate in electorates {
    electorate.has_holders_of((old electorates)[index])
  }

  families = Families(structure)
  var due = Set.of(List.filled_by(electorates.size, company => Size(company)))

  // For each company, those that fell short of controlling it, and might not if fewer votes were
  // cast.
  var contenders = List.filled(electorates.size, List<Size>())
  while not due.is_empty() {
    for parent in due.keys() {
      _ = due.swap_remove(parent)
      family = families.of(parent, :at_most, electorates)
      for company, _ in family.counts {
        if not family.has(company) { contenders[company].push(parent) }
      }

      if mark_members(edit electorates[parent], parent, family) {
        due.extend(replace(edit contenders[parent], []))
      }
    }
  }
}

// Marks the members that hold votes in the parent, and returns whether any of them is new.
fn mark_members(edit electorate: Electorate, parent: Size, family: Family) -> Bool {
  claim electorate.has_holders_of(old electorate)

  voters = electorate.holders.filter_map((holder, power) => {
    if holder == :company(parent) or power.votes.is_zero() { return none }
    if family.members.has(holder) { some(holder) } else { none }
  })

  var has_new = false
  for voter in voters {
    if electorate.add_subsidiary(voter) { has_new = true }
  }

  has_new
}

// How to take the say that subsidiaries have in their parents.
pub type Reading =
  | as_entered     // Every vote is cast.
  | at_most        // A subsidiary only casts its votes once it's in the family.
  | under_any_law  // Every vote is cast, but a subsidiary's say never counts for the family.

// Says what each company controls within its own circle of holdings. A subsidiary that holds votes
// in its parent is in that circle, as is every company between them.
pub type Families { structure: read Structure, circles: List<u32> }

pub fn Families.new(structure: Structure) -> Families {
  Families {
    structure,
    circles: structure.holder_graph(has_a_say).strongly_connected_components().labels,
  }
}

pub fn Families.of(self, parent: Size, reading: Reading, electorates: [Electorate]) -> Family {
  family_of(
    [:company(parent)],
    reading,
    @structure,
    electorates,
    company => @circles[company] == @circles[parent],
  )
}

// Some parties with all that they control, and their counts in companies that they hadn't yet won.
pub type Family { members: Set<Party>, counts: Map<Size, Count> }

pub fn Family.has(self, company: Size) -> Bool { @members.has(:company(company)) }

// Only the companies that are `in_scope` can join.
//
// `Voting.spread` counts votes in the same way, by `count_with`, but the two can't share a loop.
// That one is proved to count every holding above the subject, and its proof needs a Voting whose
// subsidiaries are known. This one runs while they're still being found, and leaves holdings out.
// Finding them runs it for every company, which is only fast enough within each one's own circle.
pub fn family_of(
  parties: [Party],
  reading: Reading,
  structure: Structure,
  electorates: [Electorate],
  in_scope: fn(Size) -> Bool,
) -> Family {
  var members = Set.of(parties), joining = copy parties
  var counts = Map<Size, Count>()
  while joining.pop() is some(member) {
    for company in structure.held_by(member) {
      if not in_scope(company) or members.has(:company(company)) { continue }
      electorate = electorates[company]
      if reading is :under_any_law and electorate.subsidiaries.has(member) { continue }
      held = electorate.holders.get(member) else continue

      // Most companies are won outright, and a long ring is slow if each has to be counted.
      if not held.is_majority() {
        had = counts.get(company) else first_count(electorate, reading)
        count = electorate.count_with(member, had) else panic("the member has a say")
        if not count.is_majority() {
          counts[company] = count
          continue
        }
      }

      _ = members.add(:company(company))
      joining.push(:company(company))
    }
  }

  Family { members, counts }
}

// The count before any of the family has joined it.
fn first_count(electorate: Electorate, reading: Reading) -> Count {
  if reading is :at_most { Count { uncast: electorate.votes_of_subsidiaries } } else { Count {} }
}
