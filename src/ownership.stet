// Traces a company's shares up through its holding companies, to people or to where the trail ends.
part proofs/ownership

import ./breakdown { Breakdown }
import ./divisors { Whole }
import ./fraction { Fraction }
import ./portfolio { Portfolio, is_in_closed_circle, is_ownership }
import ./split { Owner, Split }
import ./structure { Company, Party, Rights, Structure, are_different }
import ./threshold { Stake }

pub type Ownership {
  // No holding company is left in it.
  internal readonly breakdown: Breakdown,
  pub readonly traced: Fraction,
  pub readonly untraced: Fraction,
  pub readonly closed_circles: List<ClosedCircle>,
  // For each company, whether it's the subject or has a chain of shares that leads there.
  internal readonly above_by_shares: List<Bool>,
}
  // What's traced is what the people have, and with what's untraced it makes one hundred percent.
  claim @traced.equals(@breakdown.people_part(), @breakdown.whole())
  claim @traced.top() * @untraced.bottom() + @untraced.top() * @traced.bottom()
    == @traced.bottom() * @untraced.bottom()

// Companies that wholly own each other, and the share of the subject that ends up among them.
pub data ClosedCircle { members: List<Size>, share: Fraction }

pub fn Ownership.of_person(self, person: Size) -> Fraction { @breakdown.share_of(:person(person)) }

// What's untraced counts once, however many people there are. There are none for anyone who hasn't
// been entered.
pub fn Ownership.stake_of(self, people: [Size]) -> Stake {
  proved require are_different(people)
  claim result.untraced == @untraced
  claim result.traced.equals(@breakdown.part_of_people(people), @breakdown.whole())
  claim every structure: Structure, subject: Size {
    if @is_of(structure, subject) { is_ownership(result, people, structure, subject) }
  } by {
    stake_is_ownership(self, structure, subject, people, result)
  }

  Stake { traced: @breakdown.share_of_people(people), untraced: @untraced }
}

// The share of the subject that's behind this company's undocumented shares.
pub fn Ownership.undocumented_at(self, company: Size) -> Fraction {
  @breakdown.share_of(:undocumented(company))
}

// Whether looking at the split gives everyone what the ownership equations give them.
spec fn accounts_for(split: Split, structure: Structure, company: Int) -> Bool {
  0 <= company < structure.companies.size and every portfolio: Portfolio {
    if portfolio.follows_holdings(structure) { split.stands_for(:company(company), portfolio) }
  }
}

// The same, of a breakdown.
spec fn is_traced(found: Breakdown, structure: Structure, company: Int) -> Bool {
  0 <= company < structure.companies.size and every portfolio: Portfolio {
    if portfolio.follows_holdings(structure) { found.stands_for(:company(company), portfolio) }
  }
}

pub spec fn Ownership.is_of(self, structure: Structure, subject: Size) -> Bool {
  opaque
  is_traced(@breakdown, structure, subject)
    and every owner, _ in @breakdown.shares { ends_the_trail(owner, structure) }
}

spec fn ends_the_trail(owner: Owner, structure: Structure) -> Bool {
  match owner {
    :person(_) | :undocumented(_) => true
    :company(_) => false
    :closed_circle(company) => is_in_closed_circle(structure, company)
  }
}

// This is Gaussian elimination. It starts at the subject, and looks through each company once all
// those below it are done, so it never follows the chains one by one. There may be exponentially
// many of those, or with a circle infinitely many.
pub fn resolve(structure: Structure, subject: Size) -> Ownership {
  require subject < structure.companies.size
  claim result.is_of(structure, subject)

  holders = structure.holder_graph(rights => not rights.shares.is_zero())
  above_by_shares = holders.reached([subject])
  circles = holders.strongly_connected_components().to_lists()

  var found = Breakdown.all_to(:company(subject))
  for circle in circles.reversed() {
    // After each circle, the breakdown still stands for the subject.
    invariant is_traced(found, structure, subject)

    if above_by_shares[circle[0]] { look_through_circle(edit found, structure, circle) }
  }

  var closed_circles = List<ClosedCircle>()
  for owner, share in found.shares {
    if owner is :company(_) { panic("every holding company has been looked through") }
    :closed_circle(company) = owner else continue
    circle =
      circles.first_where(each => each.has(company)) else panic("each company is in a circle")
    members = circle.sorted().map(member => Size(member))
    if not members.has(company) or not structure.holds_every_share(members) {
      panic("a company that has no other owners is in a closed circle")
    }

    closed_circles.push(ClosedCircle { members, share })
  }

  (traced, untraced) = found.people_and_others()
  Ownership { breakdown: found, traced, untraced, closed_circles, above_by_shares }
}

// The circle is of companies that hold each other, or is one company by itself. Each member is
// also removed from the members that remain, so that it can't come back through them.
fn look_through_circle(edit found: Breakdown, structure: Structure, circle: [Int]) {
  claim every company: Size {
    if is_traced(old found, structure, company) { is_traced(found, structure, company) }
  }

  var remaining = circle.map(company => (company, direct_owners(structure, company)))
  while find_cheapest(remaining) is some(next) {
    invariant every other in remaining { accounts_for(other.1, structure, other.0) }

    // Whichever member comes next, the breakdown still stands for the same company.
    invariant every subject: Size {
      if is_traced(old found, structure, subject) { is_traced(found, structure, subject) }
    }

    (company, direct) = remaining.swap_remove(next)
    var owners = direct
    if not owners.cancel(:company(company)) { owners = Split.all_to(:closed_circle(company)) }
    prove accounts_for(owners, structure, company)
    found.look_through(:company(company), owners)
    for edit other in remaining { other.1.look_through(:company(company), owners) }
  }
}

// Looking through a member copies its owners into every member that it holds. Any order gives the
// same answer, but taking a parent before its subsidiaries would make them all hold each other.
fn find_cheapest(members: [(Int, Split)]) -> Int? {
  var holdings = Map<Owner, Int>()
  for (_, owners) in members {
    for owner, _ in owners.parts { holdings.increment(owner) }
  }

  members.find_min_by(((company, owners)) => {
    owners.parts.size * (holdings.get(:company(company)) else 0)
  })
}

fn direct_owners(structure: Structure, company: Size) -> Split {
  claim accounts_for(result, structure, company)

  held = structure.companies[company]
  var owners = Split.all_to(:undocumented(company))
  proof all_is_to_move(held, company, owners)
  spec var to_move = held.holders.entry_list()
  for holder, rights in held.holders {
    invariant to_move == _rest.entry_list() and is_partly_moved(owners, to_move, held, company)

    spec before = owners
    owners.transfer(:undocumented(company), as_owner(holder), rights.shares)
    proof one_is_moved(before, owners, to_move, held, company, as_owner(holder))
    spec to_move = to_move[1..]
  }

  owners
}

fn as_owner(party: Party) -> Owner {
  match party {
    :person(index) => :person(index)
    :company(index) => :company(index)
  }
}
