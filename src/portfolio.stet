// What it means to own part of a company by every route. This is only for claims, and says nothing
// of how the figures are worked out.
part proofs/portfolio

import ./fraction
import ./split { Owner }
import ./structure { Company, Party, Structure, all_fit }
import ./threshold { Stake }

// How much some people own between them of each company, and of each company's undocumented shares,
// where `units` is all of it. They're one person, a group's members, or none for someone who hasn't
// been entered.
pub spec data Portfolio {
  people: List<Size>,
  units: Int,
  companies: List<Int>,
  undocumented: List<Int>,
}

// How much of the owner is theirs. They're all of themselves, and none of anybody else.
pub spec fn Portfolio.of(self, owner: Owner) -> Int {
  match owner {
    :person(index) => if @people.has(index) { @units } else { 0 }
    :company(index) | :closed_circle(index) => @companies.get(index) else 0
    :undocumented(index) => @undocumented.get(index) else 0
  }
}

pub spec fn Portfolio.of_holder(self, holder: Party) -> Int {
  match holder {
    :person(index) => @of(:person(index))
    :company(index) => @of(:company(index))
  }
}

// The ownership equations, which count every route, including those that go around circles.
pub spec fn Portfolio.follows_holdings(self, structure: Structure) -> Bool {
  opaque
  every index, company in structure.companies { @balances(company, index) }
}

// What they own of a company is each holder's shares times what they own of that holder, plus their
// part of the undocumented shares. Any fractions come out whole if the units are fine enough.
pub spec fn Portfolio.balances(self, company: Company, index: Size) -> Bool {
  unknown = @of(:undocumented(index))
  by_holders =
    company.holders.entry_list().sum(entry => entry.value.shares.of(@of_holder(entry.key)))
  all_fit(company.holders, :shares, unknown)
    and (every holder, rights in company.holders { rights.shares.fits(@of_holder(holder)) })
    and @of(:company(index)) == by_holders + company.undocumented.shares.of(unknown)
}

// Whether they have between none and all of everything.
pub spec fn Portfolio.is_possible(self) -> Bool {
  @units > 0 and every amount in @companies + @undocumented { 0 <= amount <= @units }
}

// Whether nothing is theirs that the holdings don't show. The equations leave open what they have
// of undocumented shares, and of companies that wholly own each other.
pub spec fn Portfolio.hides_nothing(self, structure: Structure) -> Bool {
  (every amount in @undocumented { amount == 0 }) and every company: Size {
    if is_in_closed_circle(structure, company) { @of(:company(company)) == 0 }
  }
}

pub spec fn is_in_closed_circle(structure: Structure, company: Size) -> Bool {
  opaque
  any members: List<Size> { members.has(company) and structure.is_closed_circle(members) }
}

// Whether the traced figure is exactly what the holdings give the people, and the most that they
// could really own is that plus the untraced figure.
pub spec fn is_ownership(
  stake: Stake,
  people: [Size],
  structure: Structure,
  subject: Size,
) -> Bool {
  opaque
  every portfolio: Portfolio {
    spec owned = portfolio.of(:company(subject))
    if portfolio.people == people and portfolio.follows_holdings(structure) {
      (if portfolio.hides_nothing(structure) { stake.traced.equals(owned, portfolio.units) })
        and (if portfolio.is_possible() { stake.allows(owned, portfolio.units) })
    }
  }
}

// A worked example, which also shows that the claims above are about something. Ann holds 20% of
// company 0, and company 1 holds the rest. Company 0 and Bob each hold half of company 1. Then Ann
// owns 10 in 30 of company 0, and 5 in 30 of company 1.
pub proof fn a_circle_has_a_solution(structure: Structure, stake: Stake) {
  require structure.companies.size == 2
  require is_held_by(structure.companies[0], :person(0), 20, :company(1))
  require is_held_by(structure.companies[1], :company(0), 50, :person(1))
  claim if is_ownership(stake, [0], structure, 0) {
    stake.traced.equals(1, 3) and stake.allows(1, 3)
  }

  spec ann = Portfolio { people: [0], units: 30, companies: [10, 5], undocumented: [] }
  example_balances(ann, structure.companies[0], 0, 6, 4)
  example_balances(ann, structure.companies[1], 1, 5, 0)
  prove ann.follows_holdings(structure) and ann.is_possible()
  prove every company: Size { not is_in_closed_circle(structure, company) }
  prove ann.hides_nothing(structure)
  prove if is_ownership(stake, [0], structure, 0) {
    stake.traced.equals(10, 30) and stake.allows(10, 30)
  }
}
