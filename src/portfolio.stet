// What it means to own part of a company by every route. This is only for claims, and says nothing
// of how the figures are worked out.
import ./split { Owner }
import ./structure { Company, Party, Structure, all_fit }

// How much one person owns of each company, and of each company's undocumented shares, where
// `units` is all of it. The person is none if they haven't been entered.
pub spec data Portfolio { person: Size?, units: Int, companies: List<Int>, undocumented: List<Int> }

// How much of the owner is theirs. They're all of themselves, and none of anybody else.
pub spec fn Portfolio.of(self, owner: Owner) -> Int {
  match owner {
    :person(index) => if @person == index { @units } else { 0 }
    :company(index) | :closed_circle(index) => @companies.get(index) else 0
    :undocumented(index) => @undocumented.get(index) else 0
  }
}

pub spec fn Portfolio.of_holder(self, holder: Party) -> Int {
  match holder {
    :person(index) => @of(:person(index))
    :company(index) => @of(:company(index))
  }
}

// The ownership equations, which count every route, including those that go around circles.
pub spec fn Portfolio.follows_holdings(self, structure: Structure) -> Bool {
  opaque
  every index, company in structure.companies { @balances(company, index) }
}

// What they own of a company is each holder's shares times what they own of that holder, plus their
// part of the undocumented shares. Any fractions come out whole if the units are fine enough.
pub spec fn Portfolio.balances(self, company: Company, index: Size) -> Bool {
  unknown = @of(:undocumented(index))
  by_holders =
    company.holders.entry_list().sum(entry => entry.value.shares.of(@of_holder(entry.key)))
  all_fit(company.holders, :shares, unknown)
    and (every holder, rights in company.holders { rights.shares.fits(@of_holder(holder)) })
    and @of(:company(index)) == by_holders + company.undocumented.shares.of(unknown)
}
