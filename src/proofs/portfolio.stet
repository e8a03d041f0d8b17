part of portfolio

// Whether the first holder has this percentage of the company's shares, and the second the rest.
spec fn is_held_by(company: Company, first: Party, percent: Int, second: Party) -> Bool {
  holders = company.holders.entry_list()
  holders.size == 2
    and holders[0].key == first
    and holders[0].value.shares.equals(percent, 100)
    and holders[1].key == second
    and holders[1].value.shares.equals(100 - percent, 100)
}

proof fn example_balances(portfolio: Portfolio, company: Company, index: Size, a: Int, b: Int) {
  spec holders = company.holders.entry_list()

  require holders.size == 2,
    portfolio.undocumented.is_empty(),
    portfolio.of(:company(index)) == a + b
  require holders[0].value.shares.equals(a, portfolio.of_holder(holders[0].key))
  require holders[1].value.shares.equals(b, portfolio.of_holder(holders[1].key))

  claim portfolio.balances(company, index)

  holders[0].value.shares.part_is(portfolio.of_holder(holders[0].key), a)
  holders[1].value.shares.part_is(portfolio.of_holder(holders[1].key), b)
  prove every share: fraction.Fraction { share.fits(0) and share.of(0) == 0 } by {
    share.part_is(0, 0)
  }
}
