part of ownership

// What the portfolio gains when these holdings go from the undocumented shares to their holders.
spec fn still_to_move(
  holdings: [MapEntry<Party, Rights>],
  index: Size,
  portfolio: Portfolio,
) -> Int {
  holdings.sum(entry => {
    entry.value.shares.of(portfolio.of_holder(entry.key))
      - entry.value.shares.of(portfolio.of(:undocumented(index)))
  })
}

// Whether `owners` will stand for the company once these holdings have been moved too.
spec fn is_partly_moved(
  owners: Split,
  holdings: [MapEntry<Party, Rights>],
  company: Company,
  index: Size,
) -> Bool {
  every portfolio: Portfolio {
    if portfolio.balances(company, index) {
      split.worth(owners.parts, portfolio)
        == (portfolio.of(:company(index)) - still_to_move(holdings, index, portfolio))
          * owners.whole.value()
    }
  }
}

proof fn all_is_to_move(company: Company, index: Size, owners: Split) {
  require owners.whole.value() == 1
  require every portfolio: Portfolio {
    split.worth(owners.parts, portfolio) == portfolio.of(:undocumented(index))
  }

  claim is_partly_moved(owners, company.holders.entry_list(), company, index)

  prove every portfolio: Portfolio {
    if portfolio.balances(company, index) {
      portfolio.of(:company(index)) - still_to_move(company.holders.entry_list(), index, portfolio)
        == portfolio.of(:undocumented(index))
    }
  } by {
    spec unknown = Whole { value: portfolio.of(:undocumented(index)) }
    spec held = structure.total_held(company.holders, :shares, unknown.value)
    prove structure.makes_whole(company.holders, company.undocumented, :shares)
    prove company.undocumented.shares.equals(unknown.value - held, unknown.value)
    company.undocumented.shares.part_is(unknown.value, unknown.value - held)
    prove still_to_move(company.holders.entry_list(), index, portfolio)
      == company.holders.entry_list()
          .sum(entry => entry.value.shares.of(portfolio.of_holder(entry.key)))
        - held
  }
}

proof fn one_is_moved(
  before: Split,
  after: Split,
  holdings: [MapEntry<Party, Rights>],
  company: Company,
  index: Size,
  to: Owner,
) {
  require holdings.size > 0, company.holders.get(holdings[0].key) == holdings[0].value
  require every portfolio: Portfolio { portfolio.of(to) == portfolio.of_holder(holdings[0].key) }
  require after.is_after_transfer(before, :undocumented(index), to, holdings[0].value.shares)
  require is_partly_moved(before, holdings, company, index)
  claim is_partly_moved(after, holdings[1..], company, index)

  prove every portfolio: Portfolio {
    if portfolio.balances(company, index) {
      split.worth(after.parts, portfolio)
        == (portfolio.of(:company(index)) - still_to_move(holdings[1..], index, portfolio))
          * after.whole.value()
    }
  } by {
    spec share = holdings[0].value.shares
    spec gained = share.of(portfolio.of(to)) - share.of(portfolio.of(:undocumented(index)))
    spec had = portfolio.of(:company(index)) - still_to_move(holdings, index, portfolio)
    prove still_to_move(holdings, index, portfolio)
      == gained + still_to_move(holdings[1..], index, portfolio)
    prove share.fits(portfolio.of(to)) and share.fits(portfolio.of(:undocumented(index)))
    gain_is_added(
      split.worth(before.parts, portfolio),
      before.whole.value(),
      split.worth(after.parts, portfolio),
      after.whole.value(),
      had,
      gained,
    )
  }
}

proof fn gain_is_added(a: Int, b: Int, c: Int, d: Int, had: Int, gained: Int) {
  require b > 0, a == had * b, c * b == (a + gained * b) * d
  claim c == (had + gained) * d
}
