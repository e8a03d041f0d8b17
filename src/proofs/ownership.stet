part of ownership

// What the portfolio gains when these holdings go from the undocumented shares to their holders.
spec fn still_to_move(
  holdings: [MapEntry<Party, Rights>],
  index: Size,
  portfolio: Portfolio,
) -> Int {
  holdings.sum(entry => {
    entry.value.shares.of(portfolio.of_holder(entry.key))
      - entry.value.shares.of(portfolio.of(:undocumented(index)))
  })
}

// Whether `owners` will stand for the company once these holdings have been moved too.
spec fn is_partly_moved(
  owners: Split,
  holdings: [MapEntry<Party, Rights>],
  company: Company,
  index: Size,
) -> Bool {
  every portfolio: Portfolio {
    if portfolio.balances(company, index) {
      split.worth(owners.parts, portfolio)
        == (portfolio.of(:company(index)) - still_to_move(holdings, index, portfolio))
          * owners.whole.value()
    }
  }
}

proof fn all_is_to_move(company: Company, index: Size, owners: Split) {
  require owners.whole.value() == 1
  require every portfolio: Portfolio {
    split.worth(owners.parts, portfolio) == portfolio.of(:undocumented(index))
  }

  claim is_partly_moved(owners, company.holders.entry_list(), company, index)

  prove every portfolio: Portfolio {
    if portfolio.balances(company, index) {
      portfolio.of(:company(index)) - still_to_move(company.holders.entry_list(), index, portfolio)
        == portfolio.of(:undocumented(index))
    }
  } by {
    spec unknown = Whole { value: portfolio.of(:undocumented(index)) }
    spec held = structure.total_held(company.holders, :shares, unknown.value)
    prove structure.makes_whole(company.holders, company.undocumented, :shares)
    prove company.undocumented.shares.equals(unknown.value - held, unknown.value)
    prove still_to_move(company.holders.entry_list(), index, portfolio)
      == company.holders.entry_list()
          .sum(entry => entry.value.shares.of(portfolio.of_holder(entry.key)))
        - held
  }
}

proof fn one_is_moved(
  before: Split,
  after: Split,
  holdings: [MapEntry<Party, Rights>],
  company: Company,
  index: Size,
  to: Owner,
) {
  require holdings.size > 0, company.holders.get(holdings[0].key) == holdings[0].value
  require every portfolio: Portfolio { portfolio.of(to) == portfolio.of_holder(holdings[0].key) }
  require after.is_after_transfer(before, :undocumented(index), to, holdings[0].value.shares)
  require is_partly_moved(before, holdings, company, index)
  claim is_partly_moved(after, holdings[1..], company, index)

  prove every portfolio: Portfolio {
    if portfolio.balances(company, index) {
      split.worth(after.parts, portfolio)
        == (portfolio.of(:company(index)) - still_to_move(holdings[1..], index, portfolio))
          * after.whole.value()
    }
  } by {
    spec share = holdings[0].value.shares
    spec gained = share.of(portfolio.of(to)) - share.of(portfolio.of(:undocumented(index)))
    spec had = portfolio.of(:company(index)) - still_to_move(holdings, index, portfolio)
    prove still_to_move(holdings, index, portfolio)
      == gained + still_to_move(holdings[1..], index, portfolio)
    prove share.fits(portfolio.of(to)) and share.fits(portfolio.of(:undocumented(index)))
    gain_is_added(
      split.worth(before.parts, portfolio),
      before.whole.value(),
      split.worth(after.parts, portfolio),
      after.whole.value(),
      had,
      gained,
    )
  }
}

proof fn gain_is_added(a: Int, b: Int, c: Int, d: Int, had: Int, gained: Int) {
  require b > 0, a == had * b, c * b == (a + gained * b) * d
  claim c == (had + gained) * d
}

spec fn own_part(entry: MapEntry<Owner, Fraction>, whole: Int, people: [Size]) -> Int {
  if entry.key is :person(index) and people.has(index) { entry.value.of(whole) } else { 0 }
}

spec fn untraced_part(entry: MapEntry<Owner, Fraction>, whole: Int) -> Int {
  if entry.key is :person(_) { 0 } else { entry.value.of(whole) }
}

proof fn own_parts_add_up(owners: Breakdown, people: [Size]) {
  require are_different(people)
  claim owners.shares.entry_list().sum(entry => own_part(entry, owners.whole(), people))
    == owners.part_of_people(people)

  spec entries = owners.shares.entry_list()
  spec whole = owners.whole()
  last = people.last() else {
    sum_bounds(entries, entry => own_part(entry, whole, people), 0, 0)
    return
  }

  spec others = people[..people.size - 1]
  own_parts_add_up(owners, others)
  if owners.shares.has(:person(last)) {
    sum_differs_at(
      entries,
      map_index(entries, :person(last)),
      entry => own_part(entry, whole, people),
      entry => own_part(entry, whole, others),
    )
  } else {
    sum_same(
      entries,
      entry => own_part(entry, whole, people),
      entry => own_part(entry, whole, others),
    )
  }
}

proof fn worth_is_exact(owners: Breakdown, structure: Structure, portfolio: Portfolio) {
  require portfolio.hides_nothing(structure), are_different(portfolio.people)
  require every owner, _ in owners.shares { ends_the_trail(owner, structure) }
  claim breakdown.worth(owners.shares, owners.whole(), portfolio)
    == portfolio.units * owners.part_of_people(portfolio.people)

  own_parts_add_up(owners, portfolio.people)
  sum_scaled(
    owners.shares.entry_list(),
    portfolio.units,
    entry => own_part(entry, owners.whole(), portfolio.people),
    entry => entry.value.of(owners.whole()) * portfolio.of(entry.key),
  )
}

proof fn worth_is_bounded(owners: Breakdown, portfolio: Portfolio) {
  require portfolio.is_possible(), are_different(portfolio.people)

  spec own = owners.part_of_people(portfolio.people)
  claim portfolio.units * own <= breakdown.worth(owners.shares, owners.whole(), portfolio)
  claim breakdown.worth(owners.shares, owners.whole(), portfolio)
    <= portfolio.units * (own + owners.whole() - owners.people_part())

  spec entries = owners.shares.entry_list()
  spec people = portfolio.people
  own_parts_add_up(owners, people)
  prove every owner: Owner { 0 <= portfolio.of(owner) <= portfolio.units }
  prove entries.sum(entry => untraced_part(entry, owners.whole()))
    == owners.whole() - owners.people_part()
  sum_scaled(
    entries,
    portfolio.units,
    entry => own_part(entry, owners.whole(), people),
    entry => portfolio.units * own_part(entry, owners.whole(), people),
  )
  sum_le(
    entries,
    entry => portfolio.units * own_part(entry, owners.whole(), people),
    entry => entry.value.of(owners.whole()) * portfolio.of(entry.key),
  )
  sum_le(
    entries,
    entry => entry.value.of(owners.whole()) * portfolio.of(entry.key),
    entry => portfolio.units
      * (own_part(entry, owners.whole(), people) + untraced_part(entry, owners.whole())),
  )
}

proof fn stake_is_ownership(
  owned: Ownership,
  structure: Structure,
  subject: Size,
  people: [Size],
  stake: Stake,
) {
  require stake.untraced == owned.untraced, are_different(people)
  require stake.traced.equals(owned.breakdown.part_of_people(people), owned.breakdown.whole())
  claim if owned.is_of(structure, subject) { is_ownership(stake, people, structure, subject) }

  if not owned.is_of(structure, subject) { return }
  spec whole = owned.breakdown.whole()
  spec own = owned.breakdown.part_of_people(people)
  spec unknown = whole - owned.breakdown.people_part()
  prove every portfolio: Portfolio {
    if portfolio.people == people
        and portfolio.follows_holdings(structure)
        and portfolio.hides_nothing(structure) {
      stake.traced.equals(portfolio.of(:company(subject)), portfolio.units)
    }
  } by {
    worth_is_exact(owned.breakdown, structure, portfolio)
    prove owned.breakdown.stands_for(:company(subject), portfolio)
    prove portfolio.of(:company(subject)) * whole == portfolio.units * own
    stake.traced.equals_same(own, whole, portfolio.of(:company(subject)), portfolio.units)
  }

  prove every portfolio: Portfolio {
    if portfolio.people == people
        and portfolio.follows_holdings(structure)
        and portfolio.is_possible() {
      stake.allows(portfolio.of(:company(subject)), portfolio.units)
    }
  } by {
    worth_is_bounded(owned.breakdown, portfolio)
    prove owned.breakdown.stands_for(:company(subject), portfolio)
    stake.allows_between(own, unknown, whole, portfolio.of(:company(subject)), portfolio.units)
  }
}
