// The subject's shares, divided among the owners who have been reached, with nothing left over.
part proofs/breakdown

import big { Nat }
import ./divisors { Whole }
import ./fraction { Fraction }
import ./portfolio { Portfolio }
import ./split { Owner, Split }

// Unlike a Split, it has a separate fraction for each owner. A common denominator would be a
// multiple of every company's count of shares, and so make every owner's number long.
pub type Breakdown {
  pub readonly shares: Map<Owner, Fraction>,
  // That denominator, which only the claims need.
  units: ProofOnly<Whole>,
}
  claim @units.value > 0 and all_fit(@shares, @units.value)
  // The shares always add up to exactly one hundred percent.
  claim total(@shares, @units.value) == @units.value

pub Breakdown is Equal {
  fn equals(self, other: Breakdown) -> Bool { @shares == other.shares }
}

pub spec fn all_fit(shares: Map<Owner, Fraction>, units: Int) -> Bool {
  every _, share in shares { share.fits(units) }
}

pub spec fn total(shares: Map<Owner, Fraction>, units: Int) -> Int {
  shares.entry_list().sum(entry => entry.value.of(units))
}

// Each owner's share, times what the portfolio has of that owner.
pub spec fn worth(shares: Map<Owner, Fraction>, units: Int, portfolio: Portfolio) -> Int {
  shares.entry_list().sum(entry => entry.value.of(units) * portfolio.of(entry.key))
}

// Each owner has `part(owner) / whole()`.
pub spec fn Breakdown.whole(self) -> Int { @units.value }

pub spec fn Breakdown.part(self, owner: Owner) -> Int {
  if @shares.get(owner) is some(share) { share.of(@whole()) } else { 0 }
}

// Whether this is a true account of who is behind `owner`, as far as the portfolio can tell.
pub spec fn Breakdown.stands_for(self, owner: Owner, portfolio: Portfolio) -> Bool {
  opaque
  worth(@shares, @whole(), portfolio) == portfolio.of(owner) * @whole()
}

pub fn Breakdown.all_to(owner: Owner) -> Breakdown {
  claim every portfolio: Portfolio { result.stands_for(owner, portfolio) }

  var shares = Map<Owner, Fraction>()
  shares[owner] = Fraction.one()
  proof shares[owner].part_is(1, 1)
  Breakdown { shares, units: proof_only(Whole { value: 1 }) }
}

pub fn Breakdown.share_of(self, owner: Owner) -> Fraction {
  claim result.equals(@part(owner), @whole())

  @shares.get(owner) else Fraction.zero()
}

pub fn Breakdown.share_of_people(self, people: [Size]) -> Fraction {
  claim result.equals(@part_of_people(people), @whole())

  var sum = Fraction.zero()
  for at, person in people {
    invariant sum.equals(@part_of_people(people[..at]), @whole())

    spec before = sum
    share = @share_of(:person(person))
    sum = sum.plus(share)
    proof fraction.parts_add(
      sum,
      before,
      share,
      @whole(),
      @part_of_people(people[..at]),
      @part(:person(person)),
    )
  }

  sum
}

pub spec fn Breakdown.part_of_people(self, people: [Size]) -> Int {
  people.sum(person => @part(:person(person)))
}

// The share of all the owners who are people, and the share of all who aren't.
pub fn Breakdown.people_and_others(self) -> (Fraction, Fraction) {
  claim result.0.equals(@people_part(), @whole())
  claim result.1.equals(@whole() - @people_part(), @whole())

  var others = Fraction.zero()
  spec var counted = 0
  for owner, share in @shares {
    invariant others.equals(counted, @whole())
    invariant counted + others_among(_rest.entry_list(), @whole())
      == others_among(@shares.entry_list(), @whole())

    if owner is :person(_) { continue }
    spec before = others
    others = others.plus(share)
    prove @shares.get(owner) == share
    proof share.part_is(@whole(), share.of(@whole()))
    proof fraction.parts_add(others, before, share, @whole(), counted, share.of(@whole()))
    spec counted += share.of(@whole())
  }

  whole = Fraction.one()
  people = whole.minus(others) else panic("the shares add up to the whole")
  proof people_and_others_add_up(self)
  proof fraction.parts_add(whole, people, others, @whole(), @whole() - counted, counted)
  (people, others)
}

pub spec fn Breakdown.people_part(self) -> Int {
  @shares.entry_list()
    .sum(entry => if entry.key is :person(_) { entry.value.of(@whole()) } else { 0 })
}

// Replaces a holding company by its own owners. Each keeps what they had, and gains the company's
// share multiplied by their share of the company.
pub fn Breakdown.look_through(edit self, company: Owner, owners: Split) {
  claim every portfolio: Portfolio, owner: Owner {
    if owners.stands_for(company, portfolio) and (old self).stands_for(owner, portfolio) {
      @stands_for(owner, portfolio)
    }
  }

  held = @shares.swap_remove(company) else return
  spec finer = Whole { value: @units.value * owners.whole.value() }
  spec rest = @shares
  prove total(rest, @units.value) == @units.value - held.of(@units.value)
  prove every portfolio: Portfolio {
    worth(rest, @units.value, portfolio)
      == worth(old @shares, @units.value, portfolio) - held.of(@units.value) * portfolio.of(company)
  }

  proof units_get_finer(rest, @units.value, owners.whole.value())
  share_out(edit @shares, held, owners, @units)
  @units = proof_only(finer)
  prove every portfolio: Portfolio {
    if owners.stands_for(company, portfolio) {
      worth(@shares, finer.value, portfolio)
        == worth(old @shares, old @units.value, portfolio) * owners.whole.value()
    }
  }
}

// Gives the owners their parts of what's held.
fn share_out(
  edit shares: Map<Owner, Fraction>,
  held: Fraction,
  owners: Split,
  units: ProofOnly<Whole>,
) {
  spec finer = Whole { value: units.value * owners.whole.value() }
  spec multiple = held.of(units.value)
  proved require held.fits(units.value) and all_fit(shares, finer.value)
  claim all_fit(shares, finer.value)
  claim total(shares, finer.value)
    == total(old shares, finer.value) + owners.whole.value() * multiple
  claim every portfolio: Portfolio {
    worth(shares, finer.value, portfolio)
      == worth(old shares, finer.value, portfolio) + split.worth(owners.parts, portfolio) * multiple
  }

  bottom = held.denominator.mul(owners.whole)
  spec var to_give = owners.parts.entry_list()
  for owner, part in owners.parts {
    invariant to_give == _rest.entry_list() and all_fit(shares, finer.value)
    invariant total(shares, finer.value) + still_to_give(to_give, multiple)
      == total(old shares, finer.value) + owners.whole.value() * multiple
    invariant every portfolio: Portfolio {
      worth_with(shares, finer.value, to_give, multiple, portfolio)
        == worth_with(old shares, finer.value, owners.parts.entry_list(), multiple, portfolio)
    }

    spec before = shares
    edit share = shares.get_or_insert(owner, Fraction.zero())
    spec had = share
    share = share.plus_ratio(held.numerator.mul(part), bottom)
    proof product_is_added(
      had,
      shares[owner],
      held,
      part.value(),
      owners.whole.value(),
      units.value,
    )
    proof one_share_changes(before, shares, owner, finer.value, part.value() * multiple)
    proof one_is_given(before, shares, finer.value, to_give, multiple)
    spec to_give = to_give[1..]
  }
}
