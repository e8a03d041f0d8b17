// One company's shares, divided among owners with nothing left over.
part proofs/split

import big { Nat }
import ./fraction { Fraction, divide_exactly }
import ./portfolio { Portfolio }

pub type Owner =
  | person(Size)
  | company(Size)
  | undocumented(company: Size)   // Whoever holds that company's undocumented shares.
  | closed_circle(company: Size)  // Whoever is behind the companies that wholly own that one.

// Each owner has `parts[owner] / whole`. With one denominator for all, a step takes a few greatest
// common divisors, where separate fractions would take one for each owner.
pub type Split { pub readonly parts: Map<Owner, Nat>, pub readonly whole: Nat }
  claim @whole.value() > 0
  // The parts always add up to exactly one hundred percent.
  claim total(@parts) == @whole.value()

pub spec fn total(parts: Map<Owner, Nat>) -> Int { parts.values().sum(part => part.value()) }

pub spec fn part_in(parts: Map<Owner, Nat>, owner: Owner) -> Int {
  if parts.get(owner) is some(part) { part.value() } else { 0 }
}

pub spec fn Split.part(self, owner: Owner) -> Int { part_in(@parts, owner) }

// Each owner's part, times what the portfolio has of that owner.
pub spec fn worth(parts: Map<Owner, Nat>, portfolio: Portfolio) -> Int {
  entries_worth(parts.entry_list(), portfolio)
}

pub spec fn entries_worth(entries: [MapEntry<Owner, Nat>], portfolio: Portfolio) -> Int {
  entries.sum(entry => entry.value.value() * portfolio.of(entry.key))
}

// Whether this is a true account of who is behind `owner`, as far as the portfolio can tell.
pub spec fn Split.stands_for(self, owner: Owner, portfolio: Portfolio) -> Bool {
  opaque
  worth(@parts, portfolio) == portfolio.of(owner) * @whole.value()
}

pub fn Split.all_to(owner: Owner) -> Split {
  claim result.whole.value() == 1
  claim every portfolio: Portfolio { worth(result.parts, portfolio) == portfolio.of(owner) }

  var parts = Map<Owner, Nat>()
  parts[owner] = Nat.from_u64(1)
  Split { parts, whole: Nat.from_u64(1) }
}

// Whether each portfolio has that share less of what it had of one owner, and more of the other.
pub spec fn Split.is_after_transfer(
  self,
  before: Split,
  from: Owner,
  to: Owner,
  share: Fraction,
) -> Bool {
  every portfolio: Portfolio {
    spec gained = share.of(portfolio.of(to)) - share.of(portfolio.of(from))
    if share.fits(portfolio.of(to)) and share.fits(portfolio.of(from)) {
      worth(@parts, portfolio) * before.whole.value()
        == (worth(before.parts, portfolio) + gained * before.whole.value()) * @whole.value()
    }
  }
}

// Moves a share of the whole from one owner, who has to have that much, to another.
pub fn Split.transfer(edit self, from: Owner, to: Owner, share: Fraction) {
  claim @is_after_transfer(old self, from, to, share)

  common = @whole.gcd(share.denominator)
  moved = share.numerator.mul(divide_exactly(@whole, common))
  @scale(divide_exactly(share.denominator, common))
  spec scaled = self
  prove every portfolio: Portfolio {
    worth(@parts, portfolio) * (old @whole).value() == worth(old @parts, portfolio) * @whole.value()
  }

  had = @parts.swap_remove(from) else Nat.zero()
  left = had.checked_sub(moved) else panic("an owner gives no more than they have")
  add_part(edit @parts, from, left)
  add_part(edit @parts, to, moved)
  prove every portfolio: Portfolio {
    worth(@parts, portfolio)
      == worth(scaled.parts, portfolio) + moved.value() * (portfolio.of(to) - portfolio.of(from))
  }
}

// What the owner has directly and through the company, out of `@whole * owners.whole`.
pub spec fn Split.combined_part(self, owner: Owner, company: Owner, owners: Split) -> Int {
  direct = if owner == company { 0 } else { @part(owner) }
  direct * owners.whole.value() + @part(company) * owners.part(owner)
}

// Replaces a holding company by its own owners. Each keeps what they had, and gains the company's
// share multiplied by their share of the company.
pub fn Split.look_through(edit self, company: Owner, owners: Split) {
  claim every owner: Owner {
    @part(owner) * ((old @whole).value() * owners.whole.value())
      == (old self).combined_part(owner, company, owners) * @whole.value()
  }

  claim every portfolio: Portfolio, owner: Owner {
    if owners.stands_for(company, portfolio) and (old self).stands_for(owner, portfolio) {
      @stands_for(owner, portfolio)
    }
  }

  held = @parts.get(company) else return
  common = held.gcd(owners.whole)
  multiple = divide_exactly(held, common)
  factor = divide_exactly(owners.whole, common)
  @scale(factor)
  _ = @parts.swap_remove(company)
  add_multiples(edit @parts, owners.parts, multiple)
  spec unreduced = self
  prove (old @whole).value() * owners.whole.value() == @whole.value() * common.value()
  prove every owner: Owner {
    (old self).combined_part(owner, company, owners) == @part(owner) * common.value()
  }

  if factor.to_u64() != 1 { @reduce() }
  prove every owner: Owner {
    @part(owner) * unreduced.whole.value() == unreduced.part(owner) * @whole.value()
  }
}

// Spreads a company's holding in itself over its other owners, in proportion to what they have.
// That's the exact sum of going around a circle any number of times. Returns false, and changes
// nothing, if it has no other owners.
pub fn Split.cancel(edit self, company: Owner) -> Bool {
  claim result == ((old self).part(company) < (old @whole).value())
  claim if result { @part(company) == 0 } else { identical(self, old self) }
  claim every owner: Owner { owner == company or @part(owner) == (old self).part(owner) }
  claim every portfolio: Portfolio {
    if (old self).stands_for(company, portfolio) { @stands_for(company, portfolio) }
  }

  own = @parts.get(company) else return true
  rest = @whole.checked_sub(own) else panic("a part is no more than the whole")
  if rest.is_zero() { return false }
  _ = @parts.swap_remove(company)
  @whole = rest
  true
}

fn Split.scale(edit self, factor: Nat) {
  require not factor.is_zero()
  claim @whole.value() == (old @whole).value() * factor.value()
  claim every owner: Owner { @part(owner) == (old self).part(owner) * factor.value() }
  claim every portfolio: Portfolio {
    worth(@parts, portfolio) == worth(old @parts, portfolio) * factor.value()
  }

  if factor.to_u64() == 1 { return }
  var scaled = Map<Owner, Nat>()
  add_multiples(edit scaled, @parts, factor)
  self = Split { parts: scaled, whole: @whole.mul(factor) }
}

// Divides out what all the parts have in common. Without this, the numbers in a circle of companies
// would double in length with each member.
fn Split.reduce(edit self) {
  claim every owner: Owner {
    @part(owner) * (old @whole).value() == (old self).part(owner) * @whole.value()
  }

  claim every portfolio: Portfolio, owner: Owner {
    if (old self).stands_for(owner, portfolio) { @stands_for(owner, portfolio) }
  }

  var common = @whole
  for _, part in @parts {
    common = common.gcd(part)
    if common.to_u64() == 1 { return }
  }

  self = Split { parts: divide_parts(@parts, common), whole: divide_exactly(@whole, common) }
}

fn divide_parts(parts: Map<Owner, Nat>, divisor: Nat) -> Map<Owner, Nat> {
  claim total(result) * divisor.value() == total(parts)
  claim every owner: Owner {
    part_in(result, owner) * divisor.value() == part_in(parts, owner)
  }

  claim every portfolio: Portfolio {
    worth(result, portfolio) * divisor.value() == worth(parts, portfolio)
  }

  var divided = Map<Owner, Nat>()
  for owner, part in parts {
    invariant every portfolio: Portfolio {
      worth(divided, portfolio) * divisor.value() + entries_worth(_rest.entry_list(), portfolio)
        == worth(parts, portfolio)
    }

    add_part(edit divided, owner, divide_exactly(part, divisor))
  }

  divided
}

fn add_multiples(edit parts: Map<Owner, Nat>, added: Map<Owner, Nat>, multiple: Nat) {
  claim total(parts) == total(old parts) + total(added) * multiple.value()
  claim every owner: Owner {
    part_in(parts, owner) == part_in(old parts, owner) + part_in(added, owner) * multiple.value()
  }

  claim every portfolio: Portfolio {
    worth(parts, portfolio)
      == worth(old parts, portfolio) + worth(added, portfolio) * multiple.value()
  }

  for owner, part in added {
    invariant every other: Owner {
      part_in(parts, other) - part_in(old parts, other)
        == if _rest.has(other) { 0 } else { part_in(added, other) * multiple.value() }
    }

    invariant every portfolio: Portfolio {
      worth(parts, portfolio) + entries_worth(_rest.entry_list(), portfolio) * multiple.value()
        == worth(old parts, portfolio) + worth(added, portfolio) * multiple.value()
    }

    add_part(edit parts, owner, part.mul(multiple))
  }
}

// An owner who has nothing gets no entry.
fn add_part(edit parts: Map<Owner, Nat>, owner: Owner, amount: Nat) {
  claim total(parts) == total(old parts) + amount.value()
  claim part_in(parts, owner) == part_in(old parts, owner) + amount.value()
  claim every other: Owner {
    other == owner or part_in(parts, other) == part_in(old parts, other)
  }

  claim every portfolio: Portfolio {
    worth(parts, portfolio) == worth(old parts, portfolio) + amount.value() * portfolio.of(owner)
  }

  if amount.is_zero() { return }
  edit part = parts.get_or_insert(owner, Nat.zero())
  part = part.add(amount)
  proof one_part_changes_worth(old parts, parts, owner)
}
