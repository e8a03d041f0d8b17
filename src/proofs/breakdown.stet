part of breakdown

spec fn others_among(entries: [MapEntry<Owner, Fraction>], units: Int) -> Int {
  entries.sum(entry => if entry.key is :person(_) { 0 } else { entry.value.of(units) })
}

proof fn people_and_others_add_up(found: Breakdown) {
  claim found.people_part() + others_among(found.shares.entry_list(), found.whole())
    == found.whole()
}

proof fn units_get_finer(shares: Map<Owner, Fraction>, units: Int, factor: Int) {
  require all_fit(shares, units)
  claim all_fit(shares, units * factor)
  claim total(shares, units * factor) == factor * total(shares, units)
  claim every portfolio: Portfolio {
    worth(shares, units * factor, portfolio) == factor * worth(shares, units, portfolio)
  } by {
    sum_scaled(
      shares.entry_list(),
      factor,
      entry => entry.value.of(units) * portfolio.of(entry.key),
      entry => entry.value.of(units * factor) * portfolio.of(entry.key),
    )
  }

  prove every entry in shares.entry_list() {
    entry.value.fits(units * factor)
      and entry.value.of(units * factor) == factor * entry.value.of(units)
  }

  sum_scaled(
    shares.entry_list(),
    factor,
    entry => entry.value.of(units),
    entry => entry.value.of(units * factor),
  )
}

// A share that has gained `part / whole` of what's held comes out whole in `units * whole`.
proof fn product_is_added(
  had: Fraction,
  sum: Fraction,
  held: Fraction,
  part: Int,
  whole: Int,
  units: Int,
) {
  spec (top, bottom) = (held.top() * part, held.bottom() * whole)
  spec finer = units * whole

  require whole > 0, held.fits(units), had.top() == 0 or had.fits(finer)
  require sum.equals(had.top() * bottom + top * had.bottom(), had.bottom() * bottom)

  claim sum.fits(finer) and sum.of(finer) == had.of(finer) + part * held.of(units)
  claim if had.top() == 0 { had.of(finer) == 0 }

  spec count = had.of(finer) + part * held.of(units)
  had.part_is(finer, 0)
  held.part_is(units, held.of(units))
  sum.equals_same(had.top() * bottom + top * had.bottom(), had.bottom() * bottom, count, finer)
}

proof fn one_share_changes(
  before: Map<Owner, Fraction>,
  after: Map<Owner, Fraction>,
  owner: Owner,
  units: Int,
  gain: Int,
) {
  require after.has(owner), all_fit(before, units), after[owner].fits(units)
  require after.entry_list() == map_with_entry(before.entry_list(), owner, after[owner])
  require after[owner].of(units)
    == gain + if before.get(owner) is some(had) { had.of(units) } else { 0 }

  claim all_fit(after, units) and total(after, units) == total(before, units) + gain
  claim every portfolio: Portfolio {
    worth(after, units, portfolio) == worth(before, units, portfolio) + gain * portfolio.of(owner)
  }
}

spec fn still_to_give(to_give: [MapEntry<Owner, Nat>], multiple: Int) -> Int {
  opaque
  to_give.sum(entry => entry.value.value()) * multiple
}

// What the shares will be worth once each of these owners has been given a multiple of their part.
spec fn worth_with(
  shares: Map<Owner, Fraction>,
  units: Int,
  to_give: [MapEntry<Owner, Nat>],
  multiple: Int,
  portfolio: Portfolio,
) -> Int {
  opaque
  worth(shares, units, portfolio) + split.entries_worth(to_give, portfolio) * multiple
}

proof fn one_is_given(
  before: Map<Owner, Fraction>,
  after: Map<Owner, Fraction>,
  units: Int,
  to_give: [MapEntry<Owner, Nat>],
  multiple: Int,
) {
  require to_give.size > 0
  require every portfolio: Portfolio {
    worth(after, units, portfolio)
      == worth(before, units, portfolio)
        + to_give[0].value.value() * multiple * portfolio.of(to_give[0].key)
  }

  claim still_to_give(to_give, multiple)
    == to_give[0].value.value() * multiple + still_to_give(to_give[1..], multiple)
  claim every portfolio: Portfolio {
    worth_with(after, units, to_give[1..], multiple, portfolio)
      == worth_with(before, units, to_give, multiple, portfolio)
  }
}
