part of structure

proof fn total_scales(holders: Map<Party, Rights>, right: Right, units: Int, factor: Int) {
  require all_fit(holders, right, units)
  claim all_fit(holders, right, units * factor)
  claim total_held(holders, right, units * factor) == factor * total_held(holders, right, units)

  prove every entry in holders.entry_list() {
    entry.value.of(right).fits(units * factor)
      and entry.value.of(right).of(units * factor) == factor * entry.value.of(right).of(units)
  }

  sum_scaled(
    holders.entry_list(),
    factor,
    entry => entry.value.of(right).of(units),
    entry => entry.value.of(right).of(units * factor),
  )
}

proof fn holding_keeps_whole(
  before: Company,
  holders: Map<Party, Rights>,
  rest: Rights,
  holder: Party,
  rights: Rights,
  right: Right,
) {
  require has_gained(before.holders, holders, holder, rights)
  require before.undocumented.of(right).is_sum_of(rest.of(right), rights.of(right))
  claim makes_whole(holders, rest, right)

  prove every units: Whole {
    if all_fit(holders, right, units.value) {
      rest.of(right).equals(units.value - total_held(holders, right, units.value), units.value)
    }
  } by {
    // The new holding needn't come out whole in these units, so the sums are made in finer ones.
    spec added = rights.of(right)
    spec finer = Whole { value: units.value * added.bottom() }
    spec gain = added.top() * units.value
    total_scales(holders, right, units.value, added.bottom())
    gain_adds_to_total(before.holders, holders, holder, rights, right, finer.value, gain)
    spec left = finer.value - total_held(holders, right, finer.value)
    fraction.parts_add(
      before.undocumented.of(right),
      rest.of(right),
      added,
      finer.value,
      left,
      gain,
    )
    rest.of(right).factor_cancels(
      units.value - total_held(holders, right, units.value),
      units.value,
      added.bottom(),
    )
  }
}

proof fn gain_adds_to_total(
  before: Map<Party, Rights>,
  after: Map<Party, Rights>,
  holder: Party,
  rights: Rights,
  right: Right,
  units: Int,
  gain: Int,
) {
  require has_gained(before, after, holder, rights), all_fit(after, right, units)
  require rights.of(right).equals(gain, units)
  claim all_fit(before, right, units)
  claim total_held(after, right, units) == total_held(before, right, units) + gain

  spec total = after[holder].of(right)
  total.part_is(units, total.of(units))
  if before.get(holder) is some(had) {
    fraction.parts_add(total, had.of(right), rights.of(right), units, total.of(units) - gain, gain)
    had.of(right).part_is(units, total.of(units) - gain)
  } else {
    total.part_is(units, gain)
  }

  map_sum_with(before.entry_list(), holder, after[holder], entry => entry.value.of(right).of(units))
}
