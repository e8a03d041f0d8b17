part of electorate

// Whether they have most of the seats, or twice their votes are more than all that are cast.
spec fn Power.outweighs_the_rest(self, uncast: Fraction) -> Bool {
  2 * @seats.top() > @seats.bottom()
    or 2 * @votes.top() * uncast.bottom() > @votes.bottom() * (uncast.bottom() - uncast.top())
}

proof fn twice_outweighs(total: Fraction, twice: Fraction, votes: Fraction, uncast: Fraction) {
  require twice.is_sum_of(votes, votes), total.is_sum_of(twice, uncast)

  spec units = votes.bottom() * uncast.bottom()
  spec count = 2 * votes.top() * uncast.bottom() + uncast.top() * votes.bottom()
  claim (total.top() > total.bottom()) == (count > units)

  spec once = votes.top() * uncast.bottom()
  fraction.parts_add(twice, votes, votes, units, once, once)
  fraction.parts_add(total, twice, uncast, units, 2 * once, uncast.top() * votes.bottom())
  fraction.positive_together(total.top() - total.bottom(), units, count - units, total.bottom())
}

proof fn majority_is_counted(
  power: Power,
  uncast: Fraction,
  counted: Side,
  electorate: Electorate,
) {
  require counted.has(power, electorate)
  require uncast.equals(counted.uncast(electorate), side.units_of(electorate))
  claim counted.has_majority(electorate) == power.outweighs_the_rest(uncast)

  spec units = side.units_of(electorate)
  spec lead = 2 * counted.count(electorate, :votes) + counted.uncast(electorate) - units
  spec bottoms = power.votes.bottom() * uncast.bottom()
  spec margin = 2 * power.votes.top() * uncast.bottom()
    - power.votes.bottom() * (uncast.bottom() - uncast.top())
  fraction.positive_together(lead, bottoms, margin, units)
}

proof fn uncast_is_counted(
  had: Fraction,
  left: Fraction,
  before: Side,
  member: Party,
  electorate: Electorate,
) {
  spec units = side.units_of(electorate)

  require electorate.holders.has(member), not before.members.has(member)
  require had.equals(before.uncast(electorate), units)
  require if had.top() > 0 and electorate.subsidiaries.has(member) {
    had.is_sum_of(left, electorate.holders[member].votes)
  } else {
    left == had
  }

  claim left.equals(before.joined_by([member]).uncast(electorate), units)

  spec votes = electorate.holders[member].votes
  side.holding_fits(electorate, member, :votes)
  side.member_adds_holding(electorate, before, member, :votes)
  side.member_casts_votes(electorate, before, member)
  if had.top() > 0 and electorate.subsidiaries.has(member) {
    fraction.parts_add(
      had,
      left,
      votes,
      units,
      before.uncast(electorate) - votes.of(units),
      votes.of(units),
    )
  }
}

proof fn holding_is_added(
  had: Power,
  power: Power,
  before: Side,
  member: Party,
  electorate: Electorate,
) {
  require electorate.holders.has(member),
    not before.members.has(member),
    before.has(had, electorate)
  require power.votes.is_sum_of(had.votes, electorate.holders[member].votes)
  require power.seats.is_sum_of(had.seats, electorate.holders[member].seats)
  claim before.joined_by([member]).has(power, electorate)

  spec held = electorate.holders[member]
  spec units = side.units_of(electorate)
  side.holding_fits(electorate, member, :votes)
  side.holding_fits(electorate, member, :seats)
  side.member_adds_holding(electorate, before, member, :votes)
  side.member_adds_holding(electorate, before, member, :seats)
  fraction.parts_add(
    power.votes,
    had.votes,
    held.votes,
    units,
    before.count(electorate, :votes),
    held.votes.of(units),
  )
  fraction.parts_add(
    power.seats,
    had.seats,
    held.seats,
    units,
    before.count(electorate, :seats),
    held.seats.of(units),
  )
}

proof fn subsidiary_is_added(electorate: Electorate, holder: Party, total: Fraction) {
  spec had = electorate.votes_of_subsidiaries
  spec units = side.units_of(electorate)

  require electorate.holders.has(holder), not electorate.subsidiaries.has(holder)
  require total.is_sum_of(had, electorate.holders[holder].votes)

  spec after = alone([]).joined_by(electorate.subsidiaries.keys() + [holder])
  claim total.equals(after.count(electorate, :votes), units)

  spec before = alone([]).joined_by(electorate.subsidiaries.keys())
  spec votes = electorate.holders[holder].votes
  side.holding_fits(electorate, holder, :votes)
  side.member_adds_holding(electorate, before, holder, :votes)
  fraction.parts_add(total, had, votes, units, before.count(electorate, :votes), votes.of(units))
}
