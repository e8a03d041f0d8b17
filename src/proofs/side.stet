part of side

proof fn bottoms_fit(holders: [MapEntry<Party, Power>], at: Int, say: Say, factor: Int) {
  require 0 <= at < holders.size
  claim amount_of(holders[at].value, say).fits(bottoms(holders) * factor)

  spec last = holders[holders.size - 1].value
  spec others = holders[..holders.size - 1]
  if at < others.size {
    bottoms_fit(others, at, say, last.votes.bottom() * last.seats.bottom() * factor)
  } else {
    spec rest = bottoms(others) * factor
      * (if say == :votes { last.seats.bottom() } else { last.votes.bottom() })
    amount_of(last, say).part_is(bottoms(holders) * factor, amount_of(last, say).top() * rest)
  }
}

// Every holding comes out whole in the electorate's units.
pub proof fn holding_fits(electorate: Electorate, holder: Party, say: Say) {
  require electorate.holders.has(holder)

  spec amount = amount_of(electorate.holders[holder], say)
  claim amount.equals(amount.of(units_of(electorate)), units_of(electorate))

  spec entries = electorate.holders.entry_list()
  bottoms_fit(entries, map_index(entries, holder), say, electorate.undocumented_votes.bottom())
}

pub proof fn nobody_counts_for_nothing(electorate: Electorate, side: Side) {
  require side.members.is_empty()
  claim side.count(electorate, :seats) == 0
  claim if side.has_undocumented {
    electorate.undocumented_votes.equals(side.count(electorate, :votes), units_of(electorate))
  } else {
    side.count(electorate, :votes) == 0
  }

  spec entries = electorate.holders.entry_list()
  spec undocumented = electorate.undocumented_votes
  sum_bounds(entries, entry => side.part(entry, :votes, units_of(electorate)), 0, 0)
  sum_bounds(entries, entry => side.part(entry, :seats, units_of(electorate)), 0, 0)
  undocumented.part_is(units_of(electorate), undocumented.top() * bottoms(entries))
}

pub proof fn member_adds_holding(electorate: Electorate, side: Side, member: Party, say: Say) {
  require not side.members.has(member)

  spec added = if electorate.holders.get(member) is some(power) {
    amount_of(power, say).of(units_of(electorate))
  } else {
    0
  }

  claim side.joined_by([member]).count(electorate, say) == side.count(electorate, say) + added

  spec entries = electorate.holders.entry_list()
  spec units = units_of(electorate)
  spec larger = side.joined_by([member])
  if electorate.holders.has(member) {
    sum_differs_at(
      entries,
      map_index(entries, member),
      entry => larger.part(entry, say, units),
      entry => side.part(entry, say, units),
    )
  } else {
    sum_same(
      entries,
      entry => larger.part(entry, say, units),
      entry => side.part(entry, say, units),
    )
  }
}

pub proof fn more_members_count_for_more(
  electorate: Electorate,
  side: Side,
  larger: Side,
  say: Say,
) {
  require larger.includes(side)
  claim side.count(electorate, say) <= larger.count(electorate, say)

  spec units = units_of(electorate)
  sum_le(
    electorate.holders.entry_list(),
    entry => side.part(entry, say, units),
    entry => larger.part(entry, say, units),
  )
}

pub proof fn unknown_members(directed: Set<Size>, voting: Voting) {
  spec side = unknown(directed, voting)
  claim side.has_undocumented
  claim every party in side.members {
    party is :company(index) and index < voting.electorates.size and directed.has(index)
  }

  claim every party: Party {
    side.members.has(party)
      == (party is :company(index) and index < voting.electorates.size and directed.has(index))
  }
}

// Growing in two steps comes to the same as growing in one.
pub proof fn grows_again(start: Side, middle: Side, joining: [Party], end: Side, voting: Voting) {
  require middle.grows_from(start, voting), end.grows_from(middle.joined_by(joining), voting)
  claim end.grows_from(start.joined_by(joining), voting)
}

// What an `is_command` says of any side that grows from the person.
pub proof fn command_is_known(
  stake: Stake,
  say: Say,
  person: Size?,
  company: Size,
  voting: Voting,
  with_them: Side,
) {
  require with_them.grows_from(alone(person), voting)
  claim every circles: Set<Size> {
    if is_command(stake, say, person, circles, company, voting) {
      company < voting.electorates.size
        and stake.traced.equals(
          with_them.count(voting.electorates[company], say),
          units_of(voting.electorates[company]),
        )
    }
  }

  electorate = voting.electorates.get(company) else return
  prove every known: Side {
    if known.grows_from(alone(person), voting) {
      known.count(electorate, say) == with_them.count(electorate, say)
    }
  } by {
    more_members_count_for_more(electorate, known, with_them, say)
  }
}

// The same, if they had every undocumented vote.
pub proof fn command_is_bounded(
  stake: Stake,
  say: Say,
  person: Size?,
  company: Size,
  voting: Voting,
  with_them: Side,
) {
  spec start = Side { ..alone(person), has_undocumented: true }

  require with_them.grows_from(start, voting)

  claim every circles: Set<Size> {
    if is_command(stake, say, person, circles, company, voting) {
      company < voting.electorates.size
        and stake.allows(
          with_them.count(voting.electorates[company], say),
          units_of(voting.electorates[company]),
        )
    }
  }

  electorate = voting.electorates.get(company) else return
  spec units = units_of(electorate)
  spec count = with_them.count(electorate, say)
  prove every circles: Set<Size>, known: Side, most: Side {
    if known.grows_from(alone(person), voting)
        and most.grows_from(unknown(circles, voting).joined_by(alone(person).members), voting)
        and stake.traced.equals(known.count(electorate, say), units)
        and stake.untraced.equals(
          most.count(electorate, say) - known.count(electorate, say),
          units,
        ) {
      stake.allows(count, units)
    }
  } by {
    more_members_count_for_more(electorate, known, with_them, say)
    more_members_count_for_more(electorate, with_them, most, say)
    spec least = known.count(electorate, say)
    stake.allows_between(least, most.count(electorate, say) - least, units, count, units)
  }
}
