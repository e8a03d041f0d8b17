part of side

proof fn bottoms_fit(holders: [MapEntry<Party, Power>], at: Int, say: Say, factor: Int) {
  require 0 <= at < holders.size
  claim amount_of(holders[at].value, say).fits(bottoms(holders) * factor)

  spec last = holders[holders.size - 1].value
  spec others = holders[..holders.size - 1]
  if at < others.size {
    bottoms_fit(others, at, say, last.votes.bottom() * last.seats.bottom() * factor)
  } else {
    spec rest = bottoms(others) * factor
      * (if say == :votes { last.seats.bottom() } else { last.votes.bottom() })
    amount_of(last, say).part_is(bottoms(holders) * factor, amount_of(last, say).top() * rest)
  }
}

// Every holding comes out whole in the electorate's units.
pub proof fn holding_fits(electorate: Electorate, holder: Party, say: Say) {
  require electorate.holders.has(holder)

  spec amount = amount_of(electorate.holders[holder], say)
  claim amount.equals(amount.of(units_of(electorate)), units_of(electorate))

  spec entries = electorate.holders.entry_list()
  bottoms_fit(entries, map_index(entries, holder), say, electorate.undocumented_votes.bottom())
}

pub proof fn nobody_counts_for_nothing(electorate: Electorate, side: Side) {
  require side.members.is_empty()
  claim side.count(electorate, :seats) == 0
  claim if side.has_undocumented {
    electorate.undocumented_votes.equals(side.count(electorate, :votes), units_of(electorate))
  } else {
    side.count(electorate, :votes) == 0
  }

  spec entries = electorate.holders.entry_list()
  spec undocumented = electorate.undocumented_votes
  sum_bounds(entries, entry => side.part(entry, :votes, units_of(electorate)), 0, 0)
  sum_bounds(entries, entry => side.part(entry, :seats, units_of(electorate)), 0, 0)
  undocumented.part_is(units_of(electorate), undocumented.top() * bottoms(entries))
}

pub proof fn member_adds_holding(electorate: Electorate, side: Side, member: Party, say: Say) {
  require not side.members.has(member)

  spec added = if electorate.holders.get(member) is some(power) {
    amount_of(power, say).of(units_of(electorate))
  } else {
    0
  }

  claim side.joined_by([member]).count(electorate, say) == side.count(electorate, say) + added

  spec entries = electorate.holders.entry_list()
  spec units = units_of(electorate)
  spec larger = side.joined_by([member])
  if electorate.holders.has(member) {
    sum_differs_at(
      entries,
      map_index(entries, member),
      entry => larger.part(entry, say, units),
      entry => side.part(entry, say, units),
    )
  } else {
    sum_same(
      entries,
      entry => larger.part(entry, say, units),
      entry => side.part(entry, say, units),
    )
  }
}

pub proof fn more_members_count_for_more(
  electorate: Electorate,
  side: Side,
  larger: Side,
  say: Say,
) {
  require larger.includes(side)
  claim side.count(electorate, say) <= larger.count(electorate, say)

  spec units = units_of(electorate)
  sum_le(
    electorate.holders.entry_list(),
    entry => side.part(entry, say, units),
    entry => larger.part(entry, say, units),
  )
}

pub proof fn more_members_keep_majority(electorate: Electorate, side: Side, larger: Side) {
  require larger.includes(side)
  claim if side.has_majority(electorate) { larger.has_majority(electorate) }

  spec subsidiaries = electorate.subsidiaries.keys()
  more_members_count_for_more(electorate, larger, larger.joined_by(subsidiaries), :votes)
  more_members_count_for_more(
    electorate,
    side.joined_by(subsidiaries),
    larger.joined_by(subsidiaries),
    :votes,
  )
}

// A subsidiary's votes are cast once it joins.
pub proof fn member_casts_votes(electorate: Electorate, side: Side, member: Party) {
  require not side.members.has(member)

  spec after = side.joined_by([member])
  spec was_silent = side.silences_subsidiaries and electorate.subsidiaries.has(member)
  spec added = after.count(electorate, :votes) - side.count(electorate, :votes)
  claim after.uncast(electorate) == side.uncast(electorate) - if was_silent { added } else { 0 }
  claim after.uncast(electorate) >= 0 and added >= 0
  claim side.silences_subsidiaries or side.uncast(electorate) == 0

  spec subsidiaries = electorate.subsidiaries.keys()
  spec all = side.joined_by(subsidiaries)
  spec same = if electorate.subsidiaries.has(member) { all } else { all.joined_by([member]) }
  more_members_count_for_more(electorate, side, after, :votes)
  more_members_count_for_more(electorate, after, after.joined_by(subsidiaries), :votes)
  more_members_count_for_more(electorate, same, after.joined_by(subsidiaries), :votes)
  more_members_count_for_more(electorate, after.joined_by(subsidiaries), same, :votes)
  if not electorate.subsidiaries.has(member) {
    member_adds_holding(electorate, side, member, :votes)
    member_adds_holding(electorate, all, member, :votes)
  }
}

// With no members, all of the subsidiaries' votes are uncast, or else none are.
pub proof fn nobody_casts_nothing(electorate: Electorate, side: Side) {
  require side.members.is_empty()

  spec subsidiaries = alone([]).joined_by(electorate.subsidiaries.keys())
  claim side.uncast(electorate)
    == if side.silences_subsidiaries { subsidiaries.count(electorate, :votes) } else { 0 }

  spec entries = electorate.holders.entry_list()
  spec units = units_of(electorate)
  sum_bounds(entries, entry => side.part(entry, :votes, units), 0, 0)
  sum_same(
    entries,
    entry => side.joined_by(electorate.subsidiaries.keys()).part(entry, :votes, units),
    entry => subsidiaries.part(entry, :votes, units),
  )
}

pub proof fn unknown_members(directed: Set<Size>, voting: Voting) {
  spec side = unknown(directed, voting)
  claim side.has_undocumented and side.silences_subsidiaries
  claim every party in side.members {
    party is :company(index) and index < voting.electorates.size and directed.has(index)
  }

  claim every party: Party {
    side.members.has(party)
      == (party is :company(index) and index < voting.electorates.size and directed.has(index))
  }
}

// Growing in two steps comes to the same as growing in one.
pub proof fn grows_again(start: Side, middle: Side, joining: [Party], end: Side, voting: Voting) {
  require middle.grows_above(start, voting), end.grows_above(middle.joined_by(joining), voting)
  claim end.grows_above(start.joined_by(joining), voting)
}

// The side with every company that has no say in the subject.
spec fn Side.with_the_rest(self, voting: Voting) -> Side {
  @joined_by(not_above(voting, voting.electorates.size))
}

// Those among the first `count` companies.
spec fn not_above(voting: Voting, count: Size) -> [Party] {
  claim every party: Party {
    result.has(party)
      == (party is :company(index) and index < count and not voting.is_above_by_say(index))
  }

  if count == 0 { return [] }
  earlier = not_above(voting, count - 1)
  if voting.is_above_by_say(count - 1) { earlier } else { earlier + [Party.company(count - 1)] }
}

proof fn same_holders_count_the_same(electorate: Electorate, first: Side, second: Side, say: Say) {
  require first.has_undocumented == second.has_undocumented
  require every holder, _ in electorate.holders {
    first.members.has(holder) == second.members.has(holder)
  }

  claim first.count(electorate, say) == second.count(electorate, say)

  spec units = units_of(electorate)
  sum_same(
    electorate.holders.entry_list(),
    entry => first.part(entry, say, units),
    entry => second.part(entry, say, units),
  )
}

// Those companies hold nothing in the ones that do have a say.
proof fn the_rest_adds_nothing(side: Side, voting: Voting, company: Int) {
  require voting.is_above_by_say(company)

  spec electorate = voting.electorates[company]
  spec all = side.with_the_rest(voting)
  claim all.count(electorate, :votes) == side.count(electorate, :votes)
  claim all.count(electorate, :seats) == side.count(electorate, :seats)
  claim all.uncast(electorate) == side.uncast(electorate)

  spec subsidiaries = electorate.subsidiaries.keys()
  same_holders_count_the_same(electorate, all, side, :votes)
  same_holders_count_the_same(electorate, all, side, :seats)
  same_holders_count_the_same(
    electorate,
    all.joined_by(subsidiaries),
    side.joined_by(subsidiaries),
    :votes,
  )
}

proof fn the_rest_completes(side: Side, voting: Voting) {
  require side.is_complete_above(voting)

  spec all = side.with_the_rest(voting)
  claim all.includes(side) and all.is_complete(voting)

  prove every company, electorate in voting.electorates {
    if all.has_majority(electorate) { all.members.has(:company(company)) }
  } by {
    if voting.is_above_by_say(company) { the_rest_adds_nothing(side, voting, company) }
  }
}

// What an `is_command` says of any side that grows from the people.
pub proof fn command_is_known(
  stake: Stake,
  say: Say,
  people: [Size],
  company: Size,
  voting: Voting,
  with_them: Side,
) {
  require with_them.grows_from(alone(people), voting)
  claim every circles: Set<Size> {
    if is_command(stake, say, people, circles, company, voting) {
      company < voting.electorates.size
        and stake.traced.equals(
          with_them.count(voting.electorates[company], say),
          units_of(voting.electorates[company]),
        )
    }
  }

  if not voting.is_above_by_say(company) { return }
  spec electorate = voting.electorates[company]
  prove every known: Side {
    if known.grows_above(alone(people), voting) {
      known.count(electorate, say) == with_them.count(electorate, say)
    }
  } by {
    the_rest_completes(known, voting)
    the_rest_adds_nothing(known, voting, company)
    more_members_count_for_more(electorate, known, with_them, say)
    more_members_count_for_more(electorate, with_them, known.with_the_rest(voting), say)
  }
}

// A side that silences the subsidiaries does at least as well as it would under any suspension.
proof fn silence_is_best(electorate: Electorate, side: Side, silent: Side, most: Side) {
  require most.includes(side), most.silences_subsidiaries, not silent.has_undocumented
  require every holder in silent.members { electorate.subsidiaries.has(holder) }

  spec tally = side.tally(silent, electorate, :votes)
  claim tally.count <= most.count(electorate, :votes)
  claim tally.out_of - tally.count
    >= most.out_of(electorate, :votes) - most.count(electorate, :votes)

  spec joined = side.joined_by(silent.members)
  more_members_count_for_more(
    electorate,
    joined,
    most.joined_by(electorate.subsidiaries.keys()),
    :votes,
  )
  joining_adds_no_more(electorate, side, silent, :votes)
}

proof fn joining_adds_no_more(electorate: Electorate, side: Side, other: Side, say: Say) {
  require not other.has_undocumented

  spec joined = side.joined_by(other.members)
  claim joined.count(electorate, say) <= side.count(electorate, say) + other.count(electorate, say)

  spec units = units_of(electorate)
  sum_within_two(
    electorate.holders.entry_list(),
    entry => joined.part(entry, say, units),
    entry => side.part(entry, say, units),
    entry => other.part(entry, say, units),
  )
}

proof fn sum_within_two<T: Exact>(items: [T], f: fn(T) -> Int, g: fn(T) -> Int, h: fn(T) -> Int) {
  require every item in items { f(item) <= g(item) + h(item) }
  claim items.sum(f) <= items.sum(g) + items.sum(h)

  if items.size > 0 { sum_within_two(items[..items.size - 1], f, g, h) }
}

proof fn is_complete_under_any(most: Side, suspension: Suspension, voting: Voting) {
  require most.silences_subsidiaries,
    most.is_complete(voting),
    suspension.is_of_subsidiaries(voting)
  claim most.is_complete_under(suspension, voting)

  prove every company, electorate in voting.electorates {
    votes = most.tally(suspension.in_company(company), electorate, :votes)
    if 2 * votes.count > votes.out_of { most.has_majority(electorate) }
  } by {
    silence_is_best(electorate, most, suspension.in_company(company), most)
  }
}

// No more votes for, and no fewer against, is no larger a part.
proof fn part_is_no_larger(top: Int, bottom: Int, most: Int, whole: Int) {
  require top <= most, 0 <= most <= whole, bottom - top >= whole - most
  claim top * whole <= most * bottom
}

pub spec fn is_covered(tally: Tally, stake: Stake) -> Bool {
  if tally.out_of > 0 { stake.covers(tally.count, tally.out_of) }
}

proof fn ceiling_covers(
  stake: Stake,
  ceiling: Fraction,
  say: Say,
  electorate: Electorate,
  side: Side,
  silent: Side,
  most: Side,
) {
  require most.includes(side), most.silences_subsidiaries, not silent.has_undocumented
  require every holder in silent.members { electorate.subsidiaries.has(holder) }
  require ceiling.is_sum_of(stake.untraced, stake.traced), most.has_part(ceiling, electorate, say)

  spec tally = side.tally(silent, electorate, say)
  claim is_covered(tally, stake)

  spec (top, bottom) = (tally.count, tally.out_of)
  spec (count, whole) = (most.count(electorate, say), most.out_of(electorate, say))
  if say == :votes {
    silence_is_best(electorate, side, silent, most)
    part_is_no_larger(top, bottom, count, whole)
  } else {
    more_members_count_for_more(electorate, side, most, say)
  }

  if bottom > 0 { stake.covers_less(ceiling, count, whole, top, bottom) }
}

// The same, if they had every undocumented vote, under any suspension of subsidiaries' votes.
pub proof fn command_is_bounded(
  stake: Stake,
  say: Say,
  people: [Size],
  company: Size,
  voting: Voting,
  suspension: Suspension,
  with_them: Side,
) {
  spec start = Side { ..alone(people), has_undocumented: true }
  spec silent = suspension.in_company(company)

  require suspension.is_of_subsidiaries(voting), with_them.grows_under(suspension, start, voting)

  claim every circles: Set<Size> {
    if is_command(stake, say, people, circles, company, voting) {
      company < voting.electorates.size
        and is_covered(with_them.tally(silent, voting.electorates[company], say), stake)
    }
  }

  if not voting.is_above_by_say(company) { return }
  spec electorate = voting.electorates[company]
  prove every circles: Set<Size>, most: Side, ceiling: Fraction {
    if most.grows_above(unknown(circles, voting).joined_by(alone(people).members), voting)
        and ceiling.is_sum_of(stake.untraced, stake.traced)
        and most.has_part(ceiling, electorate, say) {
      is_covered(with_them.tally(silent, electorate, say), stake)
    }
  } by {
    spec all = most.with_the_rest(voting)
    the_rest_completes(most, voting)
    prove all.includes(start) and all.silences_subsidiaries
    the_rest_adds_nothing(most, voting, company)
    is_complete_under_any(all, suspension, voting)
    ceiling_covers(stake, ceiling, say, electorate, with_them, silent, all)
  }
}
