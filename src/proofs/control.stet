part of control

// Whether the counts above the subject are those of the bloc's side, and every company that they
// win there is in the side or waiting to join it.
pub spec fn Bloc.is_counted(self, base: Bloc, joining: [Party], voting: Voting) -> Bool {
  @is_queued(base, joining)
    and every company in 0..voting.electorates.size { @is_counted_in(company, base, @side, voting) }
}

spec fn Bloc.is_counted_in(self, company: Size, base: Bloc, counted: Side, voting: Voting) -> Bool {
  electorate = voting.electorates.get(company) else return false
  if not voting.is_above_by_say(company) { return true }
  (@counts.get(company) else base.counts.get(company) else Count {}).is_of(counted, electorate)
    and if counted.has_majority(electorate) { @turns.has(company) or base.turns.has(company) }
}

// Nobody waits twice, or is counted twice.
spec fn Bloc.is_queued(self, base: Bloc, joining: [Party]) -> Bool {
  (every at, party in joining {
    not joining[..at].has(party) and not @side.members.has(party)
  })
    and every company: Size {
      (@turns.has(company) or base.turns.has(company))
        == (@side.members.has(:company(company)) or joining.has(:company(company)))
    }
}

// Whether those who wait are those who did, and companies in which the side has a majority.
spec fn has_winnings(joining: [Party], waiting: [Party], counted: Side, voting: Voting) -> Bool {
  (every party in waiting { joining.has(party) }) and every party in joining {
    waiting.has(party)
      or (party is :company(index)
        and index < voting.electorates.size
        and counted.has_majority(voting.electorates[index]))
  }
}

// Whether the side and those who wait have all of `start`, and nothing that it doesn't control.
spec fn is_growing(counted: Side, joining: [Party], start: Side, voting: Voting) -> Bool {
  all = counted.joined_by(joining)
  counted.has_undocumented == start.has_undocumented
    and counted.silences_subsidiaries == start.silences_subsidiaries
    and all.includes(start)
    and (every member in all.members { start.members.has(member) or member is :company(_) })
    and every other: Side {
      if other.includes(start) and other.is_complete(voting) { other.includes(all) }
    }
}

proof fn majorities_are_kept(counted: Side, voting: Voting) {
  claim every other: Side {
    every electorate in voting.electorates {
      if other.includes(counted) and counted.has_majority(electorate) {
        other.has_majority(electorate)
      }
    }
  } by {
    side.more_members_keep_majority(electorate, counted, other)
  }
}

proof fn keeps_growing(
  before: Side,
  waiting: [Party],
  member: Party,
  joining: [Party],
  start: Side,
  voting: Voting,
) {
  require is_growing(before, waiting + [member], start, voting)
  require has_winnings(joining, waiting, before.joined_by([member]), voting)
  claim is_growing(before.joined_by([member]), joining, start, voting)

  majorities_are_kept(before.joined_by([member]), voting)
}

proof fn has_grown(bloc: Bloc, base: Bloc, start: Side, voting: Voting) {
  require bloc.is_counted(base, [], voting), is_growing(bloc.side, [], start, voting)
  claim bloc.side.grows_above(start, voting)
}

proof fn others_are_unchanged(before: Side, member: Party, voting: Voting) {
  require not before.members.has(member)

  spec after = before.joined_by([member])
  claim every electorate in voting.electorates {
    if not electorate.holders.has(member) {
      after.count(electorate, :votes) == before.count(electorate, :votes)
        and after.count(electorate, :seats) == before.count(electorate, :seats)
        and after.uncast(electorate) == before.uncast(electorate)
    }
  } by {
    side.member_adds_holding(electorate, before, member, :votes)
    side.member_adds_holding(electorate, before, member, :seats)
    side.member_casts_votes(electorate, before, member)
  }
}

pub spec fn Bloc.is_empty(self) -> Bool { @turns.is_empty() and @counts.is_empty() }

proof fn empty_bloc_is_counted(bloc: Bloc, voting: Voting) {
  require bloc.is_empty(), bloc.side == alone([])
  claim bloc.is_of(alone([]), bloc, voting)

  prove every electorate in voting.electorates {
    bloc.side.count(electorate, :votes) == 0
      and bloc.side.count(electorate, :seats) == 0
      and bloc.side.uncast(electorate) == 0
  } by {
    side.nobody_counts_for_nothing(electorate, bloc.side)
  }
}

proof fn bloc_stands_alone(bloc: Bloc, base: Bloc, voting: Voting) {
  require base.is_empty(), bloc.is_counted(base, [], voting)
  claim bloc.is_counted(bloc, [], voting)
}

// Starting with the companies that undocumented votes win makes no difference to the end.
proof fn grows_from_unknown(end: Side, joined: [Party], directed: Set<Size>, voting: Voting) {
  spec undocumented = Side { members: [], has_undocumented: true, silences_subsidiaries: true }

  require end.grows_above(undocumented.joined_by(joined), voting)
  require every company in 0..voting.electorates.size {
    if directed.has(company) { joined.has(:company(company)) }
  }

  require every party in joined {
    party is :company(index)
      and index < voting.electorates.size
      and (directed.has(index) or undocumented.has_majority(voting.electorates[index]))
  }

  claim end.grows_above(unknown(directed, voting), voting)

  spec start = unknown(directed, voting)
  side.unknown_members(directed, voting)
  majorities_are_kept(undocumented, voting)
  prove end.includes(undocumented.joined_by(joined)) and end.is_complete_above(voting)
  prove every party in start.members { joined.has(party) } by {
    if party is :company(index) {
      prove 0 <= index < voting.electorates.size and directed.has(index)
      prove joined.has(:company(index))
    }
  }

  prove end.includes(start)
  prove every other: Side {
    if other.includes(start) and other.is_complete(voting) { other.includes(end) }
  } by {
    prove other.includes(undocumented)
    prove every party in joined { other.members.has(party) }
    prove other.includes(undocumented.joined_by(joined))
  }
}

// Whether the holder is a person, or a company that has been reached or is waiting to be.
spec fn is_met(holder: Party, is_reached: [Bool], unvisited: [Size]) -> Bool {
  if holder is :company(index) { is_reached.get(index) == true or unvisited.has(index) }
}
