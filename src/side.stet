// What it means to control a company. This is only for claims, and says nothing of how control is
// worked out.
part proofs/side

import ./control { Voting }
import ./electorate { Electorate, Power }
import ./fraction { Fraction }
import ./structure { Company, Party, Rights }
import ./threshold { Stake }

// Holders who act as one.
pub spec data Side {
  members: List<Party>,
  // Whether every company's undocumented votes are theirs too.
  has_undocumented: Bool,
  // Whether a subsidiary that isn't one of them casts no votes in its parent.
  silences_subsidiaries: Bool = false,
}

pub spec fn Side.includes(self, other: Side) -> Bool {
  (@has_undocumented or not other.has_undocumented)
    and (@silences_subsidiaries or not other.silences_subsidiaries)
    and every member in other.members { @members.has(member) }
}

pub spec fn Side.joined_by(self, joining: [Party]) -> Side {
  Side { ..self, members: @members + joining }
}

// These people by themselves: one person, or a group's members. Someone who hasn't been entered
// holds nothing, and so is an empty list.
pub spec fn alone(people: [Size]) -> Side {
  Side { members: people.map(person => Party.person(person)), has_undocumented: false }
}

// Every undocumented vote and these companies, with no subsidiary voting against them.
pub spec fn unknown(directed: Set<Size>, voting: Voting) -> Side {
  opaque
  companies = directed.keys().filter(company => company < voting.electorates.size)
  Side {
    members: companies.map(company => Party.company(company)),
    has_undocumented: true,
    silences_subsidiaries: true,
  }
}

pub type Say = votes | seats

pub spec fn amount_of(power: Power, say: Say) -> Fraction {
  match say {
    :votes => power.votes
    :seats => power.seats
  }
}

// A common denominator of all of a company's votes and seats.
pub spec fn units_of(electorate: Electorate) -> Int {
  opaque

  claim result > 0

  electorate.undocumented_votes.bottom() * bottoms(electorate.holders.entry_list())
}

spec fn bottoms(holders: [MapEntry<Party, Power>]) -> Int {
  claim result > 0

  last = holders.last() else return 1
  bottoms(holders[..holders.size - 1]) * (last.value.votes.bottom() * last.value.seats.bottom())
}

// How many of those units the side has between them.
pub spec fn Side.count(self, electorate: Electorate, say: Say) -> Int {
  opaque
  units = units_of(electorate)
  held = electorate.holders.entry_list().sum(entry => @part(entry, say, units))
  if @has_undocumented and say == :votes {
    held + electorate.undocumented_votes.of(units)
  } else {
    held
  }
}

spec fn Side.part(self, holder: MapEntry<Party, Power>, say: Say, units: Int) -> Int {
  if @members.has(holder.key) { amount_of(holder.value, say).of(units) } else { 0 }
}

// How many of the votes aren't cast, which is what they'd gain if the subsidiaries joined them.
pub spec fn Side.uncast(self, electorate: Electorate) -> Int {
  opaque
  if not @silences_subsidiaries { return 0 }
  @joined_by(electorate.subsidiaries.keys()).count(electorate, :votes) - @count(electorate, :votes)
}

// What their count is out of.
pub spec fn Side.out_of(self, electorate: Electorate, say: Say) -> Int {
  if say == :votes { units_of(electorate) - @uncast(electorate) } else { units_of(electorate) }
}

pub spec fn Side.has(self, power: Power, electorate: Electorate) -> Bool {
  power.votes.equals(@count(electorate, :votes), units_of(electorate))
    and power.seats.equals(@count(electorate, :seats), units_of(electorate))
}

pub spec fn Side.has_majority(self, electorate: Electorate) -> Bool {
  2 * @count(electorate, :votes) > units_of(electorate) - @uncast(electorate)
    or 2 * @count(electorate, :seats) > units_of(electorate)
}

// Whether every company in which they have a majority is one of them.
pub spec fn Side.is_complete(self, voting: Voting) -> Bool {
  every company, electorate in voting.electorates {
    if @has_majority(electorate) { @members.has(:company(company)) }
  }
}

// Whether this is `start` with all that it controls. It has no company that a complete side could
// do without, so none is here on the strength of its own votes or its subsidiaries'.
pub spec fn Side.grows_from(self, start: Side, voting: Voting) -> Bool {
  opaque
  @includes(start) and @is_complete(voting) and every other: Side {
    if other.includes(start) and other.is_complete(voting) { other.includes(self) }
  }
}

// Whether every company among the holders has its flag set.
pub spec fn are_marked(holders: Map<Party, Power>, flags: [Bool]) -> Bool {
  every holder, _ in holders {
    if holder is :company(index) { flags.get(index) == true }
  }
}

// Like `is_complete` and `grows_from`, but they may lack companies that aren't above the subject.
pub spec fn Side.is_complete_above(self, voting: Voting) -> Bool {
  every company, electorate in voting.electorates {
    if voting.is_above_by_say(company) and @has_majority(electorate) {
      @members.has(:company(company))
    }
  }
}

pub spec fn Side.grows_above(self, start: Side, voting: Voting) -> Bool {
  opaque
  @includes(start) and @is_complete_above(voting) and every other: Side {
    if other.includes(start) and other.is_complete(voting) { other.includes(self) }
  }
}

// Whether the traced figure is what the people command in the company, and the ceiling is what
// they would with every undocumented vote, if they were behind the companies in `circles` too, and
// no subsidiary voted against them in its parent.
pub spec fn is_command(
  stake: Stake,
  say: Say,
  people: [Size],
  circles: Set<Size>,
  company: Size,
  voting: Voting,
) -> Bool {
  opaque
  electorate = voting.electorates.get(company) else return false
  units = units_of(electorate)
  voting.is_above_by_say(company) and any known: Side, most: Side, ceiling: Fraction {
    known.grows_above(alone(people), voting)
      and most.grows_above(unknown(circles, voting).joined_by(alone(people).members), voting)
      and stake.traced.equals(known.count(electorate, say), units)
      and ceiling.is_sum_of(stake.untraced, stake.traced)
      and most.has_part(ceiling, electorate, say)
  }
}

// Whether this is their part of the seats, or of the votes that are cast.
pub spec fn Side.has_part(self, part: Fraction, electorate: Electorate, say: Say) -> Bool {
  (count, out_of) = (@count(electorate, say), @out_of(electorate, say))
  out_of > 0 and part.equals(count, out_of) and (say == :seats or count <= out_of)
}

// For each company, the holders whose votes in it the law suspends, whoever controls them.
pub spec data Suspension { holders: List<List<Party>> }

pub spec fn Suspension.in_company(self, company: Int) -> Side {
  Side { members: @holders.get(company) else [], has_undocumented: false }
}

// Whether it only suspends the votes of subsidiaries in their parents. It may suspend none.
pub spec fn Suspension.is_of_subsidiaries(self, voting: Voting) -> Bool {
  every company, electorate in voting.electorates {
    every holder in @in_company(company).members { electorate.subsidiaries.has(holder) }
  }
}

pub spec data Tally { count: Int, out_of: Int }

// What they have, and what that's out of, once the votes of `silent` are taken from both.
pub spec fn Side.tally(self, silent: Side, electorate: Electorate, say: Say) -> Tally {
  units = units_of(electorate)
  if say == :seats {
    return Tally { count: @count(electorate, :seats), out_of: units }
  }

  lost = silent.count(electorate, :votes)
  Tally { count: @joined_by(silent.members).count(electorate, :votes) - lost, out_of: units - lost }
}

// Whether every company in which they have a majority under the suspension is one of them.
pub spec fn Side.is_complete_under(self, suspension: Suspension, voting: Voting) -> Bool {
  every company, electorate in voting.electorates {
    votes = @tally(suspension.in_company(company), electorate, :votes)
    seats = @tally(suspension.in_company(company), electorate, :seats)
    if 2 * votes.count > votes.out_of or 2 * seats.count > seats.out_of {
      @members.has(:company(company))
    }
  }
}

// Whether this is `start` with any or all of what it controls under the suspension.
pub spec fn Side.grows_under(self, suspension: Suspension, start: Side, voting: Voting) -> Bool {
  opaque
  every other: Side {
    if other.includes(start) and other.is_complete_under(suspension, voting) {
      other.includes(self)
    }
  }
}

// Whether the electorate has the company's holders, with their seats and the votes that they can
// cast. A holder who has neither may be left out.
pub spec fn is_electorate_of(electorate: Electorate, company: Company, itself: Party) -> Bool {
  own = company.holders.get(itself)?.votes else Fraction.zero()
  (every holder, _ in electorate.holders { company.holders.has(holder) })
    and is_cast(electorate.undocumented_votes, company.undocumented.votes, own, false)
    and every holder, rights in company.holders {
      is_power_of(electorate.holders.get(holder), rights, own, holder == itself)
    }
}

pub spec fn is_power_of(power: Power?, rights: Rights, own: Fraction, is_own: Bool) -> Bool {
  has = power else Power {}
  has.seats == rights.seats and is_cast(has.votes, rights.votes, own, is_own)
}

// Whether `cast` is what these votes count for, once the company's own are set aside. If it has
// them all, none are.
pub spec fn is_cast(cast: Fraction, votes: Fraction, own: Fraction, are_own: Bool) -> Bool {
  opaque
  if own.top() == own.bottom() { return cast == votes }
  if are_own { return cast.top() == 0 }
  cast.equals(votes.top() * own.bottom(), votes.bottom() * (own.bottom() - own.top()))
}
