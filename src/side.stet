// What it means to control a company. This is only for claims, and says nothing of how control is
// worked out.
part proofs/side

import ./control { Electorate, Power, Voting }
import ./fraction { Fraction }
import ./structure { Company, Party, Rights }
import ./threshold { Stake }

// Holders who act as one, and whether every company's undocumented votes are theirs too.
pub spec data Side { members: List<Party>, has_undocumented: Bool }

pub spec fn Side.includes(self, other: Side) -> Bool {
  (@has_undocumented or not other.has_undocumented)
    and every member in other.members { @members.has(member) }
}

pub spec fn Side.joined_by(self, joining: [Party]) -> Side {
  Side { ..self, members: @members + joining }
}

// One person by themselves. They're none if they haven't been entered, and so hold nothing.
pub spec fn alone(person: Size?) -> Side {
  Side {
    members: if person is some(index) { [:person(index)] } else { [] },
    has_undocumented: false,
  }
}

// Every undocumented vote, and these companies.
pub spec fn unknown(directed: Set<Size>, voting: Voting) -> Side {
  opaque
  companies = directed.keys().filter(company => company < voting.electorates.size)
  Side { members: companies.map(company => Party.company(company)), has_undocumented: true }
}

pub type Say = votes | seats

pub spec fn amount_of(power: Power, say: Say) -> Fraction {
  match say {
    :votes => power.votes
    :seats => power.seats
  }
}

// A common denominator of all of a company's votes and seats.
pub spec fn units_of(electorate: Electorate) -> Int {
  opaque

  claim result > 0

  electorate.undocumented_votes.bottom() * bottoms(electorate.holders.entry_list())
}

spec fn bottoms(holders: [MapEntry<Party, Power>]) -> Int {
  claim result > 0

  last = holders.last() else return 1
  bottoms(holders[..holders.size - 1]) * (last.value.votes.bottom() * last.value.seats.bottom())
}

// How many of those units the side has between them.
pub spec fn Side.count(self, electorate: Electorate, say: Say) -> Int {
  opaque
  units = units_of(electorate)
  held = electorate.holders.entry_list().sum(entry => @part(entry, say, units))
  if @has_undocumented and say == :votes {
    held + electorate.undocumented_votes.of(units)
  } else {
    held
  }
}

spec fn Side.part(self, holder: MapEntry<Party, Power>, say: Say, units: Int) -> Int {
  if @members.has(holder.key) { amount_of(holder.value, say).of(units) } else { 0 }
}

pub spec fn Side.has(self, power: Power, electorate: Electorate) -> Bool {
  power.votes.equals(@count(electorate, :votes), units_of(electorate))
    and power.seats.equals(@count(electorate, :seats), units_of(electorate))
}

pub spec fn Side.has_majority(self, electorate: Electorate) -> Bool {
  2 * @count(electorate, :votes) > units_of(electorate)
    or 2 * @count(electorate, :seats) > units_of(electorate)
}

// Whether every company in which they have a majority is one of them.
pub spec fn Side.is_complete(self, voting: Voting) -> Bool {
  every company, electorate in voting.electorates {
    if @has_majority(electorate) { @members.has(:company(company)) }
  }
}

// Whether this is `start` with all that it controls. It has no company that a complete side could
// do without, so none is here on the strength of its own votes or its subsidiaries'.
pub spec fn Side.grows_from(self, start: Side, voting: Voting) -> Bool {
  opaque
  @includes(start) and @is_complete(voting) and every other: Side {
    if other.includes(start) and other.is_complete(voting) { other.includes(self) }
  }
}

// Whether the traced figure is what the person commands in the company, and the ceiling is what
// they would with every undocumented vote, if they were behind the companies in `circles` too.
pub spec fn is_command(
  stake: Stake,
  say: Say,
  person: Size?,
  circles: Set<Size>,
  company: Size,
  voting: Voting,
) -> Bool {
  opaque
  electorate = voting.electorates.get(company) else return false
  units = units_of(electorate)
  any known: Side, most: Side {
    known.grows_from(alone(person), voting)
      and most.grows_from(unknown(circles, voting).joined_by(alone(person).members), voting)
      and stake.traced.equals(known.count(electorate, say), units)
      and stake.untraced.equals(most.count(electorate, say) - known.count(electorate, say), units)
  }
}

// Whether the electorate has the company's holders, with their seats and the votes that they can
// cast. A holder who has neither may be left out.
pub spec fn is_electorate_of(electorate: Electorate, company: Company, itself: Party) -> Bool {
  own = company.holders.get(itself)?.votes else Fraction.zero()
  (every holder, _ in electorate.holders { company.holders.has(holder) })
    and is_cast(electorate.undocumented_votes, company.undocumented.votes, own, false)
    and every holder, rights in company.holders {
      is_power_of(electorate.holders.get(holder), rights, own, holder == itself)
    }
}

pub spec fn is_power_of(power: Power?, rights: Rights, own: Fraction, is_own: Bool) -> Bool {
  has = power else Power {}
  has.seats == rights.seats and is_cast(has.votes, rights.votes, own, is_own)
}

// Whether `cast` is what these votes count for, once the company's own are set aside. If it has
// them all, none are.
pub spec fn is_cast(cast: Fraction, votes: Fraction, own: Fraction, are_own: Bool) -> Bool {
  opaque
  if own.top() == own.bottom() { return cast == votes }
  if are_own { return cast.top() == 0 }
  cast.equals(votes.top() * own.bottom(), votes.bottom() * (own.bottom() - own.top()))
}
