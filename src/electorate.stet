// Who has a say in one company, and what makes a majority there.
part proofs/electorate

import ./fraction { Fraction }
import ./side { Side, alone, is_cast, is_electorate_of, is_power_of }
import ./structure { Company, Party }

// Parts of a company's votes that can be cast, and of its board.
pub data Power { votes: Fraction = Fraction.zero(), seats: Fraction = Fraction.zero() }

pub fn Power.plus(self, other: Power) -> Power {
  claim result.votes.is_sum_of(@votes, other.votes) and result.seats.is_sum_of(@seats, other.seats)

  Power { votes: @votes.plus(other.votes), seats: @seats.plus(other.seats) }
}

const half = Fraction(1, 2)

pub fn Power.is_majority(self) -> Bool {
  claim result == (2 * @votes.top() > @votes.bottom() or 2 * @seats.top() > @seats.bottom())

  @votes.exceeds(half) or @seats.exceeds(half)
}

// The same, if this part of the votes, which others hold, isn't cast.
pub fn Power.is_majority_without(self, uncast: Fraction) -> Bool {
  claim result == @outweighs_the_rest(uncast)

  if @is_majority() { return true }
  if uncast.is_zero() { return false }
  twice = @votes.plus(@votes)
  total = twice.plus(uncast)
  proof twice_outweighs(total, twice, @votes, uncast)
  total.exceeds(Fraction.one())
}

pub type Electorate {
  pub readonly holders: Map<Party, Power>,
  pub readonly undocumented_votes: Fraction,
  // The other companies that hold votes in it, and that it controls under some law.
  pub readonly subsidiaries: Set<Party> = Set(),
  // Their total. There may be thousands of them, and each one's own search needs it.
  pub readonly votes_of_subsidiaries: Fraction = Fraction.zero(),
}
  claim @votes_of_subsidiaries.equals(
    alone([]).joined_by(@subsidiaries.keys()).count(self, :votes),
    side.units_of(self),
  )

pub spec fn Electorate.has_holders_of(self, other: Electorate) -> Bool {
  identical(@holders, other.holders) and @undocumented_votes == other.undocumented_votes
}

// The holders that are companies.
pub fn Electorate.companies(self) -> List<(Size, Power)> {
  claim every holder, _ in @holders {
    if holder is :company(index) { result.any(held => held.0 == index) }
  }

  var companies = List<(Size, Power)>()
  for holder, power in @holders {
    if holder is :company(index) { companies.push((index, power)) }
  }

  companies
}

// Requires one of the holders. Returns false if it's a subsidiary already.
pub fn Electorate.add_subsidiary(edit self, holder: Party) -> Bool {
  claim @has_holders_of(old self)
  claim @subsidiaries.has(holder) and result == not (old @subsidiaries).has(holder)

  if @subsidiaries.has(holder) { return false }
  total = @votes_of_subsidiaries.plus(@holders[holder].votes)
  proof subsidiary_is_added(self, holder, total)
  _ = @subsidiaries.add(holder)
  @votes_of_subsidiaries = total
  true
}

// How one company's vote stands for some holders who act as one.
pub data Count {
  power: Power = Power {},
  // The votes that needn't be cast. They're those of its subsidiaries that haven't joined.
  uncast: Fraction = Fraction.zero(),
}

pub spec fn Count.is_of(self, counted: Side, electorate: Electorate) -> Bool {
  counted.has(@power, electorate)
    and @uncast.equals(counted.uncast(electorate), side.units_of(electorate))
}

pub fn Count.is_majority(self) -> Bool {
  claim every counted: Side, electorate: Electorate {
    if @is_of(counted, electorate) { result == counted.has_majority(electorate) }
  } by {
    majority_is_counted(@power, @uncast, counted, electorate)
  }

  @power.is_majority_without(@uncast)
}

// The count once another member has joined, or none if the member has no say here.
pub fn Electorate.count_with(self, member: Party, had: Count) -> Count? {
  claim (result is none) == not @holders.has(member)
  claim every before: Side {
    if had.is_of(before, self) and not before.members.has(member) {
      if result is some(count) { count.is_of(before.joined_by([member]), self) }
    }
  } by {
    if result is some(count) {
      holding_is_added(had.power, count.power, before, member, self)
      uncast_is_counted(had.uncast, count.uncast, before, member, self)
    }
  }

  held = try @holders.get(member)
  uncast = if not had.uncast.is_zero() and @subsidiaries.has(member) {
    had.uncast.minus(held.votes) else panic("a subsidiary's votes are uncast until it joins")
  } else {
    had.uncast
  }

  Count { power: had.power.plus(held), uncast }
}

pub fn electorate_of(company: Company, itself: Party) -> Electorate {
  claim is_electorate_of(result, company, itself)

  own_votes = company.holders.get(itself)?.votes else Fraction.zero()
  var holders = Map<Party, Power>()
  for holder, rights in company.holders {
    invariant every done, _ in holders { company.holders.has(done) and not _rest.has(done) }
    invariant every done, held in company.holders {
      _rest.has(done) or is_power_of(holders.get(done), held, own_votes, done == itself)
    }

    power = Power { votes: cast(rights.votes, own_votes, holder == itself), seats: rights.seats }
    if power != Power {} { holders[holder] = power }
  }

  Electorate { holders, undocumented_votes: cast(company.undocumented.votes, own_votes, false) }
}

// A company can't vote its own shares, so everyone else's votes are parts of the rest. If there's
// no rest, its votes stay with itself.
fn cast(votes: Fraction, own_votes: Fraction, are_own: Bool) -> Fraction {
  claim is_cast(result, votes, own_votes, are_own)

  rest = Fraction.one().minus(own_votes) else panic("nobody holds more than every vote")
  part = votes.divided_by(rest) else return votes
  proof part.equals_same(
    votes.top() * rest.bottom(),
    votes.bottom() * rest.top(),
    votes.top() * own_votes.bottom(),
    votes.bottom() * (own_votes.bottom() - own_votes.top()),
  )
  if are_own { Fraction.zero() } else { part }
}
