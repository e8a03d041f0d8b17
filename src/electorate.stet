// Who has a say in one company, and what makes a majority there.
part proofs/electorate

import ./fraction { Fraction }
import ./side { Side, alone, is_cast, is_electorate_of, is_power_of }
import ./structure { Company, Party }

// Parts of a company's votes that can be cast, and of its board.
pub data Power { votes: Fraction = Fraction.zero(), seats: Fraction = Fraction.zero() }

pub fn Power.plus(self, other: Power) -> Power {
  claim result.votes.is_sum_of(@votes, other.votes) and result.seats.is_sum_of(@seats, other.seats)

  Power { votes: @votes.plus(other.votes), seats: @seats.plus(other.seats) }
}

pub fn Power.is_majority(self) -> Bool {
  claim result == (2 * @votes.top() > @votes.bottom() or 2 * @seats.top() > @seats.bottom())

  half = Fraction(1, 2)
  @votes.exceeds(half) or @seats.exceeds(half)
}

// The same, if this part of the votes, which others hold, isn't cast.
pub fn Power.is_majority_without(self, uncast: Fraction) -> Bool {
  claim result == @outweighs_the_rest(uncast)

  if @is_majority() { return true }
  if uncast.is_zero() { return false }
  twice = @votes.plus(@votes)
  total = twice.plus(uncast)
  proof twice_outweighs(total, twice, @votes, uncast)
  total.exceeds(Fraction.one())
}

pub type Electorate {
  pub readonly holders: Map<Party, Power>,
  pub readonly undocumented_votes: Fraction,
  // The other companies that hold votes in it, and that it controls under some law.
  pub readonly subsidiaries: Set<Party> = Set(),
  // Their total. There may be thousands of them, and each one's own search needs it.
  pub readonly votes_of_subsidiaries: Fraction = Fraction.zero(),
}
  claim @votes_of_subsidiaries.equals(
    alone([]).joined_by(@subsidiaries.keys()).count(self, :votes),
    side.units_of(self),
  )

pub spec fn Electorate.has_holders_of(self, other: Electorate) -> Bool {
  identical(@holders, other.holders) and @undocumented_votes == other.undocumented_votes
}

// The holders that are companies.
pub fn Electorate.companies(self) -> List<(Size, Power)> {
  claim every holder, _ in @holders {
    if holder is :company(index) { result.any(held => held.0 == index) }
  }

  var companies = List<(Size, Power)>()
  for holder, power in @holders {
    if holder is :company(index) { companies.push((index, power)) }
  }

  companies
}

// Requires one of the holders. Returns false if it's a subsidiary already.
pub fn Electorate.add_subsidiary(edit self, holder: Party) -> Bool {
  claim @has_holders_of(old self)
  claim @subsidiaries.has(holder) and result == not (old @subsidiaries).has(holder)

  if @subsidiaries.has(holder) { return false }
  total = @votes_of_subsidiaries.plus(@holders[holder].votes)
  proof subsidiary_is_added(self, holder, total)
  _ = @subsidiaries.add(holder)
  @votes_of_subsidiaries = total
  true
}

pub fn electorate_of(company: Company, itself: Party) -> Electorate {
  claim is_electorate_of(result, company, itself)

  own_votes = company.holders.get(itself)?.votes else Fraction.zero()
  var holders = Map<Party, Power>()
  for holder, rights in company.holders {
    invariant every done, _ in holders { company.holders.has(done) and not _rest.has(done) }
    invariant every done, held in company.holders {
      _rest.has(done) or is_power_of(holders.get(done), held, own_votes, done == itself)
    }

    power = Power { votes: cast(rights.votes, own_votes, holder == itself), seats: rights.seats }
    if power != Power {} { holders[holder] = power }
  }

  Electorate { holders, undocumented_votes: cast(company.undocumented.votes, own_votes, false) }
}

// A company can't vote its own shares, so everyone else's votes are parts of the rest. If there's
// no rest, its votes stay with itself.
fn cast(votes: Fraction, own_votes: Fraction, are_own: Bool) -> Fraction {
  claim is_cast(result, votes, own_votes, are_own)

  rest = Fraction.one().minus(own_votes) else panic("nobody holds more than every vote")
  part = votes.divided_by(rest) else return votes
  proof part.equals_same(
    votes.top() * rest.bottom(),
    votes.bottom() * rest.top(),
    votes.top() * own_votes.bottom(),
    votes.bottom() * (own_votes.bottom() - own_votes.top()),
  )
  if are_own { Fraction.zero() } else { part }
}
