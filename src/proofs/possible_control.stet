part of possible_control

spec fn is_part_of_cast(part: Fraction, votes: Fraction, uncast: Fraction) -> Bool {
  cast = votes.bottom() * (uncast.bottom() - uncast.top())
  cast > 0
    and votes.top() * uncast.bottom() <= cast
    and part.equals(votes.top() * uncast.bottom(), cast)
}

proof fn votes_are_scaled(
  part: Fraction,
  votes: Fraction,
  uncast: Fraction,
  most: Side,
  electorate: Electorate,
) {
  spec units = side.units_of(electorate)
  spec count = most.count(electorate, :votes)

  require is_part_of_cast(part, votes, uncast)
  require votes.equals(count, units), uncast.equals(most.uncast(electorate), units)

  claim most.has_part(part, electorate, :votes)

  spec out_of = most.out_of(electorate, :votes)
  spec top = votes.top() * uncast.bottom()
  spec cast = votes.bottom() * (uncast.bottom() - uncast.top())
  part.equals_same(top, cast, count, out_of)
}

proof fn stake_is_command(
  prospect: Prospect,
  company: Size,
  known: Power,
  ceiling: Fraction,
  say: Say,
  stake: Stake,
) {
  spec voting = prospect.possible.voting

  require company < voting.electorates.size, voting.is_above_by_say(company)
  require prospect.known.side.has(known, voting.electorates[company])
  require prospect.gains.side.has_part(ceiling, voting.electorates[company], say)
  require stake.traced == side.amount_of(known, say)
  require ceiling.is_sum_of(stake.untraced, stake.traced)

  claim prospect.gives(stake, say, company)

  spec start = unknown(prospect.possible.in_circles, voting)
  spec joining = alone(prospect.people).members
  side.grows_again(start, prospect.possible.stranger.side, joining, prospect.gains.side, voting)
}
