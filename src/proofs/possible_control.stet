part of possible_control

spec fn Prospect.most_side(self) -> Side {
  if @person is none { @possible.stranger.side } else { @gains.side }
}

proof fn stake_is_command(
  prospect: Prospect,
  company: Size,
  known: Power,
  most: Power,
  say: Say,
  stake: Stake,
) {
  spec voting = prospect.possible.voting

  require company < voting.electorates.size
  require prospect.known.side.has(known, voting.electorates[company])
  require prospect.most_side().has(most, voting.electorates[company])
  require stake.traced == side.amount_of(known, say)
  require side.amount_of(most, say).is_sum_of(stake.untraced, stake.traced)

  claim prospect.gives(stake, say, company)

  spec electorate = voting.electorates[company]
  spec start = unknown(prospect.possible.in_circles, voting)
  spec joining = alone(prospect.person).members
  spec least = prospect.known.side.count(electorate, say)
  spec extra = prospect.most_side().count(electorate, say) - least
  if prospect.person is none {
    prove start.joined_by(joining) == start
  } else {
    side.grows_again(start, prospect.possible.stranger.side, joining, prospect.gains.side, voting)
  }

  fraction.parts_add(
    side.amount_of(most, say),
    stake.untraced,
    stake.traced,
    side.units_of(electorate),
    extra,
    least,
  )
}
