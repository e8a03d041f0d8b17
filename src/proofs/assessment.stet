part of assessment

spec fn threshold_for(found: Assessment, say: side.Say) -> threshold.Threshold {
  if say == :votes { found.thresholds.votes } else { found.thresholds.board }
}

spec fn is_commanded(found: Assessment, stake: Stake, say: side.Say, people: [Size]) -> Bool {
  any circles: Set<Size> {
    is_command(stake, say, people, circles, found.subject, found.voting)
  }
}

proof fn known_meets(
  found: Assessment,
  stake: Stake,
  say: side.Say,
  people: [Size],
  with_them: Side,
) {
  spec traced = stake.traced

  require is_commanded(found, stake, say, people)
  require with_them.grows_from(alone(people), found.voting)

  claim found.voting.electorates.get(found.subject) is some(electorate)
    and threshold_for(found, say).is_met_at(traced.top(), traced.bottom())
      == threshold_for(found, say).is_met_at(with_them.count(electorate, say), units_of(electorate))

  side.command_is_known(stake, say, people, found.subject, found.voting, with_them)
}

proof fn most_meets(
  found: Assessment,
  stake: Stake,
  say: side.Say,
  people: [Size],
  suspension: Suspension,
  with_them: Side,
) {
  spec silent = suspension.in_company(found.subject)

  require is_commanded(found, stake, say, people)
  require suspension.is_of_subsidiaries(found.voting)
  require with_them.grows_under(
    suspension,
    Side { ..alone(people), has_undocumented: true },
    found.voting,
  )

  claim found.voting.electorates.get(found.subject) is some(electorate) and {
    tally = with_them.tally(silent, electorate, say)
    if tally.out_of > 0 and threshold_for(found, say).is_met_at(tally.count, tally.out_of) {
      threshold_for(found, say).is_met_with(stake.traced, stake.untraced)
    }
  }

  side.command_is_bounded(stake, say, people, found.subject, found.voting, suspension, with_them)
  spec tally = with_them.tally(silent, found.voting.electorates[found.subject], say)
  if tally.out_of > 0 {
    threshold_for(found, say).ceiling_meets(stake, tally.count, tally.out_of)
  }
}

proof fn rest_shrinks(
  before: Fraction,
  after: Fraction,
  figure: Fraction,
  listed: [Chain],
  at: Int,
) {
  require 0 <= at < listed.size, before.is_sum_of(after, listed[at].share)
  require every units: Whole { is_rest(before, figure, listed[..at], units.value) }
  claim every units: Whole { is_rest(after, figure, listed[..at + 1], units.value) } by {
    spec share = listed[at].share
    spec left = figure.of(units.value) - listed[..at + 1].sum(chain => chain.share.of(units.value))
    fraction.parts_add(before, after, share, units.value, left, share.of(units.value))
  }
}
