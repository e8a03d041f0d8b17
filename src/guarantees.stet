// The four main proofs: who is reported and who is cleared, of people and of groups. They're stated
// in terms of what it means to own (portfolio.stet) and to control (side.stet).
part of assessment

pub spec fn Assessment.finding_of(self, person: Size?) -> Finding {
  if person is some(index) { @findings.get(index) else @stranger } else { @stranger }
}

// Someone who hasn't been entered is none of the structure's people.
pub spec fn just(person: Size?) -> [Size] {
  if person is some(index) { [index] } else { [] }
}

// Whether someone who owned this much, and had this side with them, would meet a threshold. A group
// that pools only control owns nothing together, and has no portfolio.
internal spec fn Assessment.would_report(self, portfolio: Portfolio?, with_them: Side) -> Bool {
  electorate = @voting.electorates.get(@subject) else return false
  @would_own_enough(portfolio)
    or @thresholds.votes.is_met_at(with_them.count(electorate, :votes), units_of(electorate))
    or @thresholds.board.is_met_at(with_them.count(electorate, :seats), units_of(electorate))
}

// The same, if some votes were suspended. Where none are left, nobody meets a threshold on votes.
internal spec fn Assessment.would_report_under(
  self,
  suspension: Suspension,
  portfolio: Portfolio?,
  with_them: Side,
) -> Bool {
  electorate = @voting.electorates.get(@subject) else return false
  votes = with_them.tally(suspension.in_company(@subject), electorate, :votes)
  seats = with_them.tally(suspension.in_company(@subject), electorate, :seats)
  @would_own_enough(portfolio)
    or (votes.out_of > 0 and @thresholds.votes.is_met_at(votes.count, votes.out_of))
    or @thresholds.board.is_met_at(seats.count, seats.out_of)
}

internal spec fn Assessment.would_own_enough(self, portfolio: Portfolio?) -> Bool {
  portfolio is some(owned)
    and @thresholds.ownership.is_met_at(owned.of(:company(@subject)), owned.units)
}

pub spec fn pooled(group: Group, portfolio: Portfolio) -> Portfolio? {
  if group.pools == :everything { portfolio } else { none }
}

// Someone is reported exactly when their documented holdings, by every route, meet a threshold, or
// a group of theirs is reportable.
pub proof fn reporting_is_right(
  found: Assessment,
  person: Size?,
  portfolio: Portfolio,
  with_them: Side,
) {
  require portfolio.people == just(person)
  require (person else 0) < found.findings.size or person is none
  require portfolio.units > 0, portfolio.follows_holdings(found.voting.structure)
  require portfolio.hides_nothing(found.voting.structure)
  require with_them.grows_from(alone(just(person)), found.voting)

  claim (found.finding_of(person).standing == :reportable)
    == (found.would_report(portfolio, with_them) or found.in_groups(person) == :reportable)

  spec stakes = found.finding_of(person).stakes
  found.thresholds.ownership.same_meets(
    stakes.ownership.traced,
    portfolio.of(:company(found.subject)),
    portfolio.units,
  )
  known_meets(found, stakes.votes, :votes, just(person), with_them)
  known_meets(found, stakes.board, :seats, just(person), with_them)
}

// A cleared person meets no threshold, however much of the untraced shares is theirs, and even if
// they have every undocumented vote, whether none, some or all of the subsidiaries vote in their
// parents.
pub proof fn clearing_is_right(
  found: Assessment,
  person: Size?,
  portfolio: Portfolio,
  suspension: Suspension,
  with_them: Side,
) {
  require portfolio.people == just(person)
  require (person else 0) < found.findings.size or person is none
  require portfolio.is_possible(), portfolio.follows_holdings(found.voting.structure)
  require suspension.is_of_subsidiaries(found.voting)
  require with_them.grows_under(
    suspension,
    Side { ..alone(just(person)), has_undocumented: true },
    found.voting,
  )

  claim if found.finding_of(person).standing == :cleared {
    not found.would_report_under(suspension, portfolio, with_them)
  }

  spec stakes = found.finding_of(person).stakes
  found.thresholds.ownership.ceiling_meets(
    stakes.ownership,
    portfolio.of(:company(found.subject)),
    portfolio.units,
  )
  most_meets(found, stakes.votes, :votes, just(person), suspension, with_them)
  most_meets(found, stakes.board, :seats, just(person), suspension, with_them)
}

// A group is reported exactly when one person with all its members' documented holdings would meet
// a threshold that it's tested on. So then is each of its members.
pub proof fn group_reporting_is_right(
  found: Assessment,
  index: Size,
  portfolio: Portfolio,
  with_them: Side,
) {
  require index < found.voting.structure.groups.size

  spec group = found.voting.structure.groups[index]

  require portfolio.people == group.members
  require portfolio.units > 0, portfolio.follows_holdings(found.voting.structure)
  require portfolio.hides_nothing(found.voting.structure)
  require with_them.grows_from(alone(group.members), found.voting)

  spec meets = found.would_report(pooled(group, portfolio), with_them)
  claim (found.group_findings[index].standing == :reportable) == meets
  claim every person, finding in found.findings {
    if meets and group.members.has(person) { finding.standing == :reportable }
  }

  spec stakes = found.group_findings[index].stakes
  if stakes.ownership is some(shares) {
    found.thresholds.ownership.same_meets(
      shares.traced,
      portfolio.of(:company(found.subject)),
      portfolio.units,
    )
  }

  known_meets(found, stakes.votes, :votes, group.members, with_them)
  known_meets(found, stakes.board, :seats, group.members, with_them)
}

// Neither a group nor any of its members is cleared if it could meet a threshold, with any of the
// untraced shares and every undocumented vote, whether none, some or all of the subsidiaries vote
// in their parents.
pub proof fn group_clearing_is_right(
  found: Assessment,
  index: Size,
  portfolio: Portfolio,
  suspension: Suspension,
  with_them: Side,
) {
  require index < found.voting.structure.groups.size

  spec group = found.voting.structure.groups[index]

  require portfolio.people == group.members
  require portfolio.is_possible(), portfolio.follows_holdings(found.voting.structure)
  require suspension.is_of_subsidiaries(found.voting)
  require with_them.grows_under(
    suspension,
    Side { ..alone(group.members), has_undocumented: true },
    found.voting,
  )

  spec meets = found.would_report_under(suspension, pooled(group, portfolio), with_them)
  claim if meets { found.group_findings[index].standing != :cleared }
  claim every person, finding in found.findings {
    if meets and group.members.has(person) { finding.standing != :cleared }
  }

  spec stakes = found.group_findings[index].stakes
  if stakes.ownership is some(shares) {
    found.thresholds.ownership.ceiling_meets(
      shares,
      portfolio.of(:company(found.subject)),
      portfolio.units,
    )
  }

  most_meets(found, stakes.votes, :votes, group.members, suspension, with_them)
  most_meets(found, stakes.board, :seats, group.members, suspension, with_them)
}
