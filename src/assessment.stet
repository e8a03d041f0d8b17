// The library's entry point: who has to be declared as an ultimate owner of a company.
part proofs/assessment

import ./chains { Chain, Chains, Precedents }
import ./control { ControlPath, Voting }
import ./deciders { Deciders }
import ./divisors { Whole }
import ./finding {
  Finding, GroupFinding, are_group_stakes, are_stakes, as_person, is_added_up, is_fair,
  is_fair_to_group, judge, standing_in_groups, through_groups,
}
import ./fraction { Fraction }
import ./gaps { Gap }
import ./ownership { Ownership }
import ./portfolio { Portfolio, is_ownership }
import ./possible_control { PossibleControl, Prospect }
import ./side { Side, Suspension, alone, is_command, units_of }
import ./structure { Group, Structure }
import ./threshold { Ground, GroupStakes, Stake, Stakes, Standing, Thresholds, stronger }

pub type Assessment {
  pub readonly subject: Size,
  pub readonly thresholds: Thresholds,
  pub readonly ownership: Ownership,
  // One for each of the structure's people, in the same order.
  pub readonly findings: List<Finding>,
  // One for each of the structure's groups, in the same order.
  pub readonly group_findings: List<GroupFinding>,
  // About anyone who hasn't been entered.
  pub readonly stranger: Finding,
  pub readonly gaps: List<Gap>,
  voting: Voting,
  leads_to_subject: List<Bool>,
}
  // Each person is judged on all that's traced to them, and on all that's untraced.
  claim every person, finding in @findings {
    finding.stakes.ownership.traced.equals(
      @ownership.breakdown.part(:person(person)),
      @ownership.breakdown.whole(),
    ) and finding.stakes.ownership.untraced == @ownership.untraced
  }
  claim @group_findings.size == @voting.structure.groups.size
  claim every index, finding in @group_findings {
    group = @voting.structure.groups[index]
    is_added_up(finding.stakes, group.members, group.pools, @ownership)
  }
  claim every finding in @group_findings { is_fair_to_group(finding, @thresholds) }
  claim every person, finding in @findings {
    is_fair(finding, through_groups(person, @voting.structure.groups, @group_findings), @thresholds)
  }
  claim @stranger.stakes.ownership.untraced == @ownership.untraced
    and is_fair(@stranger, :cleared, @thresholds)
  // The figures are those of the structure's holdings.
  claim every person, finding in @findings {
    are_stakes(finding.stakes, [person], @subject, @voting)
  }
  claim are_stakes(@stranger.stakes, [], @subject, @voting)
  claim every index, finding in @group_findings {
    group = @voting.structure.groups[index]
    are_group_stakes(finding.stakes, group.members, group.pools, @subject, @voting)
  }

// Fails if `company` isn't one of the structure's companies.
pub fn assess(structure: Structure, company: Str, thresholds: Thresholds) -> Assessment {
  claim if structure.find_company(company) returns _ { succeeds }
  claim if succeeds {
    result.findings.size == structure.people.size and result.thresholds == thresholds
  }

  claim if succeeds {
    identical(result.structure(), structure) and result.subject == structure.find_company(company)
  }

  subject = structure.find_company(company)
  owned = ownership.resolve(structure, subject)
  voting = Voting(structure, subject)
  possible = PossibleControl(voting)

  group_findings = structure.groups.map(group => {
    judge(possible.prospect_of(group.members), group.pools, owned, subject, thresholds)
  })

  var findings = List<Finding>(), deciders = Deciders(possible, subject, thresholds)
  for person in 0..structure.people.size {
    invariant findings.size == person
    invariant every done, finding in findings {
      are_stakes(finding.stakes, [done], subject, voting)
    }

    prospect = possible.prospect_of([person])
    own = judge(prospect, :everything, owned, subject, thresholds)
    in_groups = standing_in_groups(person, structure, group_findings)
    deciders.add_person(own, in_groups, prospect)
    findings.push(as_person(own, in_groups))
  }

  anyone = possible.prospect_of([])
  anyones = judge(anyone, :everything, owned, subject, thresholds)
  deciders.add_person(anyones, :cleared, anyone)
  for index, group in structure.groups {
    deciders.add_group(group, group_findings[index], findings)
  }

  found_gaps =
    gaps.find(owned, possible, (cause, share) => deciders.could_change_list(cause, share))
  Assessment {
    subject,
    thresholds,
    ownership: owned,
    findings,
    group_findings,
    stranger: as_person(anyones, :cleared),
    gaps: found_gaps,
    voting,
    leads_to_subject: chains.leading_to(structure, subject),
  }
}

// The structure as it was assessed, for the names of the people and the companies.
pub fn Assessment.structure(self) -> read Structure { @voting.structure }

// The people who have this standing, as positions in the structure's `people`.
pub fn Assessment.people(self, standing: Standing) -> List<Size> {
  claim every person in result { person < @findings.size }
  claim every person, finding in @findings { result.has(person) == (finding.standing == standing) }
  claim every next in 1..result.size { result[next - 1] < result[next] }

  var people = List<Size>()
  for person, finding in @findings {
    if finding.standing == standing { people.push(person) }
  }

  people
}

// Whether the list of reportable people would stay the same, whoever is behind what's untraced.
pub fn Assessment.is_final(self) -> Bool {
  // It's final exactly when everyone who could meet a threshold, alone or in a group, is known to
  // in one of those ways, and has been entered.
  claim result
    == (not @thresholds.could_be_met_by(@stranger.stakes) and every person, finding in @findings {
      @thresholds.are_met_by(finding.stakes)
        or @in_groups(person) == :reportable
        or (not @thresholds.could_be_met_by(finding.stakes) and @in_groups(person) == :cleared)
    })

  @stranger.standing is :cleared and @findings.all(finding => finding.standing is not :undecided)
}

pub spec fn Assessment.finding_of(self, person: Size?) -> Finding {
  if person is some(index) { @findings.get(index) else @stranger } else { @stranger }
}

// Anyone who hasn't been entered is in no group.
pub spec fn Assessment.in_groups(self, person: Size?) -> Standing {
  index = person else return :cleared
  through_groups(index, @voting.structure.groups, @group_findings)
}

// Someone who hasn't been entered is none of the structure's people.
pub spec fn just(person: Size?) -> [Size] {
  if person is some(index) { [index] } else { [] }
}

// Whether someone who owned this much, and had this side with them, would meet a threshold. A group
// that pools only control owns nothing together, and has no portfolio.
internal spec fn Assessment.would_report(self, portfolio: Portfolio?, with_them: Side) -> Bool {
  electorate = @voting.electorates.get(@subject) else return false
  @would_own_enough(portfolio)
    or @thresholds.votes.is_met_at(with_them.count(electorate, :votes), units_of(electorate))
    or @thresholds.board.is_met_at(with_them.count(electorate, :seats), units_of(electorate))
}

// The same, if some votes were suspended. Where none are left, nobody meets a threshold on votes.
internal spec fn Assessment.would_report_under(
  self,
  suspension: Suspension,
  portfolio: Portfolio?,
  with_them: Side,
) -> Bool {
  electorate = @voting.electorates.get(@subject) else return false
  votes = with_them.tally(suspension.in_company(@subject), electorate, :votes)
  seats = with_them.tally(suspension.in_company(@subject), electorate, :seats)
  @would_own_enough(portfolio)
    or (votes.out_of > 0 and @thresholds.votes.is_met_at(votes.count, votes.out_of))
    or @thresholds.board.is_met_at(seats.count, seats.out_of)
}

internal spec fn Assessment.would_own_enough(self, portfolio: Portfolio?) -> Bool {
  portfolio is some(owned)
    and @thresholds.ownership.is_met_at(owned.of(:company(@subject)), owned.units)
}

pub spec fn pooled(group: Group, portfolio: Portfolio) -> Portfolio? {
  if group.pools == :everything { portfolio } else { none }
}

// Someone is reported exactly when their documented holdings, by every route, meet a threshold, or
// a group of theirs is reportable.
pub proof fn reporting_is_right(
  found: Assessment,
  person: Size?,
  portfolio: Portfolio,
  with_them: Side,
) {
  require portfolio.people == just(person)
  require (person else 0) < found.findings.size or person is none
  require portfolio.units > 0, portfolio.follows_holdings(found.voting.structure)
  require portfolio.hides_nothing(found.voting.structure)
  require with_them.grows_from(alone(just(person)), found.voting)

  claim (found.finding_of(person).standing == :reportable)
    == (found.would_report(portfolio, with_them) or found.in_groups(person) == :reportable)

  spec stakes = found.finding_of(person).stakes
  found.thresholds.ownership.same_meets(
    stakes.ownership.traced,
    portfolio.of(:company(found.subject)),
    portfolio.units,
  )
  known_meets(found, stakes.votes, :votes, just(person), with_them)
  known_meets(found, stakes.board, :seats, just(person), with_them)
}

// A cleared person meets no threshold, however much of the untraced shares is theirs, and even if
// they have every undocumented vote, whether none, some or all of the subsidiaries vote in their
// parents.
pub proof fn clearing_is_right(
  found: Assessment,
  person: Size?,
  portfolio: Portfolio,
  suspension: Suspension,
  with_them: Side,
) {
  require portfolio.people == just(person)
  require (person else 0) < found.findings.size or person is none
  require portfolio.is_possible(), portfolio.follows_holdings(found.voting.structure)
  require suspension.is_of_subsidiaries(found.voting)
  require with_them.grows_under(
    suspension,
    Side { ..alone(just(person)), has_undocumented: true },
    found.voting,
  )

  claim if found.finding_of(person).standing == :cleared {
    not found.would_report_under(suspension, portfolio, with_them)
  }

  spec stakes = found.finding_of(person).stakes
  found.thresholds.ownership.ceiling_meets(
    stakes.ownership,
    portfolio.of(:company(found.subject)),
    portfolio.units,
  )
  most_meets(found, stakes.votes, :votes, just(person), suspension, with_them)
  most_meets(found, stakes.board, :seats, just(person), suspension, with_them)
}

// A group is reported exactly when one person with all its members' documented holdings would meet
// a threshold that it's tested on. So then is each of its members.
pub proof fn group_reporting_is_right(
  found: Assessment,
  index: Size,
  portfolio: Portfolio,
  with_them: Side,
) {
  require index < found.voting.structure.groups.size

  spec group = found.voting.structure.groups[index]

  require portfolio.people == group.members
  require portfolio.units > 0, portfolio.follows_holdings(found.voting.structure)
  require portfolio.hides_nothing(found.voting.structure)
  require with_them.grows_from(alone(group.members), found.voting)

  spec meets = found.would_report(pooled(group, portfolio), with_them)
  claim (found.group_findings[index].standing == :reportable) == meets
  claim every person, finding in found.findings {
    if meets and group.members.has(person) { finding.standing == :reportable }
  }

  spec stakes = found.group_findings[index].stakes
  if stakes.ownership is some(shares) {
    found.thresholds.ownership.same_meets(
      shares.traced,
      portfolio.of(:company(found.subject)),
      portfolio.units,
    )
  }

  known_meets(found, stakes.votes, :votes, group.members, with_them)
  known_meets(found, stakes.board, :seats, group.members, with_them)
}

// Neither a group nor any of its members is cleared if it could meet a threshold, with any of the
// untraced shares and every undocumented vote, whether none, some or all of the subsidiaries vote
// in their parents.
pub proof fn group_clearing_is_right(
  found: Assessment,
  index: Size,
  portfolio: Portfolio,
  suspension: Suspension,
  with_them: Side,
) {
  require index < found.voting.structure.groups.size

  spec group = found.voting.structure.groups[index]

  require portfolio.people == group.members
  require portfolio.is_possible(), portfolio.follows_holdings(found.voting.structure)
  require suspension.is_of_subsidiaries(found.voting)
  require with_them.grows_under(
    suspension,
    Side { ..alone(group.members), has_undocumented: true },
    found.voting,
  )

  spec meets = found.would_report_under(suspension, pooled(group, portfolio), with_them)
  claim if meets { found.group_findings[index].standing != :cleared }
  claim every person, finding in found.findings {
    if meets and group.members.has(person) { finding.standing != :cleared }
  }

  spec stakes = found.group_findings[index].stakes
  if stakes.ownership is some(shares) {
    found.thresholds.ownership.ceiling_meets(
      shares,
      portfolio.of(:company(found.subject)),
      portfolio.units,
    )
  }

  most_meets(found, stakes.votes, :votes, group.members, suspension, with_them)
  most_meets(found, stakes.board, :seats, group.members, suspension, with_them)
}

// What supports a person's figures.
pub data Support {
  chains: Chains,
  // The rest of their ownership, which comes by chains that aren't listed or by going around
  // circles.
  unlisted: Fraction,
  control: ControlPath,
}

pub fn Assessment.support(self, person: Size, max_chains: Size) -> Support {
  // The chains and the rest add up to the person's whole figure.
  claim every units: Whole {
    is_rest(
      result.unlisted,
      @findings[person].stakes.ownership.traced,
      result.chains.largest,
      units.value,
    )
  }

  var precedents = Precedents()
  @support_after(edit precedents, person, max_chains)
}

// The same, but faster for one person after another. They all have to have the same `max_chains`.
internal fn Assessment.support_after(
  self,
  edit precedents: Precedents,
  person: Size,
  max_chains: Size,
) -> Support {
  claim every units: Whole {
    is_rest(
      result.unlisted,
      @findings[person].stakes.ownership.traced,
      result.chains.largest,
      units.value,
    )
  }

  found = precedents.chains_of(@structure(), person, () => {
    chains.largest(@structure(), @leads_to_subject, person, @subject, max_chains)
  })

  var unlisted = @findings[person].stakes.ownership.traced
  spec figure = unlisted
  for at, chain in found.largest {
    // What's unlisted is what the chains so far have left.
    invariant every units: Whole { is_rest(unlisted, figure, found.largest[..at], units.value) }

    spec before = unlisted
    unlisted = unlisted.minus(chain.share) else panic("ownership includes every chain")
    proof rest_shrinks(before, unlisted, figure, found.largest, at)
  }

  Support { chains: found, unlisted, control: @voting.control_path([person], @subject) }
}

// Whether `rest` is what the chains leave of the figure, if they all come out whole in these units.
pub spec fn is_rest(rest: Fraction, figure: Fraction, listed: [Chain], units: Int) -> Bool {
  if figure.fits(units) and listed.all(chain => chain.share.fits(units)) {
    rest.equals(figure.of(units) - listed.sum(chain => chain.share.of(units)), units)
  }
}

// A member's traced ownership.
pub data MemberShare { person: Size, share: Fraction }

// What supports a group's figures.
pub data GroupSupport {
  // The members who own anything, in the group's order. It's empty if the group pools only control.
  shares: List<MemberShare>,
  control: ControlPath,
}

pub fn Assessment.group_support(self, group: Size) -> GroupSupport {
  // The members' shares add up to the group's whole figure.
  claim if @group_findings[group].stakes.ownership is some(stake) {
    is_total(stake.traced, result.shares, @ownership.breakdown.whole())
  } else {
    result.shares.is_empty()
  }

  entered = @structure().groups[group]
  shares = match entered.pools {
    :everything => shares_of_members(entered.members, @ownership)
    :control => []
  }

  GroupSupport { shares, control: @voting.control_path(entered.members, @subject) }
}

fn shares_of_members(members: [Size], owned: Ownership) -> List<MemberShare> {
  spec units = owned.breakdown.whole()
  claim every each in result { each.share.fits(units) }
  claim result.sum(each => each.share.of(units)) == owned.breakdown.part_of_people(members)

  var shares = List<MemberShare>()
  for at, person in members {
    invariant every each in shares { each.share.fits(units) }
    invariant shares.sum(each => each.share.of(units))
      == owned.breakdown.part_of_people(members[..at])

    share = owned.of_person(person)
    proof share.part_is(units, owned.breakdown.part(:person(person)))
    if not share.is_zero() { shares.push(MemberShare { person, share }) }
  }

  shares
}

// Whether the shares all come out whole in these units, and add up to the figure.
pub spec fn is_total(figure: Fraction, listed: [MemberShare], units: Int) -> Bool {
  listed.all(each => each.share.fits(units))
    and figure.equals(listed.sum(each => each.share.of(units)), units)
}
