// The library's entry point: who has to be declared as an ultimate owner of a company.
part proofs/assessment

import ./chains { Chain, Chains }
import ./control { ControlPath, Voting }
import ./divisors { Whole }
import ./fraction { Fraction }
import ./gaps { Gap }
import ./ownership { Ownership }
import ./portfolio { Portfolio, is_ownership }
import ./possible_control { Deciders, PossibleControl, Prospect }
import ./side { Side, Suspension, alone, is_command, units_of }
import ./structure { Structure }
import ./threshold { Ground, Stake, Stakes, Standing, Thresholds }

pub data Finding { stakes: Stakes, standing: Standing }

fn Finding.is_undecided_on(self, ground: Ground, thresholds: Thresholds) -> Bool {
  @standing is :undecided and thresholds.standing_on(ground, @stakes) is :undecided
}

pub type Assessment {
  pub readonly subject: Size,
  pub readonly thresholds: Thresholds,
  pub readonly ownership: Ownership,
  // One for each of the structure's people, in the same order.
  pub readonly findings: List<Finding>,
  // About anyone who hasn't been entered.
  pub readonly stranger: Finding,
  pub readonly gaps: List<Gap>,
  voting: Voting,
}
  // Each person is judged on all that's traced to them, and on all that's untraced.
  claim every person, finding in @findings {
    finding.stakes.ownership.traced.equals(
      @ownership.split.part(:person(person)),
      @ownership.split.whole.value(),
    ) and finding.stakes.ownership.untraced == @ownership.untraced
  }
  claim every finding in @findings { is_fair(finding, @thresholds) }
  claim @stranger.stakes.ownership.untraced == @ownership.untraced
    and is_fair(@stranger, @thresholds)
  // The figures are those of the structure's holdings.
  claim every person, finding in @findings {
    are_stakes(finding.stakes, [person], @subject, @voting)
  }
  claim are_stakes(@stranger.stakes, [], @subject, @voting)

pub spec fn are_stakes(stakes: Stakes, people: [Size], subject: Size, voting: Voting) -> Bool {
  opaque
  is_ownership(stakes.ownership, people, voting.structure, subject) and any circles: Set<Size> {
    is_command(stakes.votes, :votes, people, circles, subject, voting)
      and is_command(stakes.board, :seats, people, circles, subject, voting)
  }
}

// Someone is reportable exactly when what's traced meets a threshold, and is cleared exactly when
// adding what's untraced would still meet none.
pub spec fn is_fair(finding: Finding, thresholds: Thresholds) -> Bool {
  (finding.standing == :reportable) == thresholds.are_met_by(finding.stakes)
    and (finding.standing == :cleared) == not thresholds.could_be_met_by(finding.stakes)
}

// Fails if `company` isn't one of the structure's companies.
pub fn assess(structure: Structure, company: Str, thresholds: Thresholds) -> Assessment {
  claim if structure.find_company(company) returns _ { succeeds }
  claim if succeeds {
    result.findings.size == structure.people.size and result.thresholds == thresholds
  }

  claim if succeeds {
    identical(result.structure(), structure) and result.subject == structure.find_company(company)
  }

  subject = structure.find_company(company)
  owned = ownership.resolve(structure, subject)
  voting = Voting(structure)
  possible = PossibleControl(voting)

  var findings = List<Finding>(), deciders = Deciders {}
  for person in 0..structure.people.size {
    invariant findings.size == person
    invariant every done, finding in findings {
      are_stakes(finding.stakes, [done], subject, voting)
    }

    shares = owned.stake_of([person])
    findings.push(judge(shares, possible.prospect_of([person]), subject, thresholds, edit deciders))
  }

  no_shares = owned.stake_of([])
  stranger = judge(no_shares, possible.prospect_of([]), subject, thresholds, edit deciders)

  ownership_is_open = stranger.is_undecided_on(:ownership, thresholds)
    or findings.any(finding => finding.is_undecided_on(:ownership, thresholds))
  found_gaps = gaps.find(subject, owned, possible, ownership_is_open, deciders)
  Assessment { subject, thresholds, ownership: owned, findings, stranger, gaps: found_gaps, voting }
}

// If control leaves the person undecided, this also adds what could decide it to `deciders`.
fn judge(
  shares: Stake,
  prospect: Prospect,
  subject: Size,
  thresholds: Thresholds,
  edit deciders: Deciders,
) -> Finding {
  claim result.stakes.ownership == shares and is_fair(result, thresholds)
  claim if subject < prospect.possible.voting.electorates.size {
    prospect.gives(result.stakes.votes, :votes, subject)
      and prospect.gives(result.stakes.board, :seats, subject)
  }

  stakes = Stakes {
    ownership: shares,
    votes: prospect.votes_in(subject),
    board: prospect.seats_in(subject),
  }

  finding = Finding { stakes, standing: thresholds.standing(stakes) }
  if finding.is_undecided_on(:votes, thresholds) or finding.is_undecided_on(:board, thresholds) {
    prospect.add_deciders(subject, thresholds, edit deciders)
  }

  finding
}

// The structure as it was assessed, for the names of the people and the companies.
pub fn Assessment.structure(self) -> read Structure { @voting.structure }

// The people who have this standing, as positions in the structure's `people`.
pub fn Assessment.people(self, standing: Standing) -> List<Size> {
  claim every person in result { person < @findings.size }
  claim every person, finding in @findings { result.has(person) == (finding.standing == standing) }
  claim every next in 1..result.size { result[next - 1] < result[next] }

  var people = List<Size>()
  for person, finding in @findings {
    if finding.standing == standing { people.push(person) }
  }

  people
}

// Whether the list of reportable people would stay the same, whoever is behind what's untraced.
pub fn Assessment.is_final(self) -> Bool {
  // It's final exactly when everyone who could meet a threshold is known to, and has been entered.
  claim result
    == (not @thresholds.could_be_met_by(@stranger.stakes) and every finding in @findings {
      @thresholds.are_met_by(finding.stakes) or not @thresholds.could_be_met_by(finding.stakes)
    })

  @stranger.standing is :cleared and @findings.all(finding => finding.standing is not :undecided)
}

pub spec fn Assessment.finding_of(self, person: Size?) -> Finding {
  if person is some(index) { @findings.get(index) else @stranger } else { @stranger }
}

// Someone who hasn't been entered is none of the structure's people.
pub spec fn just(person: Size?) -> [Size] {
  if person is some(index) { [index] } else { [] }
}

// Whether someone who owned this much, and had this side with them, would meet a threshold.
internal spec fn Assessment.would_report(self, portfolio: Portfolio, with_them: Side) -> Bool {
  electorate = @voting.electorates.get(@subject) else return false
  @thresholds.ownership.is_met_at(portfolio.of(:company(@subject)), portfolio.units)
    or @thresholds.votes.is_met_at(with_them.count(electorate, :votes), units_of(electorate))
    or @thresholds.board.is_met_at(with_them.count(electorate, :seats), units_of(electorate))
}

// The same, if some votes were suspended. Where none are left, nobody meets a threshold on votes.
internal spec fn Assessment.would_report_under(
  self,
  suspension: Suspension,
  portfolio: Portfolio,
  with_them: Side,
) -> Bool {
  electorate = @voting.electorates.get(@subject) else return false
  votes = with_them.tally(suspension.in_company(@subject), electorate, :votes)
  seats = with_them.tally(suspension.in_company(@subject), electorate, :seats)
  @thresholds.ownership.is_met_at(portfolio.of(:company(@subject)), portfolio.units)
    or (votes.out_of > 0 and @thresholds.votes.is_met_at(votes.count, votes.out_of))
    or @thresholds.board.is_met_at(seats.count, seats.out_of)
}

// Someone is reported exactly when their documented holdings, by every route, meet a threshold.
pub proof fn reporting_is_right(
  found: Assessment,
  person: Size?,
  portfolio: Portfolio,
  with_them: Side,
) {
  require portfolio.people == just(person)
  require (person else 0) < found.findings.size or person is none
  require portfolio.units > 0, portfolio.follows_holdings(found.voting.structure)
  require portfolio.hides_nothing(found.voting.structure)
  require with_them.grows_from(alone(just(person)), found.voting)

  claim (found.finding_of(person).standing == :reportable)
    == found.would_report(portfolio, with_them)

  spec stakes = found.finding_of(person).stakes
  found.thresholds.ownership.same_meets(
    stakes.ownership.traced,
    portfolio.of(:company(found.subject)),
    portfolio.units,
  )
  known_meets(found, person, with_them, :votes)
  known_meets(found, person, with_them, :seats)
}

// A cleared person meets no threshold, however much of the untraced shares is theirs, and even if
// they have every undocumented vote, whether none, some or all of the subsidiaries vote in their
// parents.
pub proof fn clearing_is_right(
  found: Assessment,
  person: Size?,
  portfolio: Portfolio,
  suspension: Suspension,
  with_them: Side,
) {
  require portfolio.people == just(person)
  require (person else 0) < found.findings.size or person is none
  require portfolio.is_possible(), portfolio.follows_holdings(found.voting.structure)
  require suspension.is_of_subsidiaries(found.voting)
  require with_them.grows_under(
    suspension,
    Side { ..alone(just(person)), has_undocumented: true },
    found.voting,
  )

  claim if found.finding_of(person).standing == :cleared {
    not found.would_report_under(suspension, portfolio, with_them)
  }

  spec stakes = found.finding_of(person).stakes
  found.thresholds.ownership.ceiling_meets(
    stakes.ownership,
    portfolio.of(:company(found.subject)),
    portfolio.units,
  )
  most_meets(found, person, suspension, with_them, :votes)
  most_meets(found, person, suspension, with_them, :seats)
}

// What supports a person's figures.
pub data Support {
  chains: Chains,
  // The rest of their ownership, which comes by chains that aren't listed or by going around
  // circles.
  unlisted: Fraction,
  control: ControlPath,
}

pub fn Assessment.support(self, person: Size, max_chains: Size) -> Support {
  // The chains and the rest add up to the person's whole figure.
  claim every units: Whole {
    is_rest(
      result.unlisted,
      @findings[person].stakes.ownership.traced,
      result.chains.largest,
      units.value,
    )
  }

  found = chains.largest(@structure(), person, @subject, max_chains)
  var unlisted = @findings[person].stakes.ownership.traced
  spec figure = unlisted
  for at, chain in found.largest {
    // What's unlisted is what the chains so far have left.
    invariant every units: Whole { is_rest(unlisted, figure, found.largest[..at], units.value) }

    spec before = unlisted
    unlisted = unlisted.minus(chain.share) else panic("ownership includes every chain")
    proof rest_shrinks(before, unlisted, figure, found.largest, at)
  }

  Support { chains: found, unlisted, control: @voting.control_path([person], @subject) }
}

// Whether `rest` is what the chains leave of the figure, if they all come out whole in these units.
pub spec fn is_rest(rest: Fraction, figure: Fraction, listed: [Chain], units: Int) -> Bool {
  if figure.fits(units) and listed.all(chain => chain.share.fits(units)) {
    rest.equals(figure.of(units) - listed.sum(chain => chain.share.of(units)), units)
  }
}
