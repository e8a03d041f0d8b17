// The library's entry point: who has to be declared as an ultimate owner of a company.
import ./chains { Chains }
import ./control { ControlPath, Voting }
import ./fraction { Fraction }
import ./gaps { Gap }
import ./ownership { Ownership }
import ./portfolio { is_ownership }
import ./possible_control { Deciders, PossibleControl, Prospect }
import ./side { is_command }
import ./structure { Structure }
import ./threshold { Ground, Stake, Stakes, Standing, Thresholds }

pub data Finding { stakes: Stakes, standing: Standing }

fn Finding.is_undecided_on(self, ground: Ground, thresholds: Thresholds) -> Bool {
  @standing is :undecided and thresholds.standing_on(ground, @stakes) is :undecided
}

pub type Assessment {
  pub readonly subject: Size,
  pub readonly thresholds: Thresholds,
  pub readonly ownership: Ownership,
  // One for each of the structure's people, in the same order.
  pub readonly findings: List<Finding>,
  // About anyone who hasn't been entered.
  pub readonly stranger: Finding,
  pub readonly gaps: List<Gap>,
  voting: Voting,
}
  // Each person is judged on all that's traced to them, and on all that's untraced.
  claim every person, finding in @findings {
    finding.stakes.ownership.traced.equals(
      @ownership.split.part(:person(person)),
      @ownership.split.whole.value(),
    ) and finding.stakes.ownership.untraced == @ownership.untraced
  }
  claim every finding in @findings { is_fair(finding, @thresholds) }
  claim @stranger.stakes.ownership.untraced == @ownership.untraced
    and is_fair(@stranger, @thresholds)
  // The figures are those of the structure's holdings.
  claim every person, finding in @findings { are_stakes(finding.stakes, person, @subject, @voting) }
  claim are_stakes(@stranger.stakes, none, @subject, @voting)

pub spec fn are_stakes(stakes: Stakes, person: Size?, subject: Size, voting: Voting) -> Bool {
  opaque
  is_ownership(stakes.ownership, person, voting.structure, subject) and any circles: Set<Size> {
    is_command(stakes.votes, :votes, person, circles, subject, voting)
      and is_command(stakes.board, :seats, person, circles, subject, voting)
  }
}

// Someone is reportable exactly when what's traced meets a threshold, and is cleared exactly when
// adding what's untraced would still meet none.
pub spec fn is_fair(finding: Finding, thresholds: Thresholds) -> Bool {
  (finding.standing == :reportable) == thresholds.are_met_by(finding.stakes)
    and (finding.standing == :cleared) == not thresholds.could_be_met_by(finding.stakes)
}

// Fails if `company` isn't one of the structure's companies.
pub fn assess(structure: Structure, company: Str, thresholds: Thresholds) -> Assessment {
  claim if succeeds {
    result.findings.size == structure.people.size and result.thresholds == thresholds
  }

  claim if succeeds {
    identical(result.structure(), structure) and result.subject == structure.find_company(company)
  }

  subject = structure.find_company(company)
  owned = ownership.resolve(structure, subject)
  voting = Voting(structure)
  possible = PossibleControl(voting)

  var findings = List<Finding>(), deciders = Deciders {}
  for person in 0..structure.people.size {
    invariant findings.size == person
    invariant every done, finding in findings { are_stakes(finding.stakes, done, subject, voting) }

    shares = owned.stake_of(person)
    findings.push(judge(shares, possible.prospect_of(person), subject, thresholds, edit deciders))
  }

  no_shares = owned.stake_of(none)
  stranger = judge(no_shares, possible.prospect_of_stranger(), subject, thresholds, edit deciders)

  ownership_is_open = stranger.is_undecided_on(:ownership, thresholds)
    or findings.any(finding => finding.is_undecided_on(:ownership, thresholds))
  found_gaps = gaps.find(subject, owned, possible, ownership_is_open, deciders)
  Assessment { subject, thresholds, ownership: owned, findings, stranger, gaps: found_gaps, voting }
}

// If control leaves the person undecided, this also adds what could decide it to `deciders`.
fn judge(
  shares: Stake,
  prospect: Prospect,
  subject: Size,
  thresholds: Thresholds,
  edit deciders: Deciders,
) -> Finding {
  claim result.stakes.ownership == shares and is_fair(result, thresholds)
  claim if subject < prospect.possible.voting.electorates.size {
    prospect.gives(result.stakes.votes, :votes, subject)
      and prospect.gives(result.stakes.board, :seats, subject)
  }

  stakes = Stakes {
    ownership: shares,
    votes: prospect.votes_in(subject),
    board: prospect.seats_in(subject),
  }

  finding = Finding { stakes, standing: thresholds.standing(stakes) }
  if finding.is_undecided_on(:votes, thresholds) or finding.is_undecided_on(:board, thresholds) {
    prospect.add_deciders(subject, thresholds, edit deciders)
  }

  finding
}

// The structure as it was assessed, for the names of the people and the companies.
pub fn Assessment.structure(self) -> read Structure { @voting.structure }

// The people who have this standing, as positions in the structure's `people`.
pub fn Assessment.people(self, standing: Standing) -> List<Size> {
  claim every person in result { person < @findings.size }
  claim every person, finding in @findings { result.has(person) == (finding.standing == standing) }
  claim every next in 1..result.size { result[next - 1] < result[next] }

  var people = List<Size>()
  for person, finding in @findings {
    if finding.standing == standing { people.push(person) }
  }

  people
}

// Whether the list of reportable people would stay the same, whoever is behind what's untraced.
pub fn Assessment.is_final(self) -> Bool {
  // It's final exactly when everyone who could meet a threshold is known to, and has been entered.
  claim result
    == (not @thresholds.could_be_met_by(@stranger.stakes) and every finding in @findings {
      @thresholds.are_met_by(finding.stakes) or not @thresholds.could_be_met_by(finding.stakes)
    })

  @stranger.standing is :cleared and @findings.all(finding => finding.standing is not :undecided)
}

// What supports a person's figures.
pub data Support {
  chains: Chains,
  // The rest of their ownership, which comes by chains that aren't listed or by going around
  // circles.
  unlisted: Fraction,
  control: ControlPath,
}

pub fn Assessment.support(self, person: Size, max_chains: Size) -> Support {
  found = chains.largest(@structure(), person, @subject, max_chains)
  var unlisted = @findings[person].stakes.ownership.traced
  for chain in found.largest {
    unlisted = unlisted.minus(chain.share) else panic("ownership includes every chain")
  }

  Support { chains: found, unlisted, control: @voting.control_path(person, @subject) }
}
