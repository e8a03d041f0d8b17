// The library's entry point: who has to be declared as an ultimate owner of a company.
//
// guarantees.stet proves that the right people are reported and cleared, and support.stet gives the
// paths behind their figures.
part guarantees, support, proofs/assessment

import ./chains { Chain, ChainFinder, Chains }
import ./control { ControlPath, Voting }
import ./deciders { Deciders }
import ./divisors { Whole }
import ./finding {
  Finding, GroupFinding, are_group_stakes, are_stakes, as_person, is_added_up, is_fair,
  is_fair_to_group, judge, standing_in_groups, through_groups,
}
import ./fraction { Fraction }
import ./gaps { Gap }
import ./ownership { Ownership }
import ./portfolio { Portfolio }
import ./possible_control { PossibleControl }
import ./side { Side, Suspension, alone, is_command, units_of }
import ./structure { Group, Structure }
import ./threshold { Stake, Standing, Thresholds }

pub type Assessment {
  pub readonly subject: Size,
  pub readonly thresholds: Thresholds,
  pub readonly ownership: Ownership,
  // One for each of the structure's people, in the same order.
  pub readonly findings: List<Finding>,
  // One for each of the structure's groups, in the same order.
  pub readonly group_findings: List<GroupFinding>,
  // About anyone who hasn't been entered.
  pub readonly stranger: Finding,
  pub readonly gaps: List<Gap>,
  voting: Voting,
}
  // Each person is judged on all that's traced to them, and on all that's untraced.
  claim every person, finding in @findings {
    finding.stakes.ownership.traced.equals(
      @ownership.breakdown.part(:person(person)),
      @ownership.breakdown.whole(),
    ) and finding.stakes.ownership.untraced == @ownership.untraced
  }
  claim @group_findings.size == @voting.structure.groups.size
  claim every index, finding in @group_findings {
    group = @voting.structure.groups[index]
    is_added_up(finding.stakes, group.members, group.pools, @ownership)
  }
  claim every finding in @group_findings { is_fair_to_group(finding, @thresholds) }
  claim every person, finding in @findings {
    is_fair(finding, through_groups(person, @voting.structure.groups, @group_findings), @thresholds)
  }
  claim @stranger.stakes.ownership.untraced == @ownership.untraced
    and is_fair(@stranger, :cleared, @thresholds)
  // The figures are those of the structure's holdings.
  claim every person, finding in @findings {
    are_stakes(finding.stakes, [person], @subject, @voting)
  }
  claim are_stakes(@stranger.stakes, [], @subject, @voting)
  claim every index, finding in @group_findings {
    group = @voting.structure.groups[index]
    are_group_stakes(finding.stakes, group.members, group.pools, @subject, @voting)
  }

// Fails if `company` isn't one of the structure's companies.
pub fn assess(structure: Structure, company: Str, thresholds: Thresholds) -> Assessment {
  claim if structure.find_company(company) returns _ { succeeds }
  claim if succeeds {
    result.findings.size == structure.people.size and result.thresholds == thresholds
  }

  claim if succeeds {
    identical(result.structure(), structure) and result.subject == structure.find_company(company)
  }

  subject = structure.find_company(company)
  owned = ownership.resolve(structure, subject)
  voting = Voting(structure, subject)
  possible = PossibleControl(voting)

  group_findings = structure.groups.map(group => {
    judge(possible.prospect_of(group.members), group.pools, owned, subject, thresholds)
  })

  var findings = List<Finding>(), deciders = Deciders(possible, subject, thresholds)
  for person in 0..structure.people.size {
    invariant findings.size == person
    invariant every done, finding in findings {
      are_stakes(finding.stakes, [done], subject, voting)
    }

    prospect = possible.prospect_of([person])
    own = judge(prospect, :everything, owned, subject, thresholds)
    prove owned.breakdown.part_of_people([person]) == owned.breakdown.part(:person(person))
    in_groups = standing_in_groups(person, structure, group_findings)
    deciders.add_person(own, in_groups, prospect)
    findings.push(as_person(own, in_groups))
  }

  anyone = possible.prospect_of([])
  of_anyone = judge(anyone, :everything, owned, subject, thresholds)
  deciders.add_person(of_anyone, :cleared, anyone)
  for index, group in structure.groups {
    deciders.add_group(group, group_findings[index], findings)
  }

  found_gaps =
    gaps.find(owned, possible, (cause, share) => deciders.could_change_list(cause, share))
  Assessment {
    subject,
    thresholds,
    ownership: owned,
    findings,
    group_findings,
    stranger: as_person(of_anyone, :cleared),
    gaps: found_gaps,
    voting,
  }
}

// The structure as it was assessed, for the names of the people and the companies.
pub fn Assessment.structure(self) -> read Structure { @voting.structure }

// The people who have this standing, as positions in the structure's `people`.
pub fn Assessment.people(self, standing: Standing) -> List<Size> {
  claim every person in result { person < @findings.size }
  claim every person, finding in @findings { result.has(person) == (finding.standing == standing) }
  claim every next in 1..result.size { result[next - 1] < result[next] }

  var people = List<Size>()
  for person, finding in @findings {
    if finding.standing == standing { people.push(person) }
  }

  people
}

// Whether the list of reportable people would stay the same, whoever is behind what's untraced.
pub fn Assessment.is_final(self) -> Bool {
  // It's final exactly when everyone who could meet a threshold, alone or in a group, is known to
  // in one of those ways, and has been entered.
  claim result
    == (not @thresholds.could_be_met_by(@stranger.stakes) and every person, finding in @findings {
      @thresholds.are_met_by(finding.stakes)
        or @in_groups(person) == :reportable
        or (not @thresholds.could_be_met_by(finding.stakes) and @in_groups(person) == :cleared)
    })

  @stranger.standing is :cleared and @findings.all(finding => finding.standing is not :undecided)
}

// Anyone who hasn't been entered is in no group.
pub spec fn Assessment.in_groups(self, person: Size?) -> Standing {
  index = person else return :cleared
  through_groups(index, @voting.structure.groups, @group_findings)
}
