// Imports the library by name, and so sees only what another project would.
import owners {
  EntryError, Fraction, Gap, GroupStakes, MemberShare, Rights, Stake, Stakes, Structure, Threshold,
  Thresholds, assess,
}

fn thresholds() -> Thresholds {
  quarter = Threshold { comparison: :more_than, level: Fraction(1, 4) }
  half = Threshold { comparison: :more_than, level: Fraction(1, 2) }
  Thresholds { ownership: quarter, votes: quarter, board: half }
}

test "another project can enter a case, and read the people, their paths and the gaps" {
  var entered = Structure()
  entered.add_person("Ann")
  entered.add_company("Acme")
  entered.add_company("Holdco")
  entered.add_holding("Holdco", "Acme", Rights.ordinary(Fraction(1, 2)))
  entered.add_holding("Ann", "Holdco", Rights.ordinary(Fraction.one()))

  found = assess(entered, "Acme", thresholds())
  expect found.people(:reportable) == [0] and not found.is_final()
  expect found.findings[0].stakes.votes.traced == Fraction(1, 2)
  expect found.ownership.untraced == Fraction(1, 2)
  expect found.gaps
    == [Gap { cause: :undocumented(0), ownership: Fraction(1, 2), could_change_list: true }]

  support = found.support(0, 10)
  expect support.chains.largest[0].companies == [1, 0]
  expect support.control.steps.map(step => step.company) == [1]
}

test "another project can read which subsidiaries hold votes in their parent" {
  var entered = Structure()
  entered.add_person("Ann")
  entered.add_company("Acme")
  entered.add_company("Sub")
  entered.add_holding("Ann", "Acme", Rights.ordinary(Fraction(9, 10)))
  entered.add_holding("Sub", "Acme", Rights.ordinary(Fraction(1, 10)))
  entered.add_holding("Acme", "Sub", Rights.ordinary(Fraction.one()))

  expect assess(entered, "Acme", thresholds()).gaps.map(gap => gap.cause)
    == [:voting_subsidiaries(0, [1], Fraction(1, 10))]
}

test "another project can enter a group, and read its finding and its paths" {
  var entered = Structure()
  for name in ["Ann", "Bob", "Cy"] { entered.add_person(name) }
  for name in ["Acme", "Holdco"] { entered.add_company(name) }
  entered.add_holding("Holdco", "Acme", Rights.ordinary(Fraction(2, 5)))
  entered.add_holding("Ann", "Holdco", Rights.ordinary(Fraction(1, 2)))
  entered.add_holding("Bob", "Holdco", Rights.ordinary(Fraction(1, 4)))
  entered.add_group("Family", ["Bob", "Cy", "Ann"], :everything)
  entered.add_group("Pact", ["Ann", "Bob"], :control)

  found = assess(entered, "Acme", thresholds())
  expect found.people(:reportable) == [0, 1, 2] and entered.groups_of(2) == [0]
  expect found.group_findings.map(finding => finding.standing) == [:reportable, :reportable]
  expect found.group_findings[0].stakes.ownership?.traced == Fraction(3, 10)
  expect found.group_findings[1].stakes.ownership is none

  expect found.group_support(0).shares == [
    MemberShare { person: 1, share: Fraction(1, 10) },
    MemberShare { person: 0, share: Fraction(1, 5) },
  ]
  expect found.group_support(1).shares.is_empty()
  expect found.group_support(1).control.steps.map(step => step.company) == [1]
}

test "another project can assess one structure for two subjects" {
  var entered = Structure()
  entered.add_person("Ann")
  for name in ["Acme", "Beta"] { entered.add_company(name) }
  entered.add_holding("Ann", "Acme", Rights.ordinary(Fraction(3, 5)))
  entered.add_holding("Acme", "Beta", Rights.ordinary(Fraction(3, 10)))

  acme = assess(entered, "Acme", thresholds())
  expect acme.people(:reportable) == [0]
  expect acme.findings[0].stakes.ownership.traced == Fraction(3, 5)
  expect acme.findings[0].stakes.votes.traced == Fraction(3, 5)
  expect acme.support(0, 10).control.steps.is_empty()
  expect acme.gaps
    == [Gap { cause: :undocumented(0), ownership: Fraction(2, 5), could_change_list: true }]

  beta = assess(entered, "Beta", thresholds())
  expect beta.people(:reportable) == [0]
  expect beta.findings[0].stakes.ownership.traced == Fraction(9, 50)
  expect beta.findings[0].stakes.votes.traced == Fraction(3, 10)
  expect beta.support(0, 10).control.steps.map(step => step.company) == [0]
  expect beta.gaps == [
    Gap { cause: :undocumented(1), ownership: Fraction(7, 10), could_change_list: true },
    Gap { cause: :undocumented(0), ownership: Fraction(3, 25), could_change_list: true },
  ]
}

test "another project can judge figures of its own" {
  nothing = Stake { traced: Fraction.zero(), untraced: Fraction.zero() }
  doubtful = Stake { traced: Fraction(1, 5), untraced: Fraction(1, 5) }
  enough = Stake { traced: Fraction(3, 5), untraced: Fraction.zero() }

  stakes = Stakes { ownership: enough, votes: doubtful, board: nothing }
  expect thresholds().standing(stakes) is :reportable
  expect thresholds().standing_on(:votes, stakes) is :undecided and stakes.on(:board) == nothing

  of_pact = GroupStakes { ownership: none, votes: doubtful, board: nothing }
  expect thresholds().group_standing(of_pact) is :undecided and of_pact.on(:ownership) is none
}

test "another project can tell why a case was refused" {
  expect assess(Structure(), "Acme", thresholds()) fails EntryError.unknown_name("Acme")
}
