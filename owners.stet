// Works out who must be declared as a company's ultimate owner. This is all that another project
// can import.
pub module

import ./src/assessment
import ./src/chains
import ./src/control
import ./src/electorate
import ./src/finding
import ./src/fraction
import ./src/gaps
import ./src/ownership
import ./src/structure
import ./src/threshold

// What's entered.
pub type Structure = structure.Structure
pub type Company = structure.Company
pub type Group = structure.Group
pub type Pooling = structure.Pooling
pub type Party = structure.Party
pub type Rights = structure.Rights
pub type EntryError = structure.EntryError
pub type Fraction = fraction.Fraction
pub type Thresholds = threshold.Thresholds
pub type Threshold = threshold.Threshold
pub type Comparison = threshold.Comparison

// What's found.
pub type Assessment = assessment.Assessment
pub type Finding = finding.Finding
pub type GroupFinding = finding.GroupFinding
pub type Standing = threshold.Standing
pub type Ground = threshold.Ground
pub type Stakes = threshold.Stakes
pub type GroupStakes = threshold.GroupStakes
pub type Stake = threshold.Stake
pub type Ownership = ownership.Ownership
pub type ClosedCircle = ownership.ClosedCircle
pub type Gap = gaps.Gap
pub type Cause = gaps.Cause

// The paths behind a person's or a group's figures.
pub type Support = assessment.Support
pub type GroupSupport = assessment.GroupSupport
pub type MemberShare = assessment.MemberShare
pub type Chains = chains.Chains
pub type Chain = chains.Chain
pub type ControlPath = control.ControlPath
pub type Command = control.Command
pub type Power = electorate.Power

// Fails if `company` isn't one of the structure's companies.
pub fn assess(entered: Structure, company: Str, thresholds: Thresholds) -> Assessment
    fails EntryError {
  assessment.assess(entered, company, thresholds)
}
