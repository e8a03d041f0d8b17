// Judges people and groups. There's one rule for both, since a person is judged as a group of one
// that pools everything, and anyone who hasn't been entered as a group of none.
import ./control { Voting }
import ./ownership { Ownership }
import ./portfolio { is_ownership }
import ./possible_control { Prospect }
import ./side { is_command }
import ./structure { Group, Pooling, Structure }
import ./threshold { GroupStakes, Stakes, Standing, Thresholds, stronger }

// The figures are the person's own, but the standing takes in their groups too.
pub data Finding { stakes: Stakes, standing: Standing }

pub data GroupFinding { stakes: GroupStakes, standing: Standing }

// Judges the prospect's people together, on what they pool.
pub fn judge(
  prospect: Prospect,
  pools: Pooling,
  owned: Ownership,
  subject: Size,
  thresholds: Thresholds,
) -> GroupFinding {
  spec voting = prospect.possible.voting
  claim is_added_up(result.stakes, prospect.people, pools, owned)
    and is_fair_to_group(result, thresholds)
  claim if owned.is_of(voting.structure, subject) {
    are_group_stakes(result.stakes, prospect.people, pools, subject, voting)
  }

  stakes = GroupStakes {
    ownership: match pools {
      :everything => owned.stake_of(prospect.people)
      :control => none
    },
    votes: prospect.votes_in(subject),
    board: prospect.seats_in(subject),
  }

  GroupFinding { stakes, standing: thresholds.group_standing(stakes) }
}

// Takes what `judge` found of a person on their own, and what their groups make of them.
pub fn as_person(take own: GroupFinding, in_groups: Standing) -> Finding {
  proved require own.stakes.ownership is not none
  claim (old own).stakes.ownership == result.stakes.ownership
  claim result.stakes.votes == (old own).stakes.votes
    and result.stakes.board == (old own).stakes.board
  claim result.standing == stronger((old own).standing, in_groups)

  GroupStakes { ownership, votes, board } = take own.stakes
  shares = ownership else panic("a person pools everything")
  Finding {
    stakes: Stakes { ownership: shares, votes, board },
    standing: stronger(own.standing, in_groups),
  }
}

pub fn standing_in_groups(
  person: Size,
  structure: Structure,
  findings: [GroupFinding],
) -> Standing {
  claim result == through_groups(person, structure.groups, findings)

  var standing = Standing.cleared
  theirs = structure.groups_of(person)
  for at, group in theirs {
    invariant (standing == :reportable)
      == any done in theirs[..at] { findings.get(done)?.standing == :reportable }
    invariant (standing == :cleared)
      == every done in theirs[..at] { findings.get(done)?.standing == :cleared }

    standing = stronger(standing, findings[group].standing)
  }

  standing
}

pub spec fn are_stakes(stakes: Stakes, people: [Size], subject: Size, voting: Voting) -> Bool {
  opaque
  is_ownership(stakes.ownership, people, voting.structure, subject) and any circles: Set<Size> {
    is_command(stakes.votes, :votes, people, circles, subject, voting)
      and is_command(stakes.board, :seats, people, circles, subject, voting)
  }
}

// A group that pools everything has each member's part once, and what's untraced once.
pub spec fn is_added_up(
  stakes: GroupStakes,
  members: [Size],
  pools: Pooling,
  owned: Ownership,
) -> Bool {
  shares = stakes.ownership else return pools == :control
  pools == :everything
    and shares.traced.equals(owned.breakdown.part_of_people(members), owned.breakdown.whole())
    and shares.untraced == owned.untraced
}

// A group's figures are those of one person with all its members' holdings.
pub spec fn are_group_stakes(
  stakes: GroupStakes,
  members: [Size],
  pools: Pooling,
  subject: Size,
  voting: Voting,
) -> Bool {
  opaque
  has_ownership = if stakes.ownership is some(shares) {
    pools == :everything and is_ownership(shares, members, voting.structure, subject)
  } else {
    pools == :control
  }

  has_ownership and any circles: Set<Size> {
    is_command(stakes.votes, :votes, members, circles, subject, voting)
      and is_command(stakes.board, :seats, members, circles, subject, voting)
  }
}

// Someone is reportable exactly when what's traced meets a threshold, or a group makes them so.
// They're cleared exactly when adding what's untraced would still meet none, and their groups clear
// them too.
pub spec fn is_fair(finding: Finding, in_groups: Standing, thresholds: Thresholds) -> Bool {
  (finding.standing == :reportable)
      == (thresholds.are_met_by(finding.stakes) or in_groups == :reportable)
    and (finding.standing == :cleared)
      == (not thresholds.could_be_met_by(finding.stakes) and in_groups == :cleared)
}

pub spec fn is_fair_to_group(finding: GroupFinding, thresholds: Thresholds) -> Bool {
  (finding.standing == :reportable) == thresholds.are_met_by_group(finding.stakes)
    and (finding.standing == :cleared) == not thresholds.could_be_met_by_group(finding.stakes)
}

// What a person's groups make of them. With no groups, that's cleared.
pub spec fn through_groups(person: Int, groups: [Group], findings: [GroupFinding]) -> Standing {
  if has_group(person, :reportable, groups, findings) { return :reportable }
  if has_group(person, :undecided, groups, findings) { :undecided } else { :cleared }
}

pub spec fn has_group(
  person: Int,
  standing: Standing,
  groups: [Group],
  findings: [GroupFinding],
) -> Bool {
  any index, group in groups {
    group.members.has(person) and findings.get(index)?.standing == standing
  }
}
