// The paths behind a person's or a group's figures.
part of assessment

// What supports a person's figures.
pub data Support {
  chains: Chains,
  // The rest of their ownership, which comes by chains that aren't listed or by going around
  // circles.
  unlisted: Fraction,
  control: ControlPath,
}

// Whether the chains and the rest add up to the whole figure.
internal spec fn Support.accounts_for(self, figure: Fraction) -> Bool {
  every units: Whole { is_rest(@unlisted, figure, @chains.largest, units.value) }
}

pub fn Assessment.support(self, person: Size, max_chains: Size) -> Support {
  claim result.accounts_for(@findings[person].stakes.ownership.traced)

  var supports = Supports(self, max_chains)
  supports.of(person)
}

// Gives the support of one person after another, which is faster than asking for each afresh.
internal type Supports { internal readonly assessed: read Assessment, finder: ChainFinder }

internal fn Supports.new(assessed: Assessment, max_chains: Size) -> Supports {
  above_by_shares = assessed.ownership.above_by_shares
  Supports {
    assessed,
    finder: ChainFinder(assessed.structure(), assessed.subject, above_by_shares, max_chains),
  }
}

internal fn Supports.of(edit self, person: Size) -> Support {
  claim result.accounts_for((old @assessed).findings[person].stakes.ownership.traced)

  found = @finder.chains_of(person)
  var unlisted = @assessed.findings[person].stakes.ownership.traced
  spec figure = unlisted
  for at, chain in found.largest {
    // What's unlisted is what the chains so far have left.
    invariant every units: Whole { is_rest(unlisted, figure, found.largest[..at], units.value) }

    spec before = unlisted
    unlisted = unlisted.minus(chain.share) else panic("ownership includes every chain")
    proof rest_shrinks(before, unlisted, figure, found.largest, at)
  }

  Support {
    chains: found,
    unlisted,
    control: @assessed.voting.control_path([person], @assessed.subject),
  }
}

// Whether `rest` is what the chains leave of the figure, if they all come out whole in these units.
pub spec fn is_rest(rest: Fraction, figure: Fraction, listed: [Chain], units: Int) -> Bool {
  if figure.fits(units) and listed.all(chain => chain.share.fits(units)) {
    rest.equals(figure.of(units) - listed.sum(chain => chain.share.of(units)), units)
  }
}

// A member's traced ownership.
pub data MemberShare { person: Size, share: Fraction }

// What supports a group's figures.
pub data GroupSupport {
  // The members who own anything, in the group's order. It's empty if the group pools only control.
  shares: List<MemberShare>,
  control: ControlPath,
}

pub fn Assessment.group_support(self, group: Size) -> GroupSupport {
  // The members' shares add up to the group's whole figure.
  claim if @group_findings[group].stakes.ownership is some(stake) {
    is_total(stake.traced, result.shares, @ownership.breakdown.whole())
  } else {
    result.shares.is_empty()
  }

  entered = @structure().groups[group]
  shares = match entered.pools {
    :everything => shares_of_members(entered.members, @ownership)
    :control => []
  }

  GroupSupport { shares, control: @voting.control_path(entered.members, @subject) }
}

fn shares_of_members(members: [Size], owned: Ownership) -> List<MemberShare> {
  spec units = owned.breakdown.whole()
  claim every each in result { each.share.fits(units) }
  claim result.sum(each => each.share.of(units)) == owned.breakdown.part_of_people(members)

  var shares = List<MemberShare>()
  for at, person in members {
    invariant every each in shares { each.share.fits(units) }
    invariant shares.sum(each => each.share.of(units))
      == owned.breakdown.part_of_people(members[..at])

    share = owned.of_person(person)
    proof share.part_is(units, owned.breakdown.part(:person(person)))
    if not share.is_zero() { shares.push(MemberShare { person, share }) }
  }

  shares
}

// Whether the shares all come out whole in these units, and add up to the figure.
pub spec fn is_total(figure: Fraction, listed: [MemberShare], units: Int) -> Bool {
  listed.all(each => each.share.fits(units))
    and figure.equals(listed.sum(each => each.share.of(units)), units)
}
