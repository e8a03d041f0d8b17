// Decides which gaps could change the list. A gap could if, alone or with others, it could make
// someone reportable who's undecided, on their own or through a group.
//
// For ownership that's simple. If anyone is undecided by it, every gap that has some could, since
// the others could bring their figure just short. For control, it takes a search upward from the
// subject. That may name a gap that can't decide anything, since ruling out every combination is a
// subset-sum problem, but it never misses one that can.
import ./electorate { Power }
import ./finding { Finding, GroupFinding }
import ./fraction { Fraction }
import ./gaps { Cause }
import ./possible_control { PossibleControl, Prospect }
import ./structure { Group, as_parties }
import ./subsidiaries { Families, Family, family_of }
import ./threshold { Standing, Threshold, Thresholds }

// What could decide whether any of the people and groups that have been added is reportable. They
// may be added in any order.
pub type Deciders {
  possible: read PossibleControl,
  subject: Size,
  thresholds: read Thresholds,
  families: Families,
  // For each company, the companies in its electorate. There may be far more people.
  corporate_holders: List<List<(Size, Power)>>,
  ownership_is_open: Bool = false,
  // The companies whose undocumented votes, whose place in a circle, and whose subsidiaries' votes
  // could decide.
  by_votes: Set<Size> = Set(),
  by_circle: Set<Size> = Set(),
  by_subsidiaries: Set<Size> = Set(),
}

pub fn Deciders.new(possible: PossibleControl, subject: Size, thresholds: Thresholds) -> Deciders {
  Deciders {
    possible,
    subject,
    thresholds,
    families: Families(possible.voting.structure),
    corporate_holders: possible.voting.electorates.map(electorate => electorate.companies()),
  }
}

// `share` is how much of the subject is behind the gap.
pub fn Deciders.could_change_list(self, cause: Cause, share: Fraction) -> Bool {
  match cause {
    :undocumented(company) => (@ownership_is_open and not share.is_zero()) or @by_votes.has(company)
    :closed_circle(_) => @ownership_is_open
    :self_controlling_circle(members) => members.any(member => @by_circle.has(member))
    :voting_subsidiaries(parent, _, _) => @by_subsidiaries.has(parent)
  }
}

// Takes a person's own finding, which keeps no gap open if a group has made them reportable. It
// also takes the prospect that they were judged on, since working that out again is slow.
pub fn Deciders.add_person(edit self, own: GroupFinding, in_groups: Standing, prospect: Prospect) {
  if in_groups is :reportable { return }
  doubt = doubt_in(own, @thresholds)
  if doubt.on_ownership { @ownership_is_open = true }
  if doubt.on_control { @add_control(prospect) }
}

// A group only keeps a gap open if it could still add someone to the list.
pub fn Deciders.add_group(edit self, group: Group, finding: GroupFinding, people: [Finding]) {
  if group.members.all(member => people[member].standing is :reportable) { return }
  doubt = doubt_in(finding, @thresholds)
  if doubt.on_ownership { @ownership_is_open = true }
  if doubt.on_control { @add_control(@possible.prospect_of(group.members)) }
}

// What keeps a person or a group undecided.
data Doubt { on_ownership: Bool = false, on_control: Bool = false }

fn doubt_in(finding: GroupFinding, thresholds: Thresholds) -> Doubt {
  if finding.standing is not :undecided { return Doubt {} }
  stakes = finding.stakes
  Doubt {
    on_ownership: stakes.ownership is some(shares)
      and thresholds.ownership.standing(shares) is :undecided,
    on_control: thresholds.votes.standing(stakes.votes) is :undecided
      or thresholds.board.standing(stakes.board) is :undecided,
  }
}

const majority = Threshold { comparison: :more_than, level: Fraction(1, 2) }

// Adds what could decide whether these people meet the thresholds for control, which they aren't
// known to meet. It works upward from the subject, through the companies whose allegiance is open
// and could tip the count.
fn Deciders.add_control(edit self, prospect: Prospect) {
  voting = @possible.voting
  people = as_parties(prospect.people)
  sure = family_of(
    people,
    :under_any_law,
    voting.structure,
    voting.electorates,
    company => voting.above_by_say[company],
  )
  contender = Contender { prospect, direct: direct_powers(prospect), sure }

  var unvisited = @contest(@subject, contender, @thresholds.votes, @thresholds.board)
  var visited = Set<Size>()
  while unvisited.pop() is some(company) {
    if not visited.add(company) { continue }
    if @possible.in_circles.has(company) { _ = @by_circle.add(company) }
    unvisited.append(@contest(company, contender, majority, majority))
  }
}

// A person or a group, with what they hold themselves and the companies that are theirs under any
// law.
data Contender { prospect: read Prospect, direct: Map<Size, Power>, sure: Family }

fn direct_powers(prospect: Prospect) -> Map<Size, Power> {
  voting = prospect.possible.voting
  var powers = Map<Size, Power>()
  for person in prospect.people {
    for company in voting.held_by(:person(person)) {
      held = voting.electorates[company].holders.get(:person(person)) else continue
      powers[company] = if powers.get(company) is some(had) { had.plus(held) } else { held }
    }
  }

  powers
}

fn Contender.allegiance_of(self, company: Size) -> Allegiance {
  if @sure.has(company) { return :sure }
  if @prospect.could_control(company) { :open } else { :against }
}

// Notes whether the company's own undocumented votes matter, and whether leaving its subsidiaries'
// uncast does. Returns the holders that matter.
fn Deciders.contest(
  edit self,
  company: Size,
  contender: Contender,
  for_votes: Threshold,
  for_seats: Threshold,
) -> List<Size> {
  // A company at the top has nothing more to tell once it's named, and every person may lead to it.
  if @corporate_holders[company].is_empty() and @by_votes.has(company) { return [] }

  own = contender.direct.get(company) else Power {}
  start = Ballots {
    votes: Ballot {
      sure: own.votes,
      undocumented: @possible.voting.electorates[company].undocumented_votes,
      uncast: contender.prospect.most_in(company).uncast,
    },
    seats: Ballot { sure: own.seats },
  }

  swing =
    @fill(start, company, holder => contender.allegiance_of(holder)).swing(for_votes, for_seats)
  if swing.undocumented_matters { _ = @by_votes.add(company) }
  if swing.uncast_matters and not @possible.in_circles.has(company) { @add_parent(company) }
  swing.holders
}

// If a parent's subsidiaries could decide, so could the suspensions that make them its
// subsidiaries. A circle that's controlled from within stands for those in its members.
fn Deciders.add_parent(edit self, first: Size) {
  if not @by_subsidiaries.add(first) { return }
  var parents: List<Size> = [first]
  while parents.pop() is some(parent) {
    for maker in @makers_for(parent) {
      if @possible.in_circles.has(maker) {
        _ = @by_circle.add(maker)
      } else if @by_subsidiaries.add(maker) {
        parents.push(maker)
      }
    }
  }
}

// The companies in which suspending votes could win the parent a subsidiary that it doesn't control
// as entered. Like `add_control`, it works upward through the holders that could tip each count.
fn Deciders.makers_for(self, parent: Size) -> List<Size> {
  electorates = @possible.voting.electorates
  as_entered = @families.of(parent, :as_entered, electorates)
  var unvisited = @corporate_holders[parent].map(((holder, _)) => holder).filter(holder => {
    @is_subsidiary(holder, parent) and not as_entered.has(holder)
  })

  if unvisited.is_empty() { return [] }
  sure = @families.of(parent, :under_any_law, electorates)
  most = @families.of(parent, :at_most, electorates)
  var makers = List<Size>(), visited = Set<Size>()
  while unvisited.pop() is some(company) {
    if not visited.add(company) { continue }

    // The company's own subsidiaries are the parent's too, so each has its place on the ballot.
    ballots = @fill(Ballots {}, company, holder => {
      if not most.has(holder) { :against } else if sure.has(holder) { :sure } else { :open }
    })

    swing = ballots.swing(majority, majority)
    if swing.uncast_matters { makers.push(company) }
    unvisited.append(swing.holders)
  }

  makers
}

fn Deciders.is_subsidiary(self, holder: Size, parent: Size) -> Bool {
  @possible.voting.electorates[parent].subsidiaries.has(:company(holder))
}

// Whether a company is on the side that's being counted, could be, or can't be.
type Allegiance = sure | open | against

data Ballots { votes: Ballot = Ballot {}, seats: Ballot = Ballot {} }

// Adds the holdings that other companies have in this one.
fn Deciders.fill(
  self,
  take ballots: Ballots,
  company: Size,
  allegiance_of: fn(Size) -> Allegiance,
) -> Ballots {
  for (holder, power) in @corporate_holders[company] {
    allegiance = allegiance_of(holder)
    if allegiance is :against { continue }
    ballots.votes.add(holder, power.votes, allegiance is :sure, @is_subsidiary(holder, company))
    ballots.seats.add(holder, power.seats, allegiance is :sure, may_be_uncast: false)
  }

  ballots
}

// Only votes can be undocumented or uncast, but a holder may matter for either.
fn Ballots.swing(self, for_votes: Threshold, for_seats: Threshold) -> Swing {
  var swing = @votes.swing(for_votes)
  if not @seats.open.is_empty() { swing.holders.append(@seats.swing(for_seats).holders) }
  swing
}

// How one company's votes, or its seats, stand for a person, a group or a parent.
data Ballot {
  sure: Fraction = Fraction.zero(),
  // Those of subsidiaries that are the person's, and at worst aren't cast.
  sure_if_cast: Fraction = Fraction.zero(),
  // Those of subsidiaries that can't be the person's, and at best aren't cast.
  uncast: Fraction = Fraction.zero(),
  undocumented: Fraction = Fraction.zero(),
  open: List<Holding> = [],
}

data Holding { holder: Size, amount: Fraction, may_be_uncast: Bool }

fn Ballot.add(edit self, holder: Size, amount: Fraction, is_sure: Bool, may_be_uncast: Bool) {
  if amount.is_zero() { return }
  if not is_sure {
    @open.push(Holding { holder, amount, may_be_uncast })
  } else if may_be_uncast {
    @sure_if_cast = @sure_if_cast.plus(amount)
  } else {
    @sure = @sure.plus(amount)
  }
}

// What could tip a count over its threshold.
data Swing { holders: List<Size>, undocumented_matters: Bool = false, uncast_matters: Bool = false }

// A holder that's enough by itself always matters. The smaller ones only do if they're enough
// together, and the undocumented votes count among those, since they may come in any pieces. So
// does leaving a subsidiary's votes uncast.
fn Ballot.swing(self, threshold: Threshold) -> Swing {
  least = @sure.plus(worth_uncast(@sure_if_cast, threshold))
  var decisive = List<Size>()
  var with_small = @sure.plus(@sure_if_cast).plus(@undocumented)
  var uncast = @uncast, small_subsidiaries = List<Fraction>()
  for held in @open {
    if threshold.is_met_by(least.plus(held.amount)) {
      decisive.push(held.holder)
      if held.may_be_uncast { uncast = uncast.plus(held.amount) }
    } else {
      with_small = with_small.plus(held.amount)
      if held.may_be_uncast { small_subsidiaries.push(held.amount) }
    }
  }

  from_uncast = worth_uncast(uncast, threshold)
  most = with_small.plus(from_uncast)
  if not threshold.is_met_by(most) { return Swing { holders: decisive } }

  Swing {
    holders: @open.map(held => held.holder),
    undocumented_matters: not @undocumented.is_zero(),
    // The small subsidiaries were counted as the person's, so one has to be enough uncast instead.
    uncast_matters: not from_uncast.is_zero() or small_subsidiaries.any(amount => {
      others = most.minus(amount) else panic("a small holder's votes were counted")
      threshold.is_met_by(others.plus(worth_uncast(amount, threshold)))
    }),
  }
}

// Leaving votes uncast brings a threshold of a quarter as much nearer as gaining a quarter of them.
fn worth_uncast(votes: Fraction, threshold: Threshold) -> Fraction {
  if votes.is_zero() { votes } else { votes.times(threshold.level) }
}
