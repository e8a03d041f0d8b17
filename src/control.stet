// Traces majority control. Unlike ownership, it isn't multiplied: whoever controls a company
// commands all of the votes and board seats that the company holds.
part proofs/control

import ./electorate { Count, Electorate, Power, electorate_of }
import ./side { Side, alone, are_marked, is_electorate_of, unknown }
import ./structure { Party, Structure, are_different, as_parties }
import ./subsidiaries

// A structure, with each company's electorate. Control is only traced through the companies above
// the subject, since there may be far more that aren't.
pub type Voting {
  pub readonly structure: Structure,
  pub readonly electorates: List<Electorate>,
  // For each company, whether it's the subject or has a chain of votes or seats that leads there.
  pub readonly above_by_say: List<Bool>,
}
  claim @electorates.size == @structure.companies.size and @above_by_say.size == @electorates.size
  claim every index, electorate in @electorates {
    is_electorate_of(electorate, @structure.companies[index], :company(index))
  }
  claim every index, electorate in @electorates {
    if @above_by_say[index] { are_marked(electorate.holders, @above_by_say) }
  }

pub spec fn Voting.is_above_by_say(self, company: Int) -> Bool {
  @above_by_say.get(company) == true
}

pub fn Voting.new(take structure: Structure, subject: Size) -> Voting {
  require subject < structure.companies.size
  claim identical(result.structure, old structure) and result.above_by_say[subject]

  var electorates = List.filled_by(structure.companies.size, index => {
    electorate_of(structure.companies[index], :company(index))
  })

  subsidiaries.mark(structure, edit electorates)
  Voting { structure, electorates, above_by_say: reached_from(subject, electorates) }
}

// Marks the subject, the companies in its electorate, those in theirs, and so on.
fn reached_from(subject: Size, electorates: [Electorate]) -> List<Bool> {
  require subject < electorates.size
  claim result.size == electorates.size and result[subject]
  claim every index, electorate in electorates {
    if result[index] { are_marked(electorate.holders, result) }
  }

  var is_reached = List.filled(electorates.size, false), unvisited: List<Size> = [subject]
  while unvisited.pop() is some(company) {
    invariant is_reached.size == electorates.size
      and is_met(:company(subject), is_reached, unvisited)
    invariant every index, electorate in electorates {
      every holder, _ in electorate.holders {
        if is_reached[index] { is_met(holder, is_reached, unvisited) }
      }
    }

    if is_reached[company] { continue }
    is_reached[company] = true
    unvisited.append(electorates[company].companies().map(held => held.0))
  }

  is_reached
}

// The companies above the subject in which the party has a direct holding.
pub fn Voting.held_by(self, holder: Party) -> List<Size> {
  claim every index in result { index < @electorates.size and @above_by_say[index] }
  claim every index, company in @structure.companies {
    result.has(index) == (@above_by_say[index] and company.holders.has(holder))
  }

  claim every at, index in result { not result[..at].has(index) }

  @structure.held_by(holder).filter(company => @above_by_say[company])
}

// The companies that someone controls, and the power that they and those companies have together.
pub type Bloc {
  // Each company's value counts those that were won before it.
  turns: Map<Size, Size> = Map(),
  counts: Map<Size, Count> = Map(),
  // Those whose holdings have been added to the counts.
  pub readonly side: ProofOnly<Side> = proof_only(alone([])),
}

// Whether the bloc, on top of `base`, has exactly the power of `start` and all that it controls.
pub spec fn Bloc.is_of(self, start: Side, base: Bloc, voting: Voting) -> Bool {
  @side.grows_above(start, voting) and @is_counted(base, [], voting)
}

pub fn Bloc.controls(self, company: Size) -> Bool { @turns.has(company) }

const empty_count = Count {}

pub fn Bloc.count_in(self, company: Size) -> read Count { @counts.get(company) else empty_count }

// The count of a bloc that was gained on top of `base`.
pub fn Bloc.count_over(self, base: Bloc, company: Size) -> read Count {
  @counts.get(company) else base.count_in(company)
}

// What the documents show that these people command together.
pub fn Voting.bloc_of(self, people: [Size]) -> Bloc {
  proved require are_different(people)
  claim result.is_of(alone(people), result, self)

  nobody = Bloc {}
  proof empty_bloc_is_counted(nobody, self)
  @gains(people, nobody)
}

// What the people would gain if they also had `base`. It leaves out the companies that `base`
// controls, and its counts include those of `base`, but only where the people add to them.
pub fn Voting.gains(self, people: [Size], base: Bloc) -> Bloc {
  proved require are_different(people) and base.is_counted(base, [], self)
  proved require every member in base.side.members { member is :company(_) }
  claim result.is_of(base.side.joined_by(alone(people).members), base, self)

  var bloc = Bloc { side: base.side }
  @spread(edit bloc, base, as_parties(people))
  bloc
}

// What someone would command if they held every undocumented vote and directed these companies, and
// no subsidiary voted against them in its parent.
pub fn Voting.bloc_of_stranger(self, directed: Set<Size>) -> Bloc {
  claim result.is_of(unknown(directed, self), result, self)
  claim every member in result.side.members { member is :company(_) }

  spec undocumented = Side { members: [], has_undocumented: true, silences_subsidiaries: true }
  var bloc = Bloc { side: proof_only(undocumented) }, joining = List<Party>()
  for company, electorate in @electorates {
    invariant bloc.side == undocumented and bloc.is_queued(bloc, joining)
    invariant every done in 0..company { bloc.is_counted_in(done, bloc, undocumented, self) }
    invariant every done in 0..company {
      if directed.has(done) { joining.has(:company(done)) }
    }

    invariant every party in joining {
      party is :company(done)
        and done < company
        and (directed.has(done) or undocumented.has_majority(@electorates[done]))
    }

    count = Count {
      power: Power { votes: electorate.undocumented_votes },
      uncast: electorate.votes_of_subsidiaries,
    }

    proof side.nobody_counts_for_nothing(electorate, undocumented)
    proof side.nobody_casts_nothing(electorate, undocumented)
    bloc.counts[company] = count
    if count.is_majority() or directed.has(company) {
      bloc.turns[company] = bloc.turns.size
      joining.push(:company(company))
    }
  }

  nobody = Bloc {}
  spec joined = joining
  @spread(edit bloc, nobody, joining)
  proof bloc_stands_alone(bloc, nobody, self)
  proof grows_from_unknown(bloc.side, joined, directed, self)
  bloc
}

// A company joins only on the strength of those that joined before it, so control never rests on
// itself. `subsidiaries.family_of` spreads control too, and says why it can't use this loop.
fn Voting.spread(self, edit bloc: Bloc, base: Bloc, take joining: List<Party>) {
  spec start = (old bloc).side.joined_by(old joining)
  proved require bloc.is_counted(base, joining, self)
  claim bloc.is_of(start, base, self)
  claim bloc.side.has_undocumented == start.has_undocumented
  claim every member in bloc.side.members { start.members.has(member) or member is :company(_) }

  while joining.pop() is some(member) {
    // The counts are those of the members who have joined so far.
    invariant bloc.is_counted(base, joining, self)

    // Nobody has joined whom a complete side could do without.
    invariant is_growing(bloc.side, joining, start, self)

    spec (before, waiting) = (bloc.side, joining)
    @enlist(member, edit bloc, base, edit joining)
    proof keeps_growing(before, waiting, member, joining, start, self)
  }

  proof has_grown(bloc, base, start, self)
}

// Adds the member's holdings to the bloc's power, and any companies that they win to `joining`.
fn Voting.enlist(self, member: Party, edit bloc: Bloc, base: Bloc, edit joining: List<Party>) {
  spec before = (old bloc).side
  spec after = (old bloc).side.joined_by([member])
  proved require bloc.is_counted(base, joining + [member], self)
  claim bloc.side == after and bloc.is_counted(base, joining, self)
  claim has_winnings(joining, old joining, after, self)

  companies = @held_by(member)
  bloc.side = proof_only(after)
  proof others_are_unchanged(before, member, self)
  for at, company in companies {
    invariant bloc.side == after and bloc.is_queued(base, joining)
    invariant has_winnings(joining, old joining, after, self)
    invariant every index in 0..@electorates.size {
      is_done = companies[..at].has(index) or not @electorates[index].holders.has(member)
      bloc.is_counted_in(index, base, if is_done { after } else { before }, self)
    }

    count = @electorates[company].count_with(member, bloc.count_over(base, company)) else continue
    prove not companies[..at].has(company)
    if count.is_majority() and not bloc.controls(company) and not base.controls(company) {
      bloc.turns[company] = bloc.turns.size
      joining.push(:company(company))
    }

    bloc.counts[company] = count
  }
}

// The holdings in one company that a person or a group commands, and what they add up to.
pub data Command { company: Size, holdings: List<(Party, Power)>, total: Power }

// Why a person or a group has their power in the subject. Each step is a majority in a company,
// made up of their own holdings and those of companies in earlier steps.
pub data ControlPath { steps: List<Command>, in_subject: Command }

pub fn Voting.control_path(self, people: [Size], subject: Size) -> ControlPath {
  proved require are_different(people)

  bloc = @bloc_of(people)
  theirs =
    @holders_among(as_parties(people) + bloc.turns.map((company, _) => Party.company(company)))
  in_subject = @command(theirs, bloc, subject, before_turn: bloc.turns.size)

  var steps = List<Command>(), seen = Set<Size>(), needed = in_subject.holdings.map(held => held.0)
  while needed.pop() is some(holder) {
    :company(company) = holder else continue
    if not seen.add(company) { continue }
    step = @command(theirs, bloc, company, before_turn: bloc.turns[company])
    needed.append(step.holdings.map(held => held.0))
    steps.push(step)
  }

  steps.sort_by(step => bloc.turns[step.company])
  ControlPath { steps, in_subject }
}

// For each company, where these parties stand among the holders in its electorate. A group can make
// everyone on a large share register reportable, so a path mustn't read through the register.
fn Voting.holders_among(self, parties: [Party]) -> Map<Size, List<Int>> {
  var positions = Map<Size, List<Int>>()
  for party in parties {
    for company in @held_by(party) {
      position = @electorates[company].holders.position(party) else continue
      positions.get_or_insert(company, []).push(position)
    }
  }

  positions
}

fn Voting.command(
  self,
  theirs: Map<Size, List<Int>>,
  bloc: Bloc,
  company: Size,
  before_turn: Size,
) -> Command {
  holders = @electorates[company].holders
  var holdings = List<(Party, Power)>(), total = Power {}
  for position in (theirs.get(company) else []).sorted() {
    (holder, power) = (holders.key_at(position), holders.value_at(position))
    if holder is :company(index) and bloc.turns[index] >= before_turn { continue }
    holdings.push((holder, power))
    total = total.plus(power)
  }

  Command { company, holdings, total }
}
