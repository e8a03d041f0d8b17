// Writes an assessment out for an analyst to read.
import printf
import unicode
import ./assessment { Assessment, Support, Supports }
import ./chains { Chain }
import ./control { Command, ControlPath }
import ./electorate { Power }
import ./fraction { Fraction }
import ./gaps { Gap }
import ./notation { percentage }
import ./omission
import ./structure { Party, Structure }
import ./threshold { Ground, Stake, Standing }

type Page { text: Text = "" }

// Names come from outside. A line break in one could otherwise forge a line of the report, and
// blanks before one could put it under another entry.
fn Page.line(edit self, depth: Size, line: Str) {
  (_, shown) =
    unicode.split_prefix_where(line, c => c.is_space() or unicode.is_default_ignorable(c))
  @text.add("{"  ".repeat(depth)}{printf.replace_control_chars(shown)}\n")
}

// A section with nothing in it says so.
fn Page.section(edit self, title: Str, write_body: fn(edit Page)) {
  var body = Page {}
  write_body(edit body)
  if body.text.is_empty() { body.line(1, "None") }
  @text.add("\n{title}\n{body.text}")
}

// Lists up to `max_chains` chains of shareholdings for each reportable person. Small items, of less
// than `omit_below`, are only counted.
pub fn write(found: Assessment, max_chains: Size, omit_below: Fraction = Fraction.zero()) -> Text {
  var page = Page {}
  page.summary(found)
  for standing in Standing.all {
    page.section(standing.name.upper_ascii(), body => {
      body.people(found, standing, max_chains, omit_below)
    })
  }

  if not found.group_findings.is_empty() {
    page.section("GROUPS", body => {
      for group in 0..found.group_findings.size { body.group(found, group) }
    })
  }

  page.section("GAPS THAT COULD CHANGE THE LIST", body => {
    body.gaps(found, could_change_list: true, omit_below: omit_below)
  })

  page.section("OTHER GAPS", body => {
    body.gaps(found, could_change_list: false, omit_below: omit_below)
  })

  page.text
}

fn Page.summary(edit self, found: Assessment) {
  thresholds = Ground.all.map(ground => "{ground.name} {found.thresholds.on(ground)}")
  owned = found.ownership
  @line(0, "Ultimate owners of {found.structure().companies[found.subject].name}")
  @line(0, "Thresholds: {thresholds.join(", ")}")
  @line(0, "Ownership: {percentage(owned.traced)} traced, {percentage(owned.untraced)} untraced")
  @line(0, if found.is_final() { "The list is final." } else { "The list is not final." })
}

fn Page.people(
  edit self,
  found: Assessment,
  standing: Standing,
  max_chains: Size,
  omit_below: Fraction,
) {
  entered = found.structure()
  people = omission.of_people(found, standing, omit_below)
  var supports = Supports(found, max_chains)
  for person in people.listed {
    @line(1, entered.people[person])
    if standing is :reportable {
      @figures_with_paths(found, person, supports.of(person))
    } else {
      for ground in Ground.all {
        @figure(found, ground, found.findings[person].stakes.on(ground))
      }
    }

    for group in entered.groups_of(person) {
      @line(2, "with {entered.groups[group].name}: {found.group_findings[group].standing.name}")
    }
  }

  if standing is :undecided and found.stranger.standing is :undecided {
    @line(1, "(Anyone who hasn't been entered)")
    for ground in Ground.all { @figure(found, ground, found.stranger.stakes.on(ground)) }
  }

  if not people.left_out.is_empty() {
    owned = percentage(omission.total(people.left_out))
    @line(1, "({people.left_out.size} left out, owning {owned} in all)")
  }
}

fn Page.group(edit self, found: Assessment, index: Size) {
  entered = found.structure()
  group = entered.groups[index]
  finding = found.group_findings[index]
  members = group.members.map(person => entered.people[person]).join(", ")
  @line(1, "{group.name} ({members}): {finding.standing.name}")

  stakes = finding.stakes
  if stakes.ownership is some(stake) { @figure(found, :ownership, stake) }
  if finding.standing is :reportable {
    support = found.group_support(index)
    for each in support.shares {
      @line(3, "{percentage(each.share)} from {entered.people[each.person]}")
    }

    @control(found, stakes.votes, stakes.board, support.control, :group)
  } else {
    @figure(found, :votes, stakes.votes)
    @figure(found, :board, stakes.board)
  }
}

// Leaves out votes or seats if there are none, and could be none.
fn Page.figure(edit self, found: Assessment, ground: Ground, stake: Stake) {
  if stake.ceiling().is_zero() and ground is not :ownership { return }

  ceiling = if stake.untraced.is_zero() { "" } else { ", at most {percentage(stake.ceiling())}" }
  note = note_for(found.thresholds.on(ground).standing(stake))
  @line(2, "{ground.name} {percentage(stake.traced)}{ceiling}{note}")
}

table note_for(standing: Standing) -> Str {
  :reportable => ": meets the threshold"
  :undecided  => ": could meet the threshold"
  :cleared    => ""
}

fn Page.figures_with_paths(edit self, found: Assessment, person: Size, support: Support) {
  entered = found.structure()
  stakes = found.findings[person].stakes
  @figure(found, :ownership, stakes.ownership)
  for chain in support.chains.largest { @chain(entered, person, chain) }
  if not support.unlisted.is_zero() {
    route = if support.chains.has_more { "routes that aren't listed" } else { "circular holdings" }
    @line(3, "{percentage(support.unlisted)} through {route}")
  }

  @control(found, stakes.votes, stakes.board, support.control, :person)
}

// Whose paths are being shown.
type Entry = person | group

fn Page.control(
  edit self,
  found: Assessment,
  votes: Stake,
  board: Stake,
  path: ControlPath,
  entry: Entry,
) {
  entered = found.structure()
  @figure(found, :votes, votes)
  @holdings(entered, entry, path.in_subject, "", power => power.votes)
  @figure(found, :board, board)
  @holdings(entered, entry, path.in_subject, "", power => power.seats)
  for step in path.steps {
    @line(2, "controls {entered.companies[step.company].name}")
    @holdings(entered, entry, step, " of its votes", power => power.votes)
    @holdings(entered, entry, step, " of its board", power => power.seats)
  }
}

fn Page.chain(edit self, entered: Structure, person: Size, chain: Chain) {
  var holder: Party = :person(person), links = List<Text>()
  for company in chain.companies {
    held = chains.shares_of(entered, holder, company)
    links.push("{percentage(held)} of {entered.companies[company].name}")
    holder = :company(company)
  }

  route = if links.size == 1 { "held directly" } else { "= {links.join(" x ")}" }
  @line(3, "{percentage(chain.share)} {route}")
}

fn Page.holdings(
  edit self,
  entered: Structure,
  entry: Entry,
  command: Command,
  of_what: Str,
  amount_in: fn(Power) -> Fraction,
) {
  for (holder, power) in command.holdings {
    amount = amount_in(power)
    if amount.is_zero() { continue }
    route = match holder {
      :person(_) if entry is :person => "held directly"
      :person(_) => "held by {entered.name_of(holder)}"
      :company(_) => "through {entered.name_of(holder)}"
    }

    @line(3, "{percentage(amount)}{of_what} {route}")
  }
}

fn Page.gaps(edit self, found: Assessment, could_change_list: Bool, omit_below: Fraction) {
  section = omission.of_gaps(found, could_change_list, omit_below)
  for gap in section.listed { @gap(found.structure(), gap) }
  if not section.left_out.is_empty() {
    untraced = percentage(omission.total(section.left_out))
    @line(1, "({section.left_out.size} left out, leaving {untraced} untraced in all)")
  }
}

fn Page.gap(edit self, entered: Structure, gap: Gap) {
  @line(1, match gap.cause {
    :undocumented(index) => {
      company = entered.companies[index]
      shares = percentage(company.undocumented.shares)
      votes = percentage(company.undocumented.votes)
      "{company.name}: {shares} of its shares and {votes} of its votes are undocumented"
    }
    :closed_circle(members) => "{names(entered, members)}: wholly owned from within"
    :self_controlling_circle(members) => "{names(entered, members)}: controlled from within"
    :voting_subsidiaries(parent, members, votes) => {
      held = "{percentage(votes)} of its votes are held by its subsidiaries"
      "{entered.companies[parent].name}: {held}: {names(entered, members)}"
    }
  })

  if not gap.ownership.is_zero() { @line(2, "leaves {percentage(gap.ownership)} untraced") }
}

fn names(entered: Structure, companies: [Size]) -> Text {
  companies.map(company => entered.companies[company].name).join(", ")
}
