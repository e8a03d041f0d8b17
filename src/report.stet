// Writes an assessment out for an analyst to read.
import printf
import unicode
import ./assessment { Assessment, Finding, Support }
import ./chains { Chain }
import ./control { Command, Power }
import ./fraction { Fraction }
import ./gaps { Gap }
import ./notation { percentage }
import ./structure { Party, Structure }
import ./threshold { Ground, Standing }

type Page { text: Text = "" }

// Names come from outside. A line break in one could otherwise forge a line of the report, and
// blanks before one could put it under another entry.
fn Page.line(edit self, depth: Size, line: Str) {
  (_, shown) =
    unicode.split_prefix_where(line, c => c.is_space() or unicode.is_default_ignorable(c))
  @text.add("{"  ".repeat(depth)}{printf.replace_control_chars(shown)}\n")
}

// A section with nothing in it says so.
fn Page.section(edit self, title: Str, write_body: fn(edit Page)) {
  var body = Page {}
  write_body(edit body)
  if body.text.is_empty() { body.line(1, "None") }
  @text.add("\n{title}\n{body.text}")
}

// Lists up to `max_chains` chains of shareholdings for each reportable person.
pub fn write(found: Assessment, max_chains: Size) -> Text {
  var page = Page {}
  page.summary(found)
  for standing in Standing.all {
    page.section(standing.name.upper_ascii(), body => body.people(found, standing, max_chains))
  }

  page.section("GAPS THAT COULD CHANGE THE LIST", body => {
    for gap in found.gaps {
      if gap.could_change_list { body.gap(found.structure(), gap) }
    }
  })

  page.section("OTHER GAPS", body => {
    for gap in found.gaps {
      if not gap.could_change_list { body.gap(found.structure(), gap) }
    }
  })

  page.text
}

fn Page.summary(edit self, found: Assessment) {
  thresholds = Ground.all.map(ground => "{ground.name} {found.thresholds.on(ground)}")
  owned = found.ownership
  @line(0, "Ultimate owners of {found.structure().companies[found.subject].name}")
  @line(0, "Thresholds: {thresholds.join(", ")}")
  @line(0, "Ownership: {percentage(owned.traced)} traced, {percentage(owned.untraced)} untraced")
  @line(0, if found.is_final() { "The list is final." } else { "The list is not final." })
}

fn Page.people(edit self, found: Assessment, standing: Standing, max_chains: Size) {
  for person in found.people(standing) {
    @line(1, found.structure().people[person])
    if standing is :reportable {
      @figures_with_paths(found, person, found.support(person, max_chains))
    } else {
      for ground in Ground.all { @figure(found, found.findings[person], ground) }
    }
  }

  if standing is :undecided and found.stranger.standing is :undecided {
    @line(1, "(Anyone who hasn't been entered)")
    for ground in Ground.all { @figure(found, found.stranger, ground) }
  }
}

// Leaves out votes or seats if the person has none, and could have none.
fn Page.figure(edit self, found: Assessment, finding: Finding, ground: Ground) {
  stake = finding.stakes.on(ground)
  if stake.ceiling().is_zero() and ground is not :ownership { return }

  ceiling = if stake.untraced.is_zero() { "" } else { ", at most {percentage(stake.ceiling())}" }
  note = note_for(found.thresholds.standing_on(ground, finding.stakes))
  @line(2, "{ground.name} {percentage(stake.traced)}{ceiling}{note}")
}

table note_for(standing: Standing) -> Str {
  :reportable => ": meets the threshold"
  :undecided  => ": could meet the threshold"
  :cleared    => ""
}

fn Page.figures_with_paths(edit self, found: Assessment, person: Size, support: Support) {
  entered = found.structure()
  finding = found.findings[person]
  @figure(found, finding, :ownership)
  for chain in support.chains.largest { @chain(entered, person, chain) }
  if not support.unlisted.is_zero() {
    route = if support.chains.has_more { "routes that aren't listed" } else { "circular holdings" }
    @line(3, "{percentage(support.unlisted)} through {route}")
  }

  @figure(found, finding, :votes)
  @holdings(entered, support.control.in_subject, "", power => power.votes)
  @figure(found, finding, :board)
  @holdings(entered, support.control.in_subject, "", power => power.seats)
  for step in support.control.steps {
    @line(2, "controls {entered.companies[step.company].name}")
    @holdings(entered, step, " of its votes", power => power.votes)
    @holdings(entered, step, " of its board", power => power.seats)
  }
}

fn Page.chain(edit self, entered: Structure, person: Size, chain: Chain) {
  var holder: Party = :person(person), links = List<Text>()
  for company in chain.companies {
    held = chains.shares_of(entered, holder, company)
    links.push("{percentage(held)} of {entered.companies[company].name}")
    holder = :company(company)
  }

  route = if links.size == 1 { "held directly" } else { "= {links.join(" x ")}" }
  @line(3, "{percentage(chain.share)} {route}")
}

fn Page.holdings(
  edit self,
  entered: Structure,
  command: Command,
  of_what: Str,
  amount_in: fn(Power) -> Fraction,
) {
  for (holder, power) in command.holdings {
    amount = amount_in(power)
    if amount.is_zero() { continue }
    route = if holder is :person(_) { "held directly" } else { "through {entered.name_of(holder)}" }
    @line(3, "{percentage(amount)}{of_what} {route}")
  }
}

fn Page.gap(edit self, entered: Structure, gap: Gap) {
  @line(1, match gap.cause {
    :undocumented(index) => {
      company = entered.companies[index]
      shares = percentage(company.undocumented.shares)
      votes = percentage(company.undocumented.votes)
      "{company.name}: {shares} of its shares and {votes} of its votes are undocumented"
    }
    :closed_circle(members) => "{names(entered, members)}: wholly owned from within"
    :self_controlling_circle(members) => "{names(entered, members)}: controlled from within"
    :voting_subsidiaries(parent, members, votes) => {
      held = "{percentage(votes)} of its votes are held by its subsidiaries"
      "{entered.companies[parent].name}: {held}: {names(entered, members)}"
    }
  })

  if not gap.ownership.is_zero() { @line(2, "leaves {percentage(gap.ownership)} untraced") }
}

fn names(entered: Structure, companies: [Size]) -> Text {
  companies.map(company => entered.companies[company].name).join(", ")
}
