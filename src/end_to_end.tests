// Checks every line of the reports of random case files against the models.
import random
import ./case_file { assess_file }
import ./chasing { Named, check_documenting }
import ./fraction { Fraction }
import ./models { ModelGroup, Rule, fraction_of, whole }
import ./notation { percentage }
import ./report
import ./sections { Item, entries, lines_of, outline }
import ./world_files { Case, random_case, words_for }
import ./worlds { random_groups, random_worlds, worlds_with_cascades, worlds_with_subsidiaries }

// The names in the order that they were entered.
fn Case.names(self, holders: [Int]) -> Text {
  @order.filter(holder => holders.has(holder)).map(holder => @name(holder)).join(", ")
}

fn twelfths(count: Int) -> Text { percentage(fraction_of(count, whole)) }

data Figure { ground: Text, known: Fraction, most: Fraction, rule: Rule }

fn Figure.is_met_by(self, amount: Fraction) -> Bool {
  level = fraction_of(@rule.level, whole)
  amount.exceeds(level) or (@rule.counts_a_tie and amount == level)
}

fn Figure.line(self) -> Text {
  var line = "{@ground} {percentage(@known)}"
  if @most != @known { line.add(", at most {percentage(@most)}") }
  if @is_met_by(@known) { return line + ": meets the threshold" }
  if @is_met_by(@most) { line + ": could meet the threshold" } else { line }
}

fn Case.owned_by(self, person: Int) -> Fraction {
  (top, bottom) = @world.owned_by(person)
  fraction_of(top, bottom)
}

fn Case.traced(self) -> Fraction {
  (top, bottom) =
    @world.owned_through(@world.shares.map(row => row[@world.company_count()..].sum()))
  fraction_of(top, bottom)
}

fn Case.untraced(self) -> Fraction { Fraction.one().minus(@traced()) else panic("over 100%") }

// The figures that are shown for a person.
fn Case.figures(self, person: Int) -> List<Figure> {
  owned = @owned_by(person)
  known = @world.commanded_by(person)
  most = @world.most_commanded_by(person)
  [
    Figure {
      ground: "ownership",
      known: owned,
      most: owned.plus(@untraced()),
      rule: @rules.ownership,
    },
    Figure {
      ground: "votes",
      known: fraction_of(known.votes, known.castable),
      most: fraction_of(most.votes, most.castable),
      rule: @rules.votes,
    },
    Figure {
      ground: "board",
      known: fraction_of(known.seats, whole),
      most: fraction_of(most.seats, whole),
      rule: @rules.board,
    },
  ].filter(figure => figure.ground == "ownership" or not figure.most.is_zero())
}

// The case in which the group's first member has all its holdings, and is judged alone.
fn Case.pooled(self, group: ModelGroup) -> Case {
  Case { ..self, world: @world.pooled(group.members), rules: @rules.for_group(group), groups: [] }
}

fn Case.own_section_of(self, person: Int) -> Text {
  if @world.is_reportable(person, @rules) { return "REPORTABLE" }
  if @figures(person).any(figure => figure.is_met_by(figure.most)) {
    "UNDECIDED"
  } else {
    "CLEARED"
  }
}

fn Case.section_of_group(self, group: ModelGroup) -> Text {
  @pooled(group).own_section_of(group.members[0])
}

fn Case.section_of(self, person: Int) -> Text {
  theirs = @groups.filter(group => group.members.has(person))
  sections = theirs.map(group => @section_of_group(group)) + [@own_section_of(person)]
  ["REPORTABLE", "UNDECIDED"].first_where(section => sections.has(section)) else "CLEARED"
}

// The people in the order that they were entered, and last anyone else, unless they're cleared.
fn Case.people_in(self, section: Str) -> List<Int> {
  var people = @order.map(holder => holder - @world.company_count()).filter(person => person >= 0)
  if section != "CLEARED" { people.push(@world.stranger()) }
  people.filter(person => @section_of(person) == section)
}

fn Case.check_summary(self, lines: [Item]) {
  shown = [@rules.ownership, @rules.votes, @rules.board].map(
    rule => "{words_for(rule)} {twelfths(rule.level)}"
  )
  expect lines_of(lines) == [
    "Ultimate owners of {@name(0)}",
    "Thresholds: ownership {shown[0]}, votes {shown[1]}, board {shown[2]}",
    "Ownership: {percentage(@traced())} traced, {percentage(@untraced())} untraced",
    if @people_in("UNDECIDED").is_empty() {
      "The list is final."
    } else {
      "The list is not final."
    },
  ]
}

fn Case.check_people(self, section: Item) {
  people = @people_in(section.line)
  listed = entries(section)
  expect lines_of(listed) == people.map(person => {
    if person == @world.stranger() { return "(Anyone who hasn't been entered)" }
    @person_name(person)
  })

  for position, person in people {
    var with_groups = List<Item>()
    for index, group in @groups {
      if not group.members.has(person) { continue }
      line = "with Group {index}: {@section_of_group(group).lower_ascii()}"
      with_groups.push(Item { line, below: [] })
    }

    below = listed[position].below
    expect below.last_items(with_groups.size) == with_groups
    items = below[..below.size - with_groups.size]
    check_figures(items, @figures(person), has_paths: section.line == "REPORTABLE")
    if section.line == "REPORTABLE" {
      @check_chains(person, lines_under(items, "ownership"))
      @check_control([Size(person)], items)
    }
  }
}

fn Case.check_groups(self, listed: [Item]) {
  expect listed.size == @groups.size
  for index, group in @groups {
    standing = @section_of_group(group).lower_ascii()
    members = group.members.map(member => @person_name(member)).join(", ")
    expect listed[index].line == "Group {index} ({members}): {standing}"

    items = listed[index].below
    figures = @pooled(group)
      .figures(group.members[0])
      .filter(figure => group.pools is :everything or figure.ground != "ownership")
    check_figures(items, figures, has_paths: standing == "reportable")
    if standing != "reportable" { continue }
    owners =
      group.members.filter(member => group.pools is :everything and not @owned_by(member).is_zero())
    expect lines_under(items, "ownership")
      == owners.map(member => "{percentage(@owned_by(member))} from {@person_name(member)}")
    @check_control(group.members, items)
  }
}

fn check_figures(items: [Item], expected: [Figure], has_paths: Bool) {
  figures = items.filter(item => not item.line.starts_with("controls "))
  expect lines_of(figures) == expected.map(figure => figure.line())
  if not has_paths {
    expect items == figures and figures.all(item => item.below.is_empty())
  }
}

// The lines under the figure for this ground, if it's shown.
fn lines_under(items: [Item], ground: Str) -> List<Text> {
  items.filter(item => item.line.starts_with(ground)).flat_map(item => lines_of(item.below))
}

// The people are one person, or a group's members.
fn Case.check_control(self, people: [Size], items: [Item]) {
  holders = people.map(person => @world.holder_of(person))
  is_group = people.size > 1

  // Each step is a majority, made of the people's holdings and those of companies in earlier steps.
  var won = copy holders
  for step in items.filter(item => item.line.starts_with("controls ")) {
    company = @order.first_where(each => step.line == "controls {@name(each)}") else panic("a name")
    expect not won.has(company)
    var cited = List<Int>(), expected = List<Text>()
    for member in won {
      lines = @vote_lines([member], company, " of its votes", is_group)
        + @seat_lines([member], company, " of its board", is_group)
      if lines.any(line => lines_of(step.below).has(line)) {
        cited.push(member)
        expected.append(lines)
      }
    }

    expect lines_of(step.below).sorted() == expected.sorted()
    is_cited = List.filled_by(@world.company_count(), each => cited.has(each))
    cited_people = people.filter(person => cited.has(@world.holder_of(person)))
    tally = if cited_people.first() is some(first) {
      @world.pooled(cited_people).tally(@world.holder_of(first), is_cited, company)
    } else {
      @world.tally(-1, is_cited, company)
    }

    expect tally.is_majority()
    won.push(company)
  }

  // The steps reach every holder in the subject that the people control, and each is listed.
  controls = @world.pooled(people).controlled_by(people[0])
  commanded = @order.filter(each => holders.has(each) or (@is_company(each) and controls[each]))
  expect @vote_lines(won, 0, "", is_group).sorted()
    == @vote_lines(commanded, 0, "", is_group).sorted()
  expect @seat_lines(won, 0, "", is_group).sorted()
    == @seat_lines(commanded, 0, "", is_group).sorted()
  expect lines_under(items, "votes").sorted() == @vote_lines(commanded, 0, "", is_group).sorted()
  expect lines_under(items, "board").sorted() == @seat_lines(commanded, 0, "", is_group).sorted()
}

fn Case.vote_lines(self, holders: [Int], company: Int, of_what: Str, is_group: Bool) -> List<Text> {
  holders.filter_map(holder => {
    is_counted = List.filled_by(@world.company_count(), each => each == holder)
    tally = @world.tally(holder, is_counted, company)
    @holding_line(holder, fraction_of(tally.votes, tally.castable), of_what, is_group)
  })
}

fn Case.seat_lines(self, holders: [Int], company: Int, of_what: Str, is_group: Bool) -> List<Text> {
  holders.filter_map(holder => {
    @holding_line(holder, fraction_of(@world.seats[company][holder], whole), of_what, is_group)
  })
}

fn Case.holding_line(self, holder: Int, amount: Fraction, of_what: Str, is_group: Bool) -> Text? {
  if amount.is_zero() { return none }
  held = if is_group { "held by {@name(holder)}" } else { "held directly" }
  route = if @is_company(holder) { "through {@name(holder)}" } else { held }
  "{percentage(amount)}{of_what} {route}"
}

// The largest chains are listed once each, in order, and one more line has the rest of the figure.
fn Case.check_chains(self, person: Int, lines: [Text]) {
  holder = @world.holder_of(person)
  var unlisted = @world.chains_after([holder], 1).map(((companies, product)) => {
    share = fraction_of(product, whole.pow(companies.size))
    (share, "{percentage(share)} {@route([holder] + companies)}")
  })

  count = min(@max_chains, unlisted.size)
  var rest = @owned_by(person)
  for line in lines[..count] {
    index = unlisted.find_where(chain => chain.1 == line) else panic("a listed chain exists")
    (share, _) = unlisted.remove(index)
    expect not unlisted.any(chain => chain.0.exceeds(share))
    rest = rest.minus(share) else panic("the chains are part of the figure")
  }

  cause = if unlisted.is_empty() { "circular holdings" } else { "routes that aren't listed" }
  last: List<Text> = if rest.is_zero() { [] } else { ["{percentage(rest)} through {cause}"] }
  expect lines[count..] == last
}

fn Case.route(self, holders: [Int]) -> Text {
  if holders.size == 2 { return "held directly" }
  links = List.filled_by(holders.size - 1, index => {
    company = holders[index + 1]
    "{twelfths(@world.shares[company][holders[index]])} of {@name(company)}"
  })

  "= {links.join(" x ")}"
}

fn gap_item(line: Str, ownership: Fraction) -> Item {
  if ownership.is_zero() { return Item { line, below: [] } }
  Item { line, below: [Item { line: "leaves {percentage(ownership)} untraced", below: [] }] }
}

// Every gap above the subject, with the share of the subject that's behind it.
fn Case.gaps(self) -> List<(Item, Fraction)> {
  above_by_say = copy @world.above_by_say()[0]
  var gaps = List<(Text, Fraction)>()
  for company, shares in @world.shares {
    votes = whole - @world.votes[company].sum()
    share = @world.undocumented_at(company)
    if share.is_zero() and not (above_by_say[company] and votes > 0) { continue }
    missing = "{twelfths(whole - shares.sum())} of its shares and {twelfths(votes)} of its votes"
    gaps.push(("{@name(company)}: {missing} are undocumented", share))
  }

  for members in @world.closed_circles() {
    share = @world.owned_behind(members)
    if not share.is_zero() {
      gaps.push(("{@names(members)}: wholly owned from within", share))
    }
  }

  for members in @world.self_controlling_circles().filter(members => above_by_say[members[0]]) {
    gaps.push(("{@names(members)}: controlled from within", Fraction.zero()))
  }

  gaps.map(((line, share)) => (gap_item(line, share), copy share))
}

// A gap for each parent with a say whose subsidiaries hold votes in it, unless it's in a circle.
fn Case.subsidiary_gaps(self) -> List<Item> {
  above_by_say = copy @world.above_by_say()[0]
  circles = @world.self_controlling_circles()
  subsidiaries = @world.voting_subsidiaries()
  @order.filter_map(parent => {
    if not @is_company(parent) or not above_by_say[parent] { return none }
    holders = subsidiaries[parent]
    if holders.is_empty() or circles.any(members => members.has(parent)) { return none }
    votes = twelfths(holders.sum(holder => @world.votes[parent][holder]))
    line = "{@name(parent)}: {votes} of its votes are held by its subsidiaries: {@names(holders)}"
    Item { line, below: [] }
  })
}

// Each gap is in one of the two sections, where those with the most ownership come first, and
// those of subsidiaries last.
fn Case.check_gaps(self, deciding: [Item], others: [Item]) {
  var unlisted = @gaps()
  of_subsidiaries = @subsidiary_gaps()
  expect of_subsidiaries.all(gap => deciding.has(gap) != others.has(gap))
  for section in [deciding, others] {
    last = of_subsidiaries.filter(gap => section.has(gap))
    expect section.last_items(last.size) == last
    var previous = Fraction.one()
    for item in section[..section.size - last.size] {
      index = unlisted.find_where(gap => gap.0 == item) else panic("a listed gap exists")
      (_, share) = unlisted.remove(index)
      expect not share.exceeds(previous)
      previous = share
    }
  }

  expect unlisted.is_empty()
  expect deciding.is_empty() == @people_in("UNDECIDED").is_empty()
}

// The report puts each undocumented company that matters under the right title.
fn Case.check_chasing(self, deciding: [Item], edit rng: random.Rng) {
  undocumented = @order.filter(holder => {
    deciding.any(
      gap => gap.line.starts_with("{@name(holder)}: ") and gap.line.ends_with("undocumented")
    )
  })

  everyone = List.filled_by(@world.person_count() + 1, person => Size(person))
  check_documenting(@world, Named { undocumented }, everyone, @groups, @rules, edit rng)
}

fn Case.check(self, text: Str, edit rng: random.Rng) {
  var items = outline(text.lines().filter(line => not line.is_empty()))
  if not @groups.is_empty() {
    section = items.remove(7)
    expect section.line == "GROUPS"
    @check_groups(section.below)
  }

  @check_summary(items[..4])
  expect lines_of(items[4..])
    == ["REPORTABLE", "UNDECIDED", "CLEARED", "GAPS THAT COULD CHANGE THE LIST", "OTHER GAPS"]
  for section in items[4..7] { @check_people(section) }
  @check_gaps(entries(items[7]), entries(items[8]))
  @check_chasing(entries(items[7]), edit rng)
}

test "a case file's report says what the models say" {
  var rng = random.new(5)
  for world in random_worlds(1500) + worlds_with_subsidiaries(500) + worlds_with_cascades(300) {
    case = random_case(world, edit rng)
    text = report.write(assess_file(case.file(edit rng)), case.max_chains)
    case.check(text, edit rng)
  }
}

test "so does the report of one that has groups" {
  var rng = random.new(18)
  for world in random_worlds(600) + worlds_with_subsidiaries(400) {
    case = Case { ..random_case(world, edit rng), groups: random_groups(world, edit rng) }
    text = report.write(assess_file(case.file(edit rng)), case.max_chains)
    case.check(text, edit rng)
  }
}
