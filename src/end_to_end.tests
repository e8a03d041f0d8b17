// Writes random worlds as case files, and checks every line of their reports against the models.
import random
import ./case_file { assess_file }
import ./fraction { Fraction }
import ./notation { percentage }
import ./report
import ./worlds { Rule, Rules, World, fraction_of, random_rules, random_worlds, whole }

// A world as an analyst entered it. `order` has each company and person once.
data Case { world: World, rules: Rules, order: List<Int>, max_chains: Size }

fn random_case(world: World, edit rng: random.Rng) -> Case {
  var order = List.filled_by(world.company_count() + world.person_count(), holder => holder)
  rng.shuffle(edit order)
  Case { world, rules: random_rules(edit rng), order, max_chains: [0, 1, 2, 1000][rng.below(4)] }
}

fn Case.is_company(self, holder: Int) -> Bool { holder < @world.company_count() }

fn Case.name(self, holder: Int) -> Text {
  if @is_company(holder) { "Company {holder}" } else { "Person {holder}" }
}

// The names in the order that they were entered.
fn Case.names(self, holders: [Int]) -> Text {
  @order.filter(holder => holders.has(holder)).map(holder => @name(holder)).join(", ")
}

fn twelfths(count: Int) -> Text { percentage(fraction_of(count, whole)) }

fn written(count: Int) -> Text {
  if count % 3 == 0 { "{count / 3 * 25}%" } else { "{count}/{whole}" }
}

fn words_for(rule: Rule) -> Str {
  if rule.counts_a_tie { "at least" } else { "more than" }
}

fn Case.file(self, edit rng: random.Rng) -> Text {
  var holdings = List<Text>()
  for company in 0..@world.company_count() {
    for holder in @order { holdings.append(@holdings(holder, company, edit rng)) }
  }

  rng.shuffle(edit holdings)
  people = @order.filter(holder => not @is_company(holder)).map(holder => "\"{@name(holder)}\"")
  companies = @order.filter(holder => @is_company(holder)).map(holder => "\"{@name(holder)}\"")
  """
    \{
      "subject": "{@name(0)}",
      "thresholds": \{
        "ownership": "{words_for(@rules.ownership)} {written(@rules.ownership.level)}",
        "votes": "{words_for(@rules.votes)} {written(@rules.votes.level)}",
        "board": "{words_for(@rules.board)} {written(@rules.board.level)}"
      },
      "people": [{people.join(", ")}],
      "companies": [{companies.join(", ")}],
      "holdings": [{holdings.join(",\n")}]
    }
    """
}

// Enters a holding in up to two pieces, the second under a name in capitals.
fn Case.holdings(self, holder: Int, company: Int, edit rng: random.Rng) -> List<Text> {
  all = [@world.shares, @world.votes, @world.seats].map(amounts => amounts[company][holder])
  first = all.map(count => rng.below(count + 1))
  second = List.filled_by(3, index => all[index] - first[index])
  [(@name(holder), first), (" {@name(holder).upper_ascii()}", second)]
    .filter(((_, counts)) => counts.sum() > 0)
    .map(((name, counts)) => holding(name, @name(company), counts[0], counts[1], counts[2]))
}

// Leaves out every field that may be left out.
fn holding(holder: Str, company: Str, shares: Int, votes: Int, seats: Int) -> Text {
  var text = "\{\"holder\": \"{holder}\", \"in\": \"{company}\""
  if shares > 0 { text.add(", \"shares\": \"{written(shares)}\"") }
  if votes != shares { text.add(", \"votes\": \"{written(votes)}\"") }
  if seats > 0 { text.add(", \"board\": \"{written(seats)}\"") }
  text + "}"
}

// A line of the report, with the lines that are indented under it.
data Item { line: Text, below: List<Item> }

fn outline(lines: [Str]) -> List<Item> {
  var items = List<Item>(), start = 0
  while start < lines.size {
    rest = lines[start + 1..]
    count = rest.find_where(line => not line.starts_with("  ")) else rest.size
    items.push(Item { line: lines[start], below: outline(rest[..count].map(line => line[2..])) })
    start += 1 + count
  }

  items
}

fn lines_of(items: [Item]) -> List<Text> { items.map(item => copy item.line) }

// The entries of a section, which has to say so if there are none.
fn entries(section: Item) -> List<Item> {
  expect not section.below.is_empty()
  if lines_of(section.below) == ["None"] { [] } else { copy section.below }
}

data Figure { ground: Text, known: Fraction, most: Fraction, rule: Rule }

fn Figure.is_met_by(self, amount: Fraction) -> Bool {
  level = fraction_of(@rule.level, whole)
  amount.exceeds(level) or (@rule.counts_a_tie and amount == level)
}

fn Figure.line(self) -> Text {
  var line = "{@ground} {percentage(@known)}"
  if @most != @known { line.add(", at most {percentage(@most)}") }
  if @is_met_by(@known) { return line + ": meets the threshold" }
  if @is_met_by(@most) { line + ": could meet the threshold" } else { line }
}

fn Case.owned_by(self, person: Int) -> Fraction {
  (top, bottom) = @world.owned_by(person)
  fraction_of(top, bottom)
}

fn Case.traced(self) -> Fraction {
  (top, bottom) =
    @world.owned_through(@world.shares.map(row => row[@world.company_count()..].sum()))
  fraction_of(top, bottom)
}

fn Case.untraced(self) -> Fraction { Fraction.one().minus(@traced()) else panic("over 100%") }

// The figures that are shown for a person.
fn Case.figures(self, person: Int) -> List<Figure> {
  owned = @owned_by(person)
  known = @world.commanded_by(person)
  most = @world.most_commanded_by(person)
  [
    Figure {
      ground: "ownership",
      known: owned,
      most: owned.plus(@untraced()),
      rule: @rules.ownership,
    },
    Figure {
      ground: "votes",
      known: fraction_of(known.votes, known.castable),
      most: fraction_of(most.votes, most.castable),
      rule: @rules.votes,
    },
    Figure {
      ground: "board",
      known: fraction_of(known.seats, whole),
      most: fraction_of(most.seats, whole),
      rule: @rules.board,
    },
  ].filter(figure => figure.ground == "ownership" or not figure.most.is_zero())
}

fn Case.section_of(self, person: Int) -> Str {
  if @world.is_reportable(person, @rules) { return "REPORTABLE" }
  if @figures(person).any(figure => figure.is_met_by(figure.most)) {
    "UNDECIDED"
  } else {
    "CLEARED"
  }
}

// The people in the order that they were entered, and last anyone else, unless they're cleared.
fn Case.people_in(self, section: Str) -> List<Int> {
  var people = @order.map(holder => holder - @world.company_count()).filter(person => person >= 0)
  if section != "CLEARED" { people.push(@world.stranger()) }
  people.filter(person => @section_of(person) == section)
}

fn Case.check_summary(self, lines: [Item]) {
  shown = [@rules.ownership, @rules.votes, @rules.board].map(
    rule => "{words_for(rule)} {twelfths(rule.level)}"
  )
  expect lines_of(lines) == [
    "Ultimate owners of {@name(0)}",
    "Thresholds: ownership {shown[0]}, votes {shown[1]}, board {shown[2]}",
    "Ownership: {percentage(@traced())} traced, {percentage(@untraced())} untraced",
    if @people_in("UNDECIDED").is_empty() {
      "The list is final."
    } else {
      "The list is not final."
    },
  ]
}

fn Case.check_people(self, section: Item) {
  people = @people_in(section.line)
  listed = entries(section)
  expect lines_of(listed) == people.map(person => {
    if person == @world.stranger() { return "(Anyone who hasn't been entered)" }
    @name(@world.holder_of(person))
  })

  for position, person in people {
    figures = listed[position].below.filter(item => not item.line.starts_with("controls "))
    expect lines_of(figures) == @figures(person).map(figure => figure.line())
  }
}

fn Case.check(self, text: Str) {
  items = outline(text.lines().filter(line => not line.is_empty()))
  @check_summary(items[..4])
  expect lines_of(items[4..])
    == ["REPORTABLE", "UNDECIDED", "CLEARED", "GAPS THAT COULD CHANGE THE LIST", "OTHER GAPS"]
  for section in items[4..7] { @check_people(section) }
}

test "a case file's report says what the models say" {
  var rng = random.new(5)
  for world in random_worlds(1500) {
    case = random_case(world, edit rng)
    case.check(report.write(assess_file(case.file(edit rng)), case.max_chains))
  }
}
