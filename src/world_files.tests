// Writes a random world as a case file, in any order and with names spelled in several ways.
import random
import ./models { ModelGroup, Rule, Rules, World, whole }
import ./worlds { random_rules }

// A world as an analyst entered it. `order` has each company and person once.
pub data Case {
  world: World,
  rules: Rules,
  order: List<Int>,
  max_chains: Size,
  groups: List<ModelGroup> = [],
}

pub fn random_case(world: World, edit rng: random.Rng) -> Case {
  var order = List.filled_by(world.company_count() + world.person_count(), holder => holder)
  rng.shuffle(edit order)
  Case { world, rules: random_rules(edit rng), order, max_chains: [0, 1, 2, 1000][rng.below(4)] }
}

pub fn Case.is_company(self, holder: Int) -> Bool { holder < @world.company_count() }

pub fn Case.name(self, holder: Int) -> Text {
  if @is_company(holder) { "Company {holder}" } else { "Person {holder}" }
}

pub fn Case.person_name(self, person: Int) -> Text { @name(@world.holder_of(person)) }

fn written(count: Int) -> Text {
  if count % 3 == 0 { "{count / 3 * 25}%" } else { "{count}/{whole}" }
}

pub fn words_for(rule: Rule) -> Str {
  if rule.counts_a_tie { "at least" } else { "more than" }
}

pub fn Case.file(self, edit rng: random.Rng) -> Text {
  var holdings = List<Text>()
  for company in 0..@world.company_count() {
    for holder in @order { holdings.append(@holdings(holder, company, edit rng)) }
  }

  rng.shuffle(edit holdings)
  people = @order.filter(holder => not @is_company(holder)).map(holder => "\"{@name(holder)}\"")
  companies = @order.filter(holder => @is_company(holder)).map(holder => "\"{@name(holder)}\"")
  """
    \{
      "subject": "{@name(0)}",
      "thresholds": \{
        "ownership": "{words_for(@rules.ownership)} {written(@rules.ownership.level)}",
        "votes": "{words_for(@rules.votes)} {written(@rules.votes.level)}",
        "board": "{words_for(@rules.board)} {written(@rules.board.level)}"
      },
      "people": [{people.join(", ")}],
      "companies": [{companies.join(", ")}],
      "holdings": [{holdings.join(",\n")}]{@groups_field()}
    }
    """
}

// Enters the members under their names in capitals.
fn Case.groups_field(self) -> Text {
  if @groups.is_empty() { return "" }
  entered = List.filled_by(@groups.size, index => {
    group = @groups[index]
    members = group.members.map(member => "\"{@person_name(member).upper_ascii()}\"").join(", ")
    "\{\"name\": \"Group {index}\", \"members\": [{members}], \"pools\": \"{group.pools.name}\"}"
  })

  ", \"groups\": [{entered.join(", ")}]"
}

// Enters a holding in up to two pieces, the second under a name in capitals.
fn Case.holdings(self, holder: Int, company: Int, edit rng: random.Rng) -> List<Text> {
  all = [@world.shares, @world.votes, @world.seats].map(amounts => amounts[company][holder])
  first = all.map(count => rng.below(count + 1))
  second = List.filled_by(3, index => all[index] - first[index])
  [(@name(holder), first), (" {@name(holder).upper_ascii()}", second)]
    .filter(((_, counts)) => counts.sum() > 0)
    .map(((name, counts)) => holding(name, @name(company), counts[0], counts[1], counts[2]))
}

// Leaves out every field that may be left out.
fn holding(holder: Str, company: Str, shares: Int, votes: Int, seats: Int) -> Text {
  var text = "\{\"holder\": \"{holder}\", \"in\": \"{company}\""
  if shares > 0 { text.add(", \"shares\": \"{written(shares)}\"") }
  if votes != shares { text.add(", \"votes\": \"{written(votes)}\"") }
  if seats > 0 { text.add(", \"board\": \"{written(seats)}\"") }
  text + "}"
}
