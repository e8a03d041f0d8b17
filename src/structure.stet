// The people and companies that an analyst has entered, and who holds what.
import graph
import unicode
import ./fraction { Fraction }

// A position in a Structure's `people` or `companies`.
pub type Party = person(Size) | company(Size)

// Parts of one company: of its shares, of its votes, and of its board, by the power to appoint it.
pub data Rights {
  shares: Fraction = Fraction.zero(),
  votes: Fraction = Fraction.zero(),
  seats: Fraction = Fraction.zero(),
}

// Shares that carry one vote each.
pub fn Rights.ordinary(shares: Fraction) -> Rights { Rights { shares, votes: shares } }

fn Rights.plus(self, other: Rights) -> Rights {
  Rights {
    shares: @shares.plus(other.shares),
    votes: @votes.plus(other.votes),
    seats: @seats.plus(other.seats),
  }
}

pub type Company {
  pub readonly name: Text,
  pub readonly holders: Map<Party, Rights> = Map(),
  // What's left of the whole after `holders`.
  pub readonly undocumented: Rights,
}

pub type Structure {
  pub readonly people: List<Text> = [],
  pub readonly companies: List<Company> = [],
  parties_by_key: Map<Text, Party> = Map(),
  companies_by_holder: Map<Party, List<Size>> = Map(),
}

pub type EntryError =
  | blank_name
  | duplicate_name(Text)
  | unknown_name(Text)
  | not_a_company(Text)
  | too_many_shares(Text)
  | too_many_votes(Text)
  | too_many_seats(Text)

pub EntryError is Shown {
  fn text(self) -> Text {
    match self {
      :blank_name => "a name is blank"
      :duplicate_name(name) => "\"{name}\" is listed twice"
      :unknown_name(name) => "\"{name}\" isn't among the people or the companies"
      :not_a_company(name) => "\"{name}\" is a person, not a company"
      :too_many_shares(name) => "the shares in \"{name}\" add up to more than 100%"
      :too_many_votes(name) => "the votes in \"{name}\" add up to more than 100%"
      :too_many_seats(name) => "the board seats in \"{name}\" add up to more than 100%"
    }
  }
}

pub fn Structure.new() -> Structure { Structure {} }

pub fn Structure.add_person(edit self, name: Str) {
  @register(name, :person(@people.size))
  @people.push(name)
}

pub fn Structure.add_company(edit self, name: Str) {
  @register(name, :company(@companies.size))
  whole = Fraction.one()
  @companies.push(Company {
    name,
    undocumented: Rights { shares: whole, votes: whole, seats: whole },
  })
}

// Names are matched loosely, so that "ANN" and "Ann" can't split one person's holdings in two.
fn Structure.register(edit self, name: Str, party: Party) {
  key = unicode.name_key(name)
  if key.is_empty() { fail EntryError.blank_name }
  if @parties_by_key.has(key) { fail EntryError.duplicate_name(name) }
  @parties_by_key[key] = party
}

// Adds to whatever the holder already has in the company. A refused holding changes nothing.
pub fn Structure.add_holding(edit self, holder: Str, company: Str, rights: Rights) {
  claim if fails { identical(self, old self) }

  party = @find(holder)
  index = @find_company(company)
  edit held = @companies[index]
  left = held.undocumented
  held.undocumented = Rights {
    shares: left.shares.minus(rights.shares) else fail EntryError.too_many_shares(company),
    votes: left.votes.minus(rights.votes) else fail EntryError.too_many_votes(company),
    seats: left.seats.minus(rights.seats) else fail EntryError.too_many_seats(company),
  }

  if not held.holders.has(party) { @companies_by_holder.get_or_insert(party, []).push(index) }
  edit total = held.holders.get_or_insert(party, Rights {})
  total = total.plus(rights)
}

fn Structure.find(self, name: Str) -> Party {
  @parties_by_key.get(unicode.name_key(name)) else fail EntryError.unknown_name(name)
}

pub fn Structure.find_company(self, name: Str) -> Size {
  :company(index) = @find(name) else fail EntryError.not_a_company(name)
  index
}

pub fn Structure.name_of(self, party: Party) -> Str {
  match party {
    :person(index) => @people[index]
    :company(index) => @companies[index].name
  }
}

// The companies in which the party has a direct holding.
pub fn Structure.held_by(self, holder: Party) -> [Size] { @companies_by_holder.get(holder) else [] }

// A graph with an edge from each company to every company whose holding in it counts.
pub fn Structure.holder_graph(self, counts: fn(Rights) -> Bool) -> graph.Graph {
  claim result.node_count == @companies.size

  graph.Graph.of(@companies, (edges, company) => {
    for party, rights in company.holders {
      if party is :company(holder) and counts(rights) { edges.add(holder) }
    }
  })
}
