// The people and companies that an analyst has entered, who holds what, and who acts together.
part proofs/structure

import graph
import unicode
import ./divisors { Whole }
import ./fraction { Fraction }

// A position in a Structure's `people` or `companies`.
pub type Party = person(Size) | company(Size)

pub fn as_parties(people: [Size]) -> List<Party> { people.map(person => Party.person(person)) }

// Parts of one company: of its shares, of its votes, and of its board, by the power to appoint it.
pub data Rights {
  shares: Fraction = Fraction.zero(),
  votes: Fraction = Fraction.zero(),
  seats: Fraction = Fraction.zero(),
}

pub type Right = shares | votes | seats

internal spec fn Rights.of(self, right: Right) -> Fraction {
  match right {
    :shares => @shares
    :votes => @votes
    :seats => @seats
  }
}

pub spec fn Rights.is_sum_of(self, first: Rights, second: Rights) -> Bool {
  every right: Right { @of(right).is_sum_of(first.of(right), second.of(right)) }
}

// Shares that carry one vote each.
pub fn Rights.ordinary(shares: Fraction) -> Rights { Rights { shares, votes: shares } }

pub fn has_a_say(rights: Rights) -> Bool {
  not rights.votes.is_zero() or not rights.seats.is_zero()
}

fn Rights.plus(self, other: Rights) -> Rights {
  claim result.is_sum_of(self, other)

  Rights {
    shares: @shares.plus(other.shares),
    votes: @votes.plus(other.votes),
    seats: @seats.plus(other.seats),
  }
}

pub type Company {
  pub readonly name: Text,
  pub readonly holders: Map<Party, Rights> = Map(),
  pub readonly undocumented: Rights,
}
  claim every right: Right { makes_whole(@holders, @undocumented, right) }

// Whether the holders' parts and the rest add up to exactly one hundred percent.
pub spec fn makes_whole(holders: Map<Party, Rights>, rest: Rights, right: Right) -> Bool {
  opaque
  every units: Whole {
    if all_fit(holders, right, units.value) {
      rest.of(right).equals(units.value - total_held(holders, right, units.value), units.value)
    }
  }
}

pub spec fn all_fit(holders: Map<Party, Rights>, right: Right, units: Int) -> Bool {
  every _, rights in holders { rights.of(right).fits(units) }
}

pub spec fn total_held(holders: Map<Party, Rights>, right: Right, units: Int) -> Int {
  holders.entry_list().sum(entry => entry.value.of(right).of(units))
}

// Whether the holder has gained these rights, and nobody else's have changed.
pub spec fn has_gained(
  before: Map<Party, Rights>,
  after: Map<Party, Rights>,
  holder: Party,
  rights: Rights,
) -> Bool {
  total = after.get(holder) else return false
  is_added = if before.get(holder) is some(had) {
    total.is_sum_of(had, rights)
  } else {
    total == rights
  }

  is_added and after.entry_list() == map_with_entry(before.entry_list(), holder, total)
}

fn Company.add_holding(edit self, holder: Party, rights: Rights, name: Str) {
  claim fails == any right: Right { rights.of(right).exceeds((old @undocumented).of(right)) }
  claim if fails { identical(self, old self) }
  claim if succeeds {
    has_gained(old @holders, @holders, holder, rights) and @name == old @name
  }

  spec before = self
  left = @undocumented
  @undocumented = Rights {
    shares: left.shares.minus(rights.shares) else fail EntryError.too_many_shares(name),
    votes: left.votes.minus(rights.votes) else fail EntryError.too_many_votes(name),
    seats: left.seats.minus(rights.seats) else fail EntryError.too_many_seats(name),
  }

  @holders[holder] = if @holders.get(holder) is some(had) { had.plus(rights) } else { rights }
  prove every right: Right { makes_whole(@holders, @undocumented, right) } by {
    holding_keeps_whole(before, @holders, @undocumented, holder, rights, right)
  }
}

// What a group's members put together. `control` is only their votes and board seats.
pub type Pooling = everything | control

// People who act together. The members are positions in a Structure's `people`.
pub type Group {
  pub readonly name: Text,
  pub readonly members: List<Size>,
  pub readonly pools: Pooling,
}
  claim @members.size >= 2 and are_different(@members)

pub spec fn are_different(people: [Size]) -> Bool {
  every at, person in people { not people[..at].has(person) }
}

// What a name stands for. A group isn't a party, since it holds nothing itself.
type Named = party(Party) | group

pub type Structure {
  pub readonly people: List<Text> = [],
  pub readonly companies: List<Company> = [],
  pub readonly groups: List<Group> = [],
  named_by_key: Map<Text, Named> = Map(),
  companies_by_holder: Map<Party, List<Size>> = Map(),
  groups_by_member: Map<Party, List<Size>> = Map(),
}
  // The index by holder has each holding once, and nothing else.
  claim every holder: Party {
    every index, company in @companies {
      index_of(@companies_by_holder, holder).count_of(index)
        == if company.holders.has(holder) { 1 } else { 0 }
    }
  }
  claim every holder: Party {
    every index in index_of(@companies_by_holder, holder) { index < @companies.size }
  }
  // The index by member has each of a person's groups, and nothing else.
  claim every person: Size {
    every index, group in @groups {
      index_of(@groups_by_member, :person(person)).has(index) == group.members.has(person)
    }
  }
  claim every member: Party {
    every index in index_of(@groups_by_member, member) { index < @groups.size }
  }

spec fn index_of(by_party: Map<Party, List<Size>>, party: Party) -> [Size] {
  by_party.get(party) else []
}

pub type EntryError =
  | blank_name
  | duplicate_name(Text)
  | unknown_name(Text)
  | not_a_company(Text)
  | too_many_shares(Text)
  | too_many_votes(Text)
  | too_many_seats(Text)
  | not_a_person(Text)
  | is_a_group(Text)
  | too_few_members(Text)

pub EntryError is Shown {
  fn text(self) -> Text {
    match self {
      :blank_name => "a name is blank"
      :duplicate_name(name) => "\"{name}\" is listed twice"
      :unknown_name(name) => "\"{name}\" isn't among the people or the companies"
      :not_a_company(name) => "\"{name}\" is a person, not a company"
      :too_many_shares(name) => "the shares in \"{name}\" add up to more than 100%"
      :too_many_votes(name) => "the votes in \"{name}\" add up to more than 100%"
      :too_many_seats(name) => "the board seats in \"{name}\" add up to more than 100%"
      :not_a_person(name) => "\"{name}\" is a company, not a person"
      :is_a_group(name) => "\"{name}\" is a group, not a person or a company"
      :too_few_members(name) => "\"{name}\" needs at least two members"
    }
  }
}

pub fn Structure.new() -> Structure { Structure {} }

pub fn Structure.add_person(edit self, name: Str) fails EntryError {
  claim identical(@companies, old @companies)
  claim if succeeds {
    @people == old @people + [name] and @find(name) == :person((old @people).size)
  }

  @register(name, :party(:person(@people.size)))
  @people.push(name)
}

pub fn Structure.add_company(edit self, name: Str) fails EntryError {
  spec count = (old @companies).size
  claim @people == old @people and identical(@companies[..count], old @companies)
  claim if succeeds {
    @find(name) == :company(count) and @companies[count].holders.is_empty()
  }

  @register(name, :party(:company(@companies.size)))
  whole = Fraction.one()
  @companies.push(Company {
    name,
    undocumented: Rights { shares: whole, votes: whole, seats: whole },
  })
}

// The members have to be two or more different people. A refused group changes nothing.
pub fn Structure.add_group(edit self, name: Str, members: [Str], pools: Pooling) fails EntryError {
  spec count = (old @groups).size
  claim if fails { identical(self, old self) }
  claim @people == old @people and identical(@companies, old @companies)
  claim if succeeds {
    @groups.size == count + 1
      and identical(@groups[..count], old @groups)
      and @groups[count].pools == pools
      and (old self).are_named(members, @groups[count].members)
  }

  people = @find_people(members)
  if people.size < 2 { fail EntryError.too_few_members(name) }
  @register(name, :group)
  index_members(edit @groups_by_member, people, @groups.size)
  @groups.push(Group { name, members: people, pools })
}

fn index_members(edit groups_by_member: Map<Party, List<Size>>, members: [Size], group: Size) {
  claim is_indexed(old groups_by_member, groups_by_member, members, group)

  for at, person in members {
    invariant is_indexed(old groups_by_member, groups_by_member, members[..at], group)

    groups_by_member.get_or_insert(:person(person), []).push(group)
  }
}

// Whether the index has gained this group for these members, and is otherwise the same.
spec fn is_indexed(
  before: Map<Party, List<Size>>,
  after: Map<Party, List<Size>>,
  members: [Size],
  group: Size,
) -> Bool {
  every party: Party, index: Size {
    index_of(after, party).has(index)
      == (index_of(before, party).has(index)
        or (index == group and party is :person(person) and members.has(person)))
  }
}

// Names are matched loosely, so that "ANN LEE" and "AnnLee" can't split one person's holdings in
// two. In Turkish, I is the capital of ı and İ of i, so all four count as one letter.
fn key_of(name: Str) -> Text {
  visible = unicode.split_where(name, is_invisible).join("")
  unicode.nfd(unicode.name_key(visible)).replace("ı", "i").replace("i\u{307}", "i")
}

// U+2800 is a Braille cell with no dots, and U+FFF9 to U+FFFC mark annotations and objects.
fn is_invisible(c: Char) -> Bool {
  c.is_space()
    or unicode.category(c) is :control
    or unicode.is_default_ignorable(c)
    or c is '\u{2800}' | '\u{fff9}'..='\u{fffc}'
}

fn Structure.register(edit self, name: Str, named: Named) {
  // A name never comes to stand for someone else.
  claim every key, known in old @named_by_key { @named_by_key.get(key) == known }

  key = key_of(name)
  if key.is_empty() { fail EntryError.blank_name }
  if @named_by_key.has(key) { fail EntryError.duplicate_name(name) }
  @named_by_key[key] = named
}

// Adds to whatever the holder already has in the company. A refused holding changes nothing.
pub fn Structure.add_holding(edit self, holder: Str, company: Str, rights: Rights)
    fails EntryError {
  claim if fails { identical(self, old self) }
  claim @people == old @people and identical(@named_by_key, old @named_by_key)
  claim if (old self).find(holder) returns _ and (old self).find_company(company) returns index {
    fails == any right: Right {
      rights.of(right).exceeds((old @companies)[index].undocumented.of(right))
    }
  }

  claim if succeeds {
    (old self).find(holder) returns party
      and (old self).find_company(company) returns index
      and has_gained((old @companies)[index].holders, @companies[index].holders, party, rights)
      and identical(@companies, (old @companies).with_item_at(index, @companies[index]))
  }

  party = @find(holder)
  index = @find_company(company)
  is_new = not @companies[index].holders.has(party)
  @companies[index].add_holding(party, rights, company)
  if is_new { @companies_by_holder.get_or_insert(party, []).push(index) }
}

fn Structure.find(self, name: Str) -> Party {
  named = @named_by_key.get(key_of(name)) else fail EntryError.unknown_name(name)
  :party(party) = named else fail EntryError.is_a_group(name)
  party
}

// Whether the names stand for these people, in this order.
spec fn Structure.are_named(self, names: [Str], people: [Size]) -> Bool {
  people.size == names.size
    and every at, name in names { @find(name) returns party and party == :person(people[at]) }
}

// Fails if two of the names stand for one person.
fn Structure.find_people(self, names: [Str]) -> List<Size> {
  claim if succeeds { are_different(result) and @are_named(names, result) }

  var people = Set<Size>()
  for name in names {
    :person(index) = @find(name) else fail EntryError.not_a_person(name)
    if not people.add(index) { fail EntryError.duplicate_name(name) }
  }

  people.keys()
}

pub fn Structure.find_company(self, name: Str) -> Size fails EntryError {
  :company(index) = @find(name) else fail EntryError.not_a_company(name)
  index
}

pub fn Structure.name_of(self, party: Party) -> Str {
  match party {
    :person(index) => @people[index]
    :company(index) => @companies[index].name
  }
}

// The companies in which the party has a direct holding.
pub fn Structure.held_by(self, holder: Party) -> [Size] {
  claim every index in result { index < @companies.size }
  claim every index, company in @companies { result.has(index) == company.holders.has(holder) }
  claim every at, index in result { not result[..at].has(index) } by {
    count_of_concat(result[..at], result[at..], index)
  }

  @companies_by_holder.get(holder) else []
}

// The person's groups, as positions in `groups`, in that order.
pub fn Structure.groups_of(self, person: Size) -> [Size] {
  claim every index in result { index < @groups.size }
  claim every index, group in @groups { result.has(index) == group.members.has(person) }

  @groups_by_member.get(:person(person)) else []
}

// Whether every share of these companies is held by one of them.
pub spec fn Structure.is_closed_circle(self, members: [Size]) -> Bool {
  every member in members {
    member < @companies.size
      and @companies[member].undocumented.shares.top() == 0
      and every holder, rights in @companies[member].holders {
        rights.shares.top() == 0 or (holder is :company(index) and members.has(index))
      }
  }
}

pub fn Structure.holds_every_share(self, members: [Size]) -> Bool {
  claim result == @is_closed_circle(members)

  inside = Set.of(members)
  members.all(member => {
    company = @companies[member]
    company.undocumented.shares.is_zero() and company.holders.all((holder, rights) => {
      rights.shares.is_zero() or (holder is :company(index) and inside.has(index))
    })
  })
}

// A graph with an edge from each company to every company whose holding in it counts.
pub fn Structure.holder_graph(self, counts: fn(Rights) -> Bool) -> graph.Graph {
  claim result.node_count == @companies.size

  graph.Graph.of(@companies, (edges, company) => {
    for party, rights in company.holders {
      if party is :company(holder) and counts(rights) { edges.add(holder) }
    }
  })
}
