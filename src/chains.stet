// The chains of shareholdings behind a person's ownership.
import ./fraction { Fraction }
import ./structure { Party, Structure }

// The person holds shares in the first company, each company in the next, and the last is the
// subject. None appears twice. `share` is the product of those holdings.
pub data Chain { companies: List<Size>, share: Fraction }

// The largest chains come first. If `has_more` is false, these are all that there are.
pub data Chains { largest: List<Chain>, has_more: Bool }

// The best chain of those that begin with its first `fixed` companies, and don't go on from there
// to any of `barred`.
data Candidate { chain: Chain, fixed: Size, barred: List<Size> }

// Finds the largest chains of one person after another, up to `max_count` for each.
pub type ChainFinder {
  structure: read Structure,
  subject: Size,
  above_by_shares: [Bool],
  max_count: Size,
  // For each company, the first person who was found to hold only that one, and their chains.
  precedents: Map<Size, (Size, Chains)> = Map(),
}

pub fn ChainFinder.new(
  structure: Structure,
  subject: Size,
  above_by_shares: [Bool],
  max_count: Size,
) -> ChainFinder {
  ChainFinder { structure, subject, above_by_shares, max_count }
}

// Everyone who holds only one company has the same chains in proportion, so a register takes one
// search.
pub fn ChainFinder.chains_of(edit self, person: Size) -> Chains {
  [company] = @structure.held_by(:person(person)) else return @search(person)
  held = shares_of(@structure, :person(person), company)
  if held.is_zero() { return @search(person) }
  if not @precedents.has(company) { @precedents[company] = (person, @search(person)) }
  (first, found) = @precedents[company]
  scale = held.divided_by(shares_of(@structure, :person(first), company))
    else panic("the first holds some")
  Chains {
    ..found,
    largest: found.largest.map(chain => Chain { ..chain, share: chain.share.times(scale) }),
  }
}

// This tries just the companies above the subject first, since there may be far more that aren't.
// But those others have a part in which of two equal chains is found first, and reports keep that
// order. So a tie is settled by searching them all.
fn ChainFinder.search(self, person: Size) -> Chains {
  search = Search {
    structure: @structure,
    person,
    subject: @subject,
    above_by_shares: @above_by_shares,
    scope: :above_subject,
  }

  if @above_by_shares.has(false) and search.run(@max_count) is :found(chains) { return chains }
  :found(chains) = Search { ..search, scope: :every_company }.run(@max_count)
    else panic("a full search settles every tie")
  chains
}

type Scope = above_subject | every_company

data Search {
  structure: read Structure,
  person: Size,
  subject: Size,
  above_by_shares: [Bool],
  scope: Scope,
}

// Only a search of every company can put equal chains in order, so a narrower one stops at a tie.
type Outcome = found(Chains) | tie

// A few dozen companies can form billions of chains, so this finds only as many as it's asked for,
// by Yen's algorithm. When a candidate is taken, the other chains that it stood for are divided
// into new candidates, by where they first turn away from it.
fn Search.run(self, max_count: Size) -> Outcome {
  var candidates = Heap<Candidate>(), found = List<Chain>()
  if @best_from(Chain { companies: [], share: Fraction.one() }, []) is some(chain) {
    candidates.push(Candidate { chain, fixed: 0, barred: [] }, is_larger)
  }

  while found.size < max_count and candidates.pop(is_larger) is some(taken) {
    var start = Chain { companies: [], share: Fraction.one() }
    for position, company in taken.chain.companies {
      barred = if position == taken.fixed { taken.barred + [company] } else { [company] }
      if position >= taken.fixed and @best_from(start, barred) is some(chain) {
        candidates.push(Candidate { chain, fixed: position, barred }, is_larger)
      }

      start.share = start.share.times(shares_of(@structure, @end_of(start), company))
      start.companies.push(company)
    }

    if @scope is :above_subject and candidates.peek() is some(next) and not is_larger(taken, next) {
      return :tie
    }

    found.push(taken.chain)
  }

  :found(Chains { largest: found, has_more: not candidates.is_empty() })
}

fn is_larger(first: Candidate, second: Candidate) -> Bool {
  first.chain.share.exceeds(second.chain.share)
}

// Requires that the holder has a holding in the company.
pub fn shares_of(structure: Structure, holder: Party, company: Size) -> read Fraction {
  structure.companies[company].holders[holder].shares
}

data Arrival { at: Party, from: Party, share: Fraction }

fn is_stronger(first: Arrival, second: Arrival) -> Bool { first.share.exceeds(second.share) }

fn Search.end_of(self, chain: Chain) -> Party {
  if chain.companies.last() is some(last) { :company(last) } else { :person(@person) }
}

// The largest chain that begins with `start`, and doesn't go next to any of `barred`. No holding is
// above 100%, so a share never grows along a chain, and Dijkstra's algorithm applies.
fn Search.best_from(self, start: Chain, barred: [Size]) -> Chain? {
  origin = @end_of(start)
  used = Set.of(start.companies)
  var came_from = Map<Party, Party>(), arrivals = Heap<Arrival>()
  arrivals.push(Arrival { at: origin, from: origin, share: start.share }, is_stronger)
  while arrivals.pop(is_stronger) is some(arrival) {
    if came_from.has(arrival.at) { continue }
    came_from[arrival.at] = arrival.from
    if arrival.at == :company(@subject) {
      companies = start.companies + route(came_from, origin, arrival.at)
      return Chain { companies, share: arrival.share }
    }

    for company in @structure.held_by(arrival.at) {
      if @scope is :above_subject and not @above_by_shares[company] { continue }
      held = shares_of(@structure, arrival.at, company)
      if held.is_zero() or used.has(company) or came_from.has(:company(company)) { continue }
      if arrival.at == origin and barred.has(company) { continue }
      next = Arrival { at: :company(company), from: arrival.at, share: arrival.share.times(held) }
      arrivals.push(next, is_stronger)
    }
  }

  none
}

// The companies after `origin`, as far as `end`.
fn route(came_from: Map<Party, Party>, origin: Party, end: Party) -> List<Size> {
  var companies = List<Size>(), at = end
  while at != origin and at is :company(company) {
    companies.push(company)
    at = came_from[at]
  }

  companies.reversed()
}
