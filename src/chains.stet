// The chains of shareholdings behind a person's ownership.
import ./fraction { Fraction }
import ./structure { Party, Structure }

// The person holds shares in the first company, each company in the next, and the last is the
// subject. None appears twice. `share` is the product of those holdings.
pub data Chain { companies: List<Size>, share: Fraction }

// The largest chains come first. If `has_more` is false, these are all that there are.
pub data Chains { largest: List<Chain>, has_more: Bool }

// The best chain of those that begin with its first `fixed` companies, and don't go on from there
// to any of `barred`.
data Candidate { chain: Chain, fixed: Size, barred: List<Size> }

// For each company, whether it's the subject or has a chain of shares that leads there.
pub fn leading_to(structure: Structure, subject: Size) -> List<Bool> {
  require subject < structure.companies.size

  structure.holder_graph(rights => not rights.shares.is_zero()).reached([subject])
}

// The chains of the first person who was found to hold shares in just this one company.
pub type Precedents { by_company: Map<Size, (Size, Chains)> = Map() }

pub fn Precedents.new() -> Precedents { Precedents {} }

// Anyone else who holds only that company has the same chains in proportion, so a register takes
// one search. Every call has to be about the same subject and count.
pub fn Precedents.chains_of(
  edit self,
  structure: Structure,
  person: Size,
  search: fn() -> Chains,
) -> Chains {
  [company] = structure.held_by(:person(person)) else return search()
  held = shares_of(structure, :person(person), company)
  if held.is_zero() { return search() }
  (first, found) = @by_company.get_or_insert_by(company, () => (person, search()))
  scale = held.divided_by(shares_of(structure, :person(first), company))
    else panic("the first holds some")
  Chains {
    ..found,
    largest: found.largest.map(chain => Chain { ..chain, share: chain.share.times(scale) }),
  }
}

// Only the companies that `lead_there` are searched, since there may be far more that don't. But
// those others have a part in which of two equal chains is found first, and reports keep that
// order. So a tie is settled by searching them all.
pub fn largest(
  structure: Structure,
  lead_there: [Bool],
  person: Size,
  subject: Size,
  max_count: Size,
) -> Chains {
  search = Search { structure, person, subject, only: lead_there }
  if lead_there.has(false) and search.largest(max_count) is some(found) { return found }
  Search { ..search, only: none }.largest(max_count) else panic("a full search settles every tie")
}

// A few dozen companies can form billions of chains, so this finds only as many as it's asked for,
// by Yen's algorithm. When a candidate is taken, the other chains that it stood for are divided
// into new candidates, by where they first turn away from it. A search of only some companies
// returns none at a tie.
fn Search.largest(self, max_count: Size) -> Chains? {
  var candidates = Heap<Candidate>(), found = List<Chain>()
  if @best_from(Chain { companies: [], share: Fraction.one() }, []) is some(chain) {
    candidates.push(Candidate { chain, fixed: 0, barred: [] }, is_larger)
  }

  while found.size < max_count and candidates.pop(is_larger) is some(taken) {
    var start = Chain { companies: [], share: Fraction.one() }
    for position, company in taken.chain.companies {
      barred = if position == taken.fixed { taken.barred + [company] } else { [company] }
      if position >= taken.fixed and @best_from(start, barred) is some(chain) {
        candidates.push(Candidate { chain, fixed: position, barred }, is_larger)
      }

      start.share = start.share.times(shares_of(@structure, @end_of(start), company))
      start.companies.push(company)
    }

    if @only is not none and candidates.peek() is some(next) and not is_larger(taken, next) {
      return none
    }

    found.push(taken.chain)
  }

  Chains { largest: found, has_more: not candidates.is_empty() }
}

fn is_larger(first: Candidate, second: Candidate) -> Bool {
  first.chain.share.exceeds(second.chain.share)
}

// Requires that the holder has a holding in the company.
pub fn shares_of(structure: Structure, holder: Party, company: Size) -> read Fraction {
  structure.companies[company].holders[holder].shares
}

data Search { structure: read Structure, person: Size, subject: Size, only: [Bool]? }
data Arrival { at: Party, from: Party, share: Fraction }

fn is_stronger(first: Arrival, second: Arrival) -> Bool { first.share.exceeds(second.share) }

fn Search.end_of(self, chain: Chain) -> Party {
  if chain.companies.last() is some(last) { :company(last) } else { :person(@person) }
}

// The largest chain that begins with `start`, and doesn't go next to any of `barred`. No holding is
// above 100%, so a share never grows along a chain, and Dijkstra's algorithm applies.
fn Search.best_from(self, start: Chain, barred: [Size]) -> Chain? {
  origin = @end_of(start)
  used = Set.of(start.companies)
  var came_from = Map<Party, Party>(), arrivals = Heap<Arrival>()
  arrivals.push(Arrival { at: origin, from: origin, share: start.share }, is_stronger)
  while arrivals.pop(is_stronger) is some(arrival) {
    if came_from.has(arrival.at) { continue }
    came_from[arrival.at] = arrival.from
    if arrival.at == :company(@subject) {
      companies = start.companies + route(came_from, origin, arrival.at)
      return Chain { companies, share: arrival.share }
    }

    for company in @structure.held_by(arrival.at) {
      if @only is some(is_searched) and not is_searched[company] { continue }
      held = shares_of(@structure, arrival.at, company)
      if held.is_zero() or used.has(company) or came_from.has(:company(company)) { continue }
      if arrival.at == origin and barred.has(company) { continue }
      next = Arrival { at: :company(company), from: arrival.at, share: arrival.share.times(held) }
      arrivals.push(next, is_stronger)
    }
  }

  none
}

// The companies after `origin`, as far as `end`.
fn route(came_from: Map<Party, Party>, origin: Party, end: Party) -> List<Size> {
  var companies = List<Size>(), at = end
  while at != origin and at is :company(company) {
    companies.push(company)
    at = came_from[at]
  }

  companies.reversed()
}
