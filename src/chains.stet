// The chains of shareholdings behind a person's ownership.
import ./fraction { Fraction }
import ./structure { Party, Structure }

// The person holds shares in the first company, each company in the next, and the last is the
// subject. None appears twice. `share` is the product of those holdings.
pub data Chain { companies: List<Size>, share: Fraction }

// The largest chains come first. If `has_more` is false, these are all that there are.
pub data Chains { largest: List<Chain>, has_more: Bool }

// The best chain of those that begin with its first `fixed` companies, and don't go on from there
// to any of `barred`.
data Candidate { chain: Chain, fixed: Size, barred: List<Size> }

// A few dozen companies can form billions of chains, so this finds only as many as it's asked for,
// by Yen's algorithm. When a candidate is taken, the other chains that it stood for are divided
// into new candidates, by where they first turn away from it.
pub fn largest(structure: Structure, person: Size, subject: Size, max_count: Size) -> Chains {
  search = Search { structure, person, subject }
  var candidates = Heap<Candidate>(), found = List<Chain>()
  if search.best_from(Chain { companies: [], share: Fraction.one() }, []) is some(chain) {
    candidates.push(Candidate { chain, fixed: 0, barred: [] }, is_larger)
  }

  while found.size < max_count and candidates.pop(is_larger) is some(taken) {
    var start = Chain { companies: [], share: Fraction.one() }
    for position, company in taken.chain.companies {
      barred = if position == taken.fixed { taken.barred + [company] } else { [company] }
      if position >= taken.fixed and search.best_from(start, barred) is some(chain) {
        candidates.push(Candidate { chain, fixed: position, barred }, is_larger)
      }

      start.share = start.share.times(shares_of(structure, search.end_of(start), company))
      start.companies.push(company)
    }

    found.push(taken.chain)
  }

  Chains { largest: found, has_more: not candidates.is_empty() }
}

fn is_larger(first: Candidate, second: Candidate) -> Bool {
  first.chain.share.exceeds(second.chain.share)
}

// Requires that the holder has a holding in the company.
pub fn shares_of(structure: Structure, holder: Party, company: Size) -> read Fraction {
  structure.companies[company].holders[holder].shares
}

data Search { structure: read Structure, person: Size, subject: Size }
data Arrival { at: Party, from: Party, share: Fraction }

fn is_stronger(first: Arrival, second: Arrival) -> Bool { first.share.exceeds(second.share) }

fn Search.end_of(self, chain: Chain) -> Party {
  if chain.companies.last() is some(last) { :company(last) } else { :person(@person) }
}

// The largest chain that begins with `start`, and doesn't go next to any of `barred`. No holding is
// above 100%, so a share never grows along a chain, and Dijkstra's algorithm applies.
fn Search.best_from(self, start: Chain, barred: [Size]) -> Chain? {
  origin = @end_of(start)
  used = Set.of(start.companies)
  var came_from = Map<Party, Party>(), arrivals = Heap<Arrival>()
  arrivals.push(Arrival { at: origin, from: origin, share: start.share }, is_stronger)
  while arrivals.pop(is_stronger) is some(arrival) {
    if came_from.has(arrival.at) { continue }
    came_from[arrival.at] = arrival.from
    if arrival.at == :company(@subject) {
      companies = start.companies + route(came_from, origin, arrival.at)
      return Chain { companies, share: arrival.share }
    }

    for company in @structure.held_by(arrival.at) {
      held = shares_of(@structure, arrival.at, company)
      if held.is_zero() or used.has(company) or came_from.has(:company(company)) { continue }
      if arrival.at == origin and barred.has(company) { continue }
      next = Arrival { at: :company(company), from: arrival.at, share: arrival.share.times(held) }
      arrivals.push(next, is_stronger)
    }
  }

  none
}

// The companies after `origin`, as far as `end`.
fn route(came_from: Map<Party, Party>, origin: Party, end: Party) -> List<Size> {
  var companies = List<Size>(), at = end
  while at != origin and at is :company(company) {
    companies.push(company)
    at = came_from[at]
  }

  companies.reversed()
}
