import random
import ./assessment { Support, Supports, assess }
import ./models { fraction_of, whole }
import ./ownership
import ./samples { amount, sample, usual_thresholds }
import ./worlds { random_worlds }

fn support_of_first(lines: [Str], max_chains: Size) -> Support {
  sample(lines).assessed().support(0, max_chains)
}

test "the largest chains are listed, and the rest are added up" {
  lines = ["ann T 10%", "A T 30%", "B T 60%", "ann A 1/2", "A B 100%"]
  support = support_of_first(lines, 2)
  expect support.chains.largest == [
    Chain { companies: [1, 2, 0], share: amount("30%") },
    Chain { companies: [1, 0], share: amount("15%") },
  ]
  expect support.chains.has_more and support.unlisted == amount("10%")
  expect support_of_first(lines, 3).unlisted.is_zero()
}

test "what a circle adds is apart from the chains" {
  support = support_of_first(["ann T 20%", "H T 80%", "T H 50%", "bob H 50%"], 10)
  expect support.chains.largest == [Chain { companies: [0], share: amount("20%") }]
  expect not support.chains.has_more and support.unlisted == amount("2/15")
}

test "a trillion chains take no longer than the few that are listed" {
  var lines: List<Text> = ["A0 T 50%", "B0 T 50%", "ann A40 100%", "ann B40 100%"]
  for level in 0..40 {
    for pair in ["AA", "AB", "BA", "BB"] {
      lines.push("{pair[..1]}{level + 1} {pair[1..]}{level} 50%")
    }
  }

  support = support_of_first(lines.map(line => line[..]), 3)
  expect support.chains.largest.all(chain => chain.share == Fraction(1, 1 << 41))
  expect support.unlisted == Fraction((1 << 41) - 3, 1 << 41)
}

test "the chains are those that trying every route finds, largest first" {
  for world in random_worlds(2000) {
    built = world.structure()
    assessed = assess(built, "0", usual_thresholds())
    for person in 0..world.person_count() {
      routes = world.chains_after([world.holder_of(person)], 1)
      found = assessed.support(person, routes.size + 1).chains
      expect found.largest.size == routes.size and not found.has_more
      for (companies, product) in routes {
        share = fraction_of(product, whole.pow(companies.size))
        expect found.largest.has(Chain { companies: companies.map(each => Size(each)), share })
      }

      for next in 1..routes.size {
        expect not found.largest[next].share.exceeds(found.largest[next - 1].share)
      }

      expect assessed.support(person, 2).chains.has_more == (routes.size > 2)
    }
  }
}

test "skipping the companies that lead nowhere never changes the order of equal chains" {
  var rng = random.new(24)
  for _ in 0..1000 {
    // Every holding is the same, so that many chains are equal.
    var lines: List<Text> = ["ann C0 0%"]
    for _ in 0..20 {
      holder = if rng.below(3) == 0 { "ann" } else { "C{rng.below(10)}" }
      lines.push_unique("{holder} C{rng.below(10)} 1/11")
    }

    built = sample(lines.map(line => line[..])).structure()
    all = List.filled(built.companies.size, true)
    max_count = Size(rng.below(5))
    owned = ownership.resolve(built, 0)
    expect ChainFinder(built, 0, owned.above_by_shares, max_count).search(0)
      == ChainFinder(built, 0, all, max_count).search(0)
  }
}

test "someone's chains are the same whoever's were found before" {
  for world in random_worlds(2000) {
    assessed = assess(world.structure(), "0", usual_thresholds())
    var supports = Supports(assessed, 2)
    for person in 0..world.person_count() {
      expect supports.of(person) == assessed.support(person, 2)
    }
  }
}

test "a company with no bearing on the subject decides which of two equal chains comes first" {
  north = "      50% = 100% of North x 50% of Acme\n"
  south = "      50% = 100% of South x 50% of Acme\n"
  in_acme = ["North Acme 50%", "South Acme 50%"]
  anns = ["Ann North 100%", "Ann South 100%"]
  expect sample(in_acme[..] + ["South Other 100%"] + anns, ["Ann"]).report().contains(south + north)
  expect sample(in_acme[..] + anns, ["Ann"]).report().contains(north + south)
}
