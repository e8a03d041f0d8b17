import ./samples { amount }

const ann: Owner = :person(0)
const bob: Owner = :person(1)
const holding: Owner = :company(0)

fn Split.share_of(self, owner: Owner) -> Fraction {
  Fraction.ratio(@parts.get(owner) else Nat.zero(), @whole)
}

// The first owner has all that the second doesn't.
pub fn between(first: Owner, second: Owner, share: Str) -> Split {
  var split = Split.all_to(first)
  split.transfer(first, second, amount(share))
  split
}

test "a transfer moves a share of the whole" {
  var split = between(ann, bob, "1/3")
  split.transfer(ann, holding, amount("25%"))
  expect [ann, bob, holding].all(owner => split.parts.has(owner))
  expect split.share_of(ann) == amount("5/12") and split.share_of(holding) == amount("25%")
  expect between(ann, bob, "100%").parts.keys() == [bob]
}

test "looking through a company multiplies, and adds to a direct holding" {
  var split = between(ann, holding, "90%")
  split.look_through(holding, between(bob, ann, "1/6"))
  expect split.share_of(ann) == amount("25%") and split.share_of(bob) == amount("75%")
  expect not split.parts.has(holding)
}

test "a company's own shares go to its other owners, if it has any" {
  var split = between(ann, holding, "20%")
  split.transfer(ann, bob, amount("20%"))
  expect split.cancel(holding)
  expect split.share_of(bob) == amount("25%")

  var closed = Split.all_to(holding)
  expect not closed.cancel(holding)
}
