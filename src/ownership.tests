import ./models { fraction_of }
import ./samples { amount, sample }
import ./worlds { random_worlds }

test "shares are multiplied along each chain, and the chains are added" {
  found =
    resolve(sample(["ann T 10%", "A T 30%", "B T 60%", "ann A 1/3", "A B 50%"]).structure(), 0)
  expect found.of_person(0) == amount("30%")
  expect found.undocumented_at(1) == amount("40%") and found.undocumented_at(2) == amount("30%")
  expect found.traced == amount("30%") and found.untraced == amount("70%")
}

test "companies that hold each other pass everything on to their other owners" {
  found = resolve(sample(["ann T 20%", "H T 80%", "T H 50%", "bob H 50%"]).structure(), 0)
  expect found.of_person(0) == amount("1/3") and found.of_person(1) == amount("2/3")
  expect found.untraced.is_zero()
}

test "a company's own shares raise everyone else's" {
  expect resolve(sample(["ann T 24%", "T T 10%"]).structure(), 0).of_person(0) == amount("4/15")
}

test "shares that end among companies that wholly own each other are untraced" {
  found =
    resolve(sample(["ann T 70%", "A T 20%", "B T 10%", "A B 100%", "B A 100%"]).structure(), 0)
  expect found.untraced == amount("30%")
  expect found.closed_circles == [ClosedCircle { members: [1, 2], share: amount("30%") }]
  expect resolve(sample(["T T 100%"]).structure(), 0).untraced == Fraction.one()
}

test "what the subject holds makes no difference" {
  found = resolve(sample(["ann T 100%", "T S 50%"]).structure(), 0)
  expect found.traced == Fraction.one() and found.undocumented_at(1).is_zero()
}

test "people's traced shares are added, and what's untraced counts once" {
  found = resolve(sample(["ann T 10%", "A T 40%", "bob A 50%", "cy T 45%"]).structure(), 0)
  expect found.stake_of([1, 0]) == Stake { traced: amount("30%"), untraced: amount("25%") }
}

test "each figure is what the ownership equations give" {
  for world in random_worlds(3000) {
    found = resolve(world.structure(), 0)
    var sum = Fraction.zero()
    for person in 0..world.person_count() {
      (top, bottom) = world.owned_by(person)
      expect found.of_person(person) == fraction_of(top, bottom)
      sum = sum.plus(found.of_person(person))
    }

    expect sum == found.traced
    for company in 0..world.company_count() {
      expect found.undocumented_at(company) == world.undocumented_at(company)
      sum = sum.plus(found.undocumented_at(company))
    }

    for circle in found.closed_circles { sum = sum.plus(circle.share) }
    expect sum == Fraction.one()
  }
}

test "a closed circle is one that holds all its own shares, and has what's behind them" {
  for world in random_worlds(3000) {
    found = resolve(world.structure(), 0).closed_circles
    expected = world.closed_circles().filter(members => not world.owned_behind(members).is_zero())
    expect found.size == expected.size
    for members in expected {
      share = world.owned_behind(members)
      expect found.has(ClosedCircle { members: members.map(member => Size(member)), share })
    }
  }
}
