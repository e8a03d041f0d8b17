import ./samples { amount, sample }

test "holdings of one holder are added together, and the rest is undocumented" {
  built = sample(["ann T 10%", "H T 1/3 0% 1/5", "ann T 15% 20%"])
  expect built.companies[0].holders[:person(0)]
    == Rights { shares: amount("25%"), votes: amount("30%") }
  expect built.companies[0].undocumented
    == Rights { shares: amount("5/12"), votes: amount("70%"), seats: amount("4/5") }
  expect built.held_by(:person(0)) == [0]
  expect built.held_by(:company(0)).is_empty()
}

test "more than the whole of anything is refused" {
  expect sample(["ann T 2/3", "bob T 33.3334%"]) fails EntryError.too_many_shares("T")
  expect sample(["ann T 50% 60%", "bob T 50%"]) fails EntryError.too_many_votes("T")
  expect sample(["ann T 0% 0% 3/5", "ann T 0% 0% 3/5"]) fails EntryError.too_many_seats("T")
}

test "names match whatever their case, and each stands for one party" {
  var built = sample(["zoë T 10%"])
  built.add_holding(" ZOË", "t", Rights.ordinary(amount("5%")))
  expect built.companies[0].holders[:person(0)].shares == amount("15%")
  expect built.add_company("Zoë") fails EntryError.duplicate_name("Zoë")
  expect built.add_person(" ") fails EntryError.blank_name
  expect built.add_holding("zoe", "T", Rights {}) fails EntryError.unknown_name("zoe")
  expect built.add_holding("T", "zoë", Rights {}) fails EntryError.not_a_company("zoë")
}

test "one person can't be listed twice under names that read the same" {
  (first, second) = each(
    ("Ayşe Işık", "AYŞE IŞIK"),
    ("Ali Demir", "ALİ DEMİR"),
    ("Ann Lee", "Ann\u{a0}Lee"),
    ("Ann Lee", "Ann  Lee"),
    ("Ann Lee", "\u{feff}Ann Lee"),
  )
  var built = Structure()
  built.add_person(first)
  expect built.add_person(second) fails EntryError.duplicate_name(_)
}

fn are_one_name(first: Str, second: Str) -> Bool {
  var built = Structure()
  built.add_company(first)
  _ = built.find_company(second) catch :unknown_name(_) { return false }
  true
}

test "no letter's case, kind of space or invisible character makes a name someone else's" {
  for code in 0..=0x10_ffff {
    c = Char.of(u32(code)) else continue
    if c.is_space() { expect are_one_name("Ann Lee", "{c}Ann{c}{c}Lee{c}") }
    if unicode.is_default_ignorable(c) {
      expect are_one_name("Zoë Lee", "{c} Zoe{c}\u{308} {c} Lee{c}")
      expect are_one_name("{c}", "{c}") fails EntryError.blank_name
    }

    for other in [unicode.upper_char(c), unicode.lower_char(c)] {
      if other != c { expect are_one_name("a{c}a", "a{other}a") }
    }
  }
}

test "names that differ by a letter, an accent or a break between words are different people's" {
  expect not are_one_name("Ali Demir", each("Ala Demir", "Alí Demir", "AliDemir", "Ali Demir 2"))
}

test "a circle is closed only if no share in it is undocumented, or held from outside" {
  expect sample(["A B 100%", "B A 100%", "ann A 0% 0% 1/2"]).holds_every_share([0, 1])
  expect not sample(["A B 100%", "B A 100%"]).holds_every_share([0])
  expect not sample(["A B 100%", "B A 99%"]).holds_every_share([0, 1])
  expect not sample(["A B 100%", "B A 99%", "ann A 1%"]).holds_every_share([0, 1])
}
