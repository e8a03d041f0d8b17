import random
import ./samples { amount, sample }

test "holdings of one holder are added together, and the rest is undocumented" {
  built = sample(["ann T 10%", "H T 1/3 0% 1/5", "ann T 15% 20%"]).structure()
  expect built.companies[0].holders[:person(0)]
    == Rights { shares: amount("25%"), votes: amount("30%") }
  expect built.companies[0].undocumented
    == Rights { shares: amount("5/12"), votes: amount("70%"), seats: amount("4/5") }
  expect built.held_by(:person(0)) == [0]
  expect built.held_by(:company(0)).is_empty()
}

test "more than the whole of anything is refused" {
  expect sample(["ann T 2/3", "bob T 33.3334%"]).structure() fails EntryError.too_many_shares("T")
  expect sample(["ann T 50% 60%", "bob T 50%"]).structure() fails EntryError.too_many_votes("T")
  expect sample(["ann T 0% 0% 3/5", "ann T 0% 0% 3/5"]).structure() fails EntryError.too_many_seats(
    "T"
  )
}

test "names match whatever their case, and each stands for one party" {
  var built = sample(["zoë T 10%"]).structure()
  built.add_holding(" ZOË", "t", Rights.ordinary(amount("5%")))
  expect built.companies[0].holders[:person(0)].shares == amount("15%")
  expect built.add_company("Zoë") fails EntryError.duplicate_name("Zoë")
  expect built.add_person(" ") fails EntryError.blank_name
  expect built.add_holding("zoe", "T", Rights {}) fails EntryError.unknown_name("zoe")
  expect built.add_holding("T", "zoë", Rights {}) fails EntryError.not_a_company("zoë")
}

test "one person can't be listed twice under names that read the same" {
  (first, second) = each(
    ("Ayşe Işık", "AYŞE IŞIK"),
    ("Ali Demir", "ALİ DEMİR"),
    ("Ann Lee", "Ann\u{a0}Lee"),
    ("Ann Lee", "Ann  Lee"),
    ("Ann Lee", "\u{feff}Ann Lee"),
  )
  var built = Structure()
  built.add_person(first)
  expect built.add_person(second) fails EntryError.duplicate_name(_)
}

fn are_one_name(first: Str, second: Str) -> Bool {
  var built = Structure()
  built.add_company(first)
  _ = built.find_company(second) catch :unknown_name(_) { return false }
  true
}

test "no letter's case, kind of space or invisible character makes a name someone else's" {
  for code in 0..=0x10_ffff {
    c = Char.of(u32(code)) else continue
    if c.is_space() { expect are_one_name("Ann Lee", "{c}Ann{c}{c}Lee{c}") }
    if unicode.is_default_ignorable(c) {
      expect are_one_name("Zoë Lee", "{c} Zoe{c}\u{308} {c} Lee{c}")
      expect are_one_name("{c}", "{c}") fails EntryError.blank_name
    }

    for other in [unicode.upper_char(c), unicode.lower_char(c)] {
      if other != c { expect are_one_name("a{c}a", "a{other}a") }
    }
  }
}

fn chars_where(is_wanted: fn(Char) -> Bool) -> List<Char> {
  List.filled_by(0x11_0000, code => u32(code)).filter_map(code => Char.of(code)).filter(is_wanted)
}

// Writes names with these characters put in at random, in every place that a name can be given.
fn check_ignored(ignored: [Char]) {
  var rng = random.new(23)
  for round in 0..max(ignored.size, 1000) {
    c = ignored[round % ignored.size]
    spelled = ["J.P.Lee", "陈伟", "Zoe\u{308}&İpekLtd", "Οδυσσέας"].map(name => {
      List.filled_by(
        3,
        _ => name.char_list()
          .map(letter => "{letter}")
          .map(letter => {
            ["{letter}", "{letter}", "{c}{letter}", "{letter}{c}{c}"][rng.below(4)]
          })
          .join(""),
      )
    })

    [ann, bob, company, group] = spelled else panic("there are four names")
    var built = Structure()
    built.add_person(ann[0])
    built.add_person(bob[0])
    built.add_company(company[0])
    built.add_group(group[0], [ann[1], bob[1]], :everything)
    built.add_holding(ann[2], company[1], Rights {})
    expect built.held_by(:person(0)) == [built.find_company(company[2])]
    for names in spelled {
      expect built.add_person(names[1]) fails EntryError.duplicate_name(_)
      expect built.add_company(names[2]) fails EntryError.duplicate_name(_)
      expect built.add_group(names[2], [ann[0], bob[0]], :control) fails :duplicate_name(_)
    }

    expect built.add_person("{c} {c}") fails EntryError.blank_name
  }
}

test "no space counts in a name, wherever it is and wherever the name is given" {
  check_ignored(chars_where(c => c.is_space()))
}

// Unicode will never have more control characters than these.
fn is_unseen(c: Char) -> Bool {
  Int(c) is 0..=0x1f | 0x7f..=0x9f | 0x2800 | 0xfff9..=0xfffc or unicode.is_default_ignorable(c)
}

test "nor does any character that can't be seen" { check_ignored(chars_where(is_unseen)) }

test "every other character counts" {
  for c in chars_where(c => not c.is_space() and not is_unseen(c)) {
    expect not key_of("{c}").is_empty()
  }
}

test "names that differ by a letter, an accent or punctuation are different people's" {
  expect not are_one_name("Ali Demir", each("Ala Demir", "Alí Demir", "Ali-Demir", "Ali Demir 2"))
}

test "a circle is closed only if no share in it is undocumented, or held from outside" {
  expect sample(["A B 100%", "B A 100%", "ann A 0% 0% 1/2"]).structure().holds_every_share([0, 1])
  expect not sample(["A B 100%", "B A 100%"]).structure().holds_every_share([0])
  expect not sample(["A B 100%", "B A 99%"]).structure().holds_every_share([0, 1])
  expect not sample(["A B 100%", "B A 99%", "ann A 1%"]).structure().holds_every_share([0, 1])
}

fn with_family() -> Structure {
  var built = sample(["ann T 10%", "bob T 10%", "cy T 10%"]).structure()
  built.add_group("Family", ["BOB", " ann"], :everything)
  built
}

test "a group keeps its members' order, and a person may be in several that aren't merged" {
  var built = with_family()
  built.add_group("Pact", ["bob", "cy"], :control)
  expect built.groups == [
    Group { name: "Family", members: [1, 0], pools: :everything },
    Group { name: "Pact", members: [1, 2], pools: :control },
  ]
  expect built.groups_of(0) == [0] and built.groups_of(1) == [0, 1] and built.groups_of(2) == [1]
  expect with_family().groups_of(2).is_empty()
}

test "a group's members are two or more different people, and a refused one leaves nothing behind" {
  var built = with_family()
  expect built.add_group("Pact", [], :control) fails EntryError.too_few_members("Pact")
  expect built.add_group("Pact", ["cy"], :control) fails EntryError.too_few_members("Pact")
  expect built.add_group("Pact", ["cy", "ann", "CY"], :control) fails EntryError.duplicate_name(
    "CY"
  )
  expect built.add_group("Pact", ["cy", "T"], :control) fails EntryError.not_a_person("T")
  expect built.add_group("Pact", ["cy", "zed"], :control) fails EntryError.unknown_name("zed")
  expect built.add_group("Pact", ["cy", "Family"], :control) fails EntryError.is_a_group("Family")
  expect built == with_family()
}

test "a group's name is nobody else's, whichever is entered first" {
  var built = with_family()
  taken = each("CY", "t", "FAMILY")
  expect built.add_group(taken, ["ann", "cy"], :control) fails EntryError.duplicate_name(_)
  expect built.add_group(" ", ["ann", "cy"], :control) fails EntryError.blank_name
  expect built.add_person("family") fails EntryError.duplicate_name("family")
  expect built.add_company("family") fails EntryError.duplicate_name("family")
  expect built == with_family()
}

test "a group can't hold or be held" {
  var built = with_family()
  expect built.add_holding("Family", "T", Rights {}) fails EntryError.is_a_group("Family")
  expect built.add_holding("cy", "Family", Rights {}) fails EntryError.is_a_group("Family")
}
