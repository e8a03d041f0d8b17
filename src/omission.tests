import random
import ./case_file { assess_file }
import ./models { fraction_of, whole }
import ./notation { percentage }
import ./report
import ./samples { SampleGroup, amount, sample }
import ./sections { Item, deciding_gaps, entries, is_final, outline, people_in, section }
import ./world_files { Case, random_case }
import ./worlds { random_groups, random_worlds, worlds_with_subsidiaries }

const people: [Str] = ["Ann", "Bob", "Cy", "Dee"]

const register: [Str] = [
  "Ann Acme 93%",
  "Bob Acme 3%",
  "Cy Acme 0.5%",
  "Dee Acme 0.75%",
  "Fund Acme 2%",
  "Nominee Acme 0.5%",
]

test "small holders and gaps are counted, and a gap of just the amount stays" {
  expect sample(register, people).report(omit_below: each("1%", "1/50")) == """
    Ultimate owners of Acme
    Thresholds: ownership more than 25%, votes more than 25%, board more than 50%
    Ownership: 97.25% traced, 2.75% untraced
    The list is final.

    REPORTABLE
      Ann
        ownership 93%, at most 95.75%: meets the threshold
          93% held directly
        votes 93%, at most 95.75%: meets the threshold
          93% held directly

    UNDECIDED
      None

    CLEARED
      Bob
        ownership 3%, at most 5.75%
        votes 3%, at most 5.75%
      (2 left out, owning 1.25% in all)

    GAPS THAT COULD CHANGE THE LIST
      None

    OTHER GAPS
      Fund: 100% of its shares and 100% of its votes are undocumented
        leaves 2% untraced
      (2 left out, leaving 0.75% untraced in all)

    """
}

test "someone with just the amount stays" {
  expect people_in(sample(register, people).report(omit_below: "0.75%"), "CLEARED")
    == "Bob, Dee, (1 left out, owning 0.5% in all)"
  text = sample(register, people).report(omit_below: "0.7500000000000000000001%")
  expect people_in(text, "CLEARED") == "Bob, (2 left out, owning 1.25% in all)"
}

test "a section that has lost every entry doesn't say None" {
  text = sample(register, people).report(omit_below: "5%")
  expect section(text, "CLEARED") == "(3 left out, owning 4.25% in all)"
  expect section(text, "OTHER GAPS") == "(3 left out, leaving 2.75% untraced in all)"
}

test "0% leaves nothing out" {
  expect sample(register, people).report(omit_below: "0%")
    == report.write(sample(register, people).assessed(), 10)
  expect people_in(sample(["Ann Acme 100%"], people).report(omit_below: "0%"), "CLEARED")
    == "Bob, Cy, Dee"
}

test "votes or seats keep a small shareholder in" {
  lines = ["Ann Acme 98.5% 90%", "Bob Acme 0.5% 0% 1/5", "Cy Acme 0.5% 10%", "Dee Acme 0.5% 0%"]
  text = sample(lines, people).report(omit_below: "1%")
  expect people_in(text, "CLEARED") == "Bob, Cy, (1 left out, owning 0.5% in all)"
  expect section(text, deciding_gaps) == "None" and section(text, "OTHER GAPS") == "None"
}

test "a group's figures don't keep its cleared members in, and it still names them" {
  pact = SampleGroup { name: "Pact", members: ["Bob", "Cy"], pools: :control }
  lines = ["Ann Acme 98%", "Holdco Acme 2%", "Bob Holdco 1/3", "Cy Holdco 1/3", "Dee Holdco 1/3"]
  text = sample(lines, people, groups: [pact]).report(omit_below: "1%")
  expect section(text, "CLEARED") == "(3 left out, owning 2% in all)"
  expect section(text, "GROUPS") == "Pact (Bob, Cy): cleared\n  votes 2%"
}

test "a small shareholder who's reportable through a group stays, with his paths" {
  family = SampleGroup { name: "Lee family", members: ["Ann", "Bob"], pools: :everything }
  lines = ["Ann Acme 99.5%", "Bob Acme 0.5%"]
  text = sample(lines, people, groups: [family]).report(omit_below: "1%")
  expect section(text, "REPORTABLE").ends_with("""
    Bob
      ownership 0.5%
        0.5% held directly
      votes 0.5%
        0.5% held directly
      with Lee family: reportable
    """)
  expect section(text, "CLEARED") == "(2 left out, owning 0% in all)"
}

test "what a cleared person could have plays no part, and the undecided stay" {
  holdings: [Str] = ["Ann Acme 70%", "Bob Acme 20%", "Cy Acme 0.5%", "Nominee Acme 9.5%"]
  text = sample(holdings, people).report(omit_below: each("1%", "100%"))
  expect people_in(text, "UNDECIDED") == "Bob" and not is_final(text)
  expect section(text, "CLEARED") == "(2 left out, owning 0.5% in all)"
  expect section(text, deciding_gaps) == """
    Nominee: 100% of its shares and 100% of its votes are undocumented
      leaves 9.5% untraced
    """
  expect sample(holdings, people).report().contains("Cy\n    ownership 0.5%, at most 10%\n")
}

test "the total is written like any other percentage" {
  lines = ["Ann Acme 149/150", "Bob Acme 1/300", "Cy Acme 1/300"]
  text = sample(lines, people).report(omit_below: "1%")
  expect section(text, "CLEARED") == "(3 left out, owning 0.6666...% (1/150) in all)"
}

test "a gap that doesn't say what it leaves counts as 0%" {
  lines = [
    "Holdco Acme 20% 40%",
    "Cy Acme 80% 60%",
    "Ann Holdco 25%",
    "Bob Holdco 25%",
    "Sub Holdco 50%",
    "Holdco Sub 100%",
  ]
  text = sample(lines, people).report(omit_below: "1%")
  expect people_in(text, "CLEARED") == "Ann, Bob, (1 left out, owning 0% in all)"
  expect section(text, "OTHER GAPS") == "(1 left out, leaving 0% untraced in all)"
}

test "a small gap that could put someone over a threshold is still named" {
  lines = ["Ann Acme 74.7%", "Bob Acme 24.8%", "Nominee Acme 0.5%"]
  text = sample(lines, people).report(omit_below: "1%")
  expect people_in(text, "UNDECIDED") == "Bob"
  expect section(text, deciding_gaps) == """
    Nominee: 100% of its shares and 100% of its votes are undocumented
      leaves 0.5% untraced
    """
}

test "so is one that leaves nothing untraced, but hides who is in control" {
  text = sample(["Ann Acme 100% 40%", "Nominee Acme 0% 60%"], people).report(omit_below: "1%")
  expect section(text, deciding_gaps)
    == "Nominee: 100% of its shares and 100% of its votes are undocumented"
}

test "so is a parent whose subsidiary's votes could change the list" {
  lines = [
    "Holdco Acme 20% 40%",
    "Cy Acme 80% 60%",
    "Ann Holdco 50%",
    "Sub Holdco 50%",
    "Holdco Sub 100%",
  ]
  text = sample(lines, people).report(omit_below: "1%")
  expect section(text, deciding_gaps)
    == "Holdco: 50% of its votes are held by its subsidiaries: Sub"
}

// The exact amount on the entry's line that begins with this word, or zero if there's no such line.
fn amount_after(entry: Item, word: Str) -> Fraction {
  item =
    entry.below.first_where(each => each.line.starts_with("{word} ")) else return Fraction.zero()
  words = item.line.words().list()
  exact = if words[1].ends_with("...%") { words[2] } else { words[1] }
  amount(exact.trim_chars(ascii_set("(),:")))
}

// What an analyst would leave of a section of the full report, going by what it says. `words` are
// those before the figures that all have to be small, of which the first is added up.
fn shortened(full: Item, words: [Str], below: Fraction, wording: Str) -> Item {
  var kept = List<Item>(), count = 0, sum = Fraction.zero()
  for entry in entries(full) {
    if words.any(word => not below.exceeds(amount_after(entry, word))) {
      kept.push(entry)
    } else {
      count += 1
      sum = sum.plus(amount_after(entry, words[0]))
    }
  }

  if count == 0 { return full }
  line = "({count} left out, {wording.replace("_", percentage(sum))} in all)"
  Item { line: full.line, below: kept + [Item { line, below: [] }] }
}

test "leaving out small items shortens the cleared and the other gaps, and changes nothing else" {
  var rng = random.new(19)
  for world in random_worlds(600) + worlds_with_subsidiaries(400) {
    case = Case { ..random_case(world, edit rng), groups: random_groups(world, edit rng) }
    found = assess_file(case.file(edit rng))
    full = outline(report.write(found, case.max_chains).lines())

    // Holdings are in twelfths, so these amounts often tie with a figure.
    for below in [fraction_of(rng.below(whole + 1), whole), fraction_of(rng.below(37), 144)] {
      expected = full.map(item => match item.line {
        "CLEARED" => shortened(item, ["ownership", "votes", "board"], below, "owning _")
        "OTHER GAPS" => shortened(item, ["leaves"], below, "leaving _ untraced")
        else => copy item
      })

      expect outline(report.write(found, case.max_chains, below).lines()) == expected
    }
  }
}
