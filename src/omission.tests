import ./report
import ./samples { SampleGroup, sample }
import ./sections { deciding_gaps, is_final, people_in, section }

const people: [Str] = ["Ann", "Bob", "Cy", "Dee"]

const register: [Str] = [
  "Ann Acme 93%",
  "Bob Acme 3%",
  "Cy Acme 0.5%",
  "Dee Acme 0.75%",
  "Fund Acme 2%",
  "Nominee Acme 0.5%",
]

test "small holders and gaps are counted, and a gap of just the amount stays" {
  expect sample(register, people).report(omit_below: each("1%", "1/50")) == """
    Ultimate owners of Acme
    Thresholds: ownership more than 25%, votes more than 25%, board more than 50%
    Ownership: 97.25% traced, 2.75% untraced
    The list is final.

    REPORTABLE
      Ann
        ownership 93%, at most 95.75%: meets the threshold
          93% held directly
        votes 93%, at most 95.75%: meets the threshold
          93% held directly

    UNDECIDED
      None

    CLEARED
      Bob
        ownership 3%, at most 5.75%
        votes 3%, at most 5.75%
      (2 left out, owning 1.25% in all)

    GAPS THAT COULD CHANGE THE LIST
      None

    OTHER GAPS
      Fund: 100% of its shares and 100% of its votes are undocumented
        leaves 2% untraced
      (2 left out, leaving 0.75% untraced in all)

    """
}

test "someone with just the amount stays" {
  expect people_in(sample(register, people).report(omit_below: "0.75%"), "CLEARED")
    == "Bob, Dee, (1 left out, owning 0.5% in all)"
  text = sample(register, people).report(omit_below: "0.7500000000000000000001%")
  expect people_in(text, "CLEARED") == "Bob, (2 left out, owning 1.25% in all)"
}

test "a section that has lost every entry doesn't say None" {
  text = sample(register, people).report(omit_below: "5%")
  expect section(text, "CLEARED") == "(3 left out, owning 4.25% in all)"
  expect section(text, "OTHER GAPS") == "(3 left out, leaving 2.75% untraced in all)"
}

test "0% leaves nothing out" {
  expect sample(register, people).report(omit_below: "0%")
    == report.write(sample(register, people).assessed(), 10)
  expect people_in(sample(["Ann Acme 100%"], people).report(omit_below: "0%"), "CLEARED")
    == "Bob, Cy, Dee"
}

test "votes or seats keep a small shareholder in" {
  lines = ["Ann Acme 98.5% 90%", "Bob Acme 0.5% 0% 1/5", "Cy Acme 0.5% 10%", "Dee Acme 0.5% 0%"]
  text = sample(lines, people).report(omit_below: "1%")
  expect people_in(text, "CLEARED") == "Bob, Cy, (1 left out, owning 0.5% in all)"
  expect section(text, deciding_gaps) == "None" and section(text, "OTHER GAPS") == "None"
}

test "a group's figures don't keep its cleared members in, and it still names them" {
  pact = SampleGroup { name: "Pact", members: ["Bob", "Cy"], pools: :control }
  lines = ["Ann Acme 98%", "Holdco Acme 2%", "Bob Holdco 1/3", "Cy Holdco 1/3", "Dee Holdco 1/3"]
  text = sample(lines, people, groups: [pact]).report(omit_below: "1%")
  expect section(text, "CLEARED") == "(3 left out, owning 2% in all)"
  expect section(text, "GROUPS") == "Pact (Bob, Cy): cleared\n  votes 2%"
}

test "a small shareholder who's reportable through a group stays, with his paths" {
  family = SampleGroup { name: "Lee family", members: ["Ann", "Bob"], pools: :everything }
  lines = ["Ann Acme 99.5%", "Bob Acme 0.5%"]
  text = sample(lines, people, groups: [family]).report(omit_below: "1%")
  expect section(text, "REPORTABLE").ends_with("""
    Bob
      ownership 0.5%
        0.5% held directly
      votes 0.5%
        0.5% held directly
      with Lee family: reportable
    """)
  expect section(text, "CLEARED") == "(2 left out, owning 0% in all)"
}

test "what a cleared person could have plays no part, and the undecided stay" {
  holdings: [Str] = ["Ann Acme 70%", "Bob Acme 20%", "Cy Acme 0.5%", "Nominee Acme 9.5%"]
  text = sample(holdings, people).report(omit_below: each("1%", "100%"))
  expect people_in(text, "UNDECIDED") == "Bob" and not is_final(text)
  expect section(text, "CLEARED") == "(2 left out, owning 0.5% in all)"
  expect section(text, deciding_gaps) == """
    Nominee: 100% of its shares and 100% of its votes are undocumented
      leaves 9.5% untraced
    """
  expect sample(holdings, people).report().contains("Cy\n    ownership 0.5%, at most 10%\n")
}

test "the total is written like any other percentage" {
  lines = ["Ann Acme 149/150", "Bob Acme 1/300", "Cy Acme 1/300"]
  text = sample(lines, people).report(omit_below: "1%")
  expect section(text, "CLEARED") == "(3 left out, owning 0.6666...% (1/150) in all)"
}

test "a gap that doesn't say what it leaves counts as 0%" {
  lines = [
    "Holdco Acme 20% 40%",
    "Cy Acme 80% 60%",
    "Ann Holdco 25%",
    "Bob Holdco 25%",
    "Sub Holdco 50%",
    "Holdco Sub 100%",
  ]
  text = sample(lines, people).report(omit_below: "1%")
  expect people_in(text, "CLEARED") == "Ann, Bob, (1 left out, owning 0% in all)"
  expect section(text, "OTHER GAPS") == "(1 left out, leaving 0% untraced in all)"
}

test "a small gap that could put someone over a threshold is still named" {
  lines = ["Ann Acme 74.7%", "Bob Acme 24.8%", "Nominee Acme 0.5%"]
  text = sample(lines, people).report(omit_below: "1%")
  expect people_in(text, "UNDECIDED") == "Bob"
  expect section(text, deciding_gaps) == """
    Nominee: 100% of its shares and 100% of its votes are undocumented
      leaves 0.5% untraced
    """
}

test "so is one that leaves nothing untraced, but hides who is in control" {
  text = sample(["Ann Acme 100% 40%", "Nominee Acme 0% 60%"], people).report(omit_below: "1%")
  expect section(text, deciding_gaps)
    == "Nominee: 100% of its shares and 100% of its votes are undocumented"
}

test "so is a parent whose subsidiary's votes could change the list" {
  lines = [
    "Holdco Acme 20% 40%",
    "Cy Acme 80% 60%",
    "Ann Holdco 50%",
    "Sub Holdco 50%",
    "Holdco Sub 100%",
  ]
  text = sample(lines, people).report(omit_below: "1%")
  expect section(text, deciding_gaps)
    == "Holdco: 50% of its votes are held by its subsidiaries: Sub"
}
