// What a report says about groups, and how a mistake in entering one is refused. Their figures and
// standings are checked against the models in group_findings.tests.
import ./case_file { assess_file }
import ./report
import ./samples { SampleGroup, problem_after, problem_in, sample }
import ./sections { deciding_gaps, is_final, people_in, section }

const family = SampleGroup { name: "Lee family", members: ["Ann", "Bob"], pools: :everything }
const pact = SampleGroup { name: "Pact", members: ["Ann", "Bob"], pools: :control }

const people: [Str] = ["Ann", "Bob", "Cy"]

const spouses: [Str] = ["Ann Acme 20%", "Bob Acme 20%", "Cy Acme 60%"]

test "spouses with a fifth each are reportable together" {
  expect sample(spouses, people, groups: [family]).report() == """
    Ultimate owners of Acme
    Thresholds: ownership more than 25%, votes more than 25%, board more than 50%
    Ownership: 100% traced, 0% untraced
    The list is final.

    REPORTABLE
      Ann
        ownership 20%
          20% held directly
        votes 20%
          20% held directly
        with Lee family: reportable
      Bob
        ownership 20%
          20% held directly
        votes 20%
          20% held directly
        with Lee family: reportable
      Cy
        ownership 60%: meets the threshold
          60% held directly
        votes 60%: meets the threshold
          60% held directly

    UNDECIDED
      None

    CLEARED
      None

    GROUPS
      Lee family (Ann, Bob): reportable
        ownership 40%: meets the threshold
          20% from Ann
          20% from Bob
        votes 40%: meets the threshold
          20% held by Ann
          20% held by Bob

    GAPS THAT COULD CHANGE THE LIST
      None

    OTHER GAPS
      None

    """
}

test "partners together control a company that neither controls alone" {
  lines = ["Partner Acme 1% 70%", "Cy Acme 99% 30%", "Ann Partner 50%", "Bob Partner 50%"]
  text = sample(lines, people, groups: [pact]).report()
  expect people_in(text, "REPORTABLE") == "Ann, Bob, Cy" and is_final(text)
  expect section(text, "REPORTABLE").starts_with("""
    Ann
      ownership 0.5%
        0.5% = 50% of Partner x 1% of Acme
      with Pact: reportable
    Bob
    """)
  expect section(text, "GROUPS") == """
    Pact (Ann, Bob): reportable
      votes 70%: meets the threshold
        70% through Partner
      controls Partner
        50% of its votes held by Ann
        50% of its votes held by Bob
    """
}

const few_votes: [Str] = ["Ann Acme 20% 10%", "Bob Acme 20% 10%", "Cy Acme 60% 80%"]

test "a pact doesn't pool ownership" {
  text = sample(few_votes, people, groups: [pact]).report()
  entry = "\n  ownership 20%\n  votes 10%\n  with Pact: cleared"
  expect section(text, "CLEARED") == "Ann{entry}\nBob{entry}"
  expect section(text, "GROUPS") == "Pact (Ann, Bob): cleared\n  votes 20%"
}

test "two groups of the same people are each judged on what they pool" {
  groups = [family, SampleGroup { ..pact, members: ["Bob", "Ann"] }]
  text = sample(few_votes, people, groups: groups).report()
  expect people_in(text, "REPORTABLE") == "Ann, Bob, Cy" and is_final(text)
  ending = "    with Lee family: reportable\n    with Pact: cleared\n"
  expect text.contains("{ending}  Bob\n") and text.contains("{ending}  Cy\n")
  expect section(text, "GROUPS").ends_with("\nPact (Bob, Ann): cleared\n  votes 20%")
}

test "a pact pools board seats" {
  text = sample(few_votes + ["Ann Acme 0% 0% 1/3", "Bob Acme 0% 0% 1/3"], people, groups: [pact])
    .report()
  expect people_in(text, "REPORTABLE") == "Ann, Bob, Cy"
  expect section(text, "GROUPS").ends_with("""
    board 66.6666...% (2/3): meets the threshold
        33.3333...% (1/3) held by Ann
        33.3333...% (1/3) held by Bob
    """)
}

test "a member who holds nothing is reportable too, and members keep the group's order" {
  with_dee = SampleGroup { ..family, members: ["dee", "BOB", "Ann"] }
  text = sample(few_votes, people + ["Dee"], groups: [with_dee]).report()
  expect people_in(text, "REPORTABLE") == "Ann, Bob, Cy, Dee"
  expect section(text, "REPORTABLE").ends_with("Dee\n  ownership 0%\n  with Lee family: reportable")
  expect section(text, "GROUPS") == """
    Lee family (Dee, Bob, Ann): reportable
      ownership 40%: meets the threshold
        20% from Bob
        20% from Ann
      votes 20%
        10% held by Ann
        10% held by Bob
    """
}

fn report_with_nominee(cy: Str, nominee: Str) -> Text {
  holdings = ["Ann Acme 10%", "Bob Acme 10%", "Cy Acme {cy}", "Nominee Acme {nominee}"]
  sample(holdings.map(each => each[..]), people, groups: [family]).report()
}

test "a group that could meet a threshold keeps its members undecided" {
  text = report_with_nominee("70%", "10%")
  expect section(text, "GROUPS") == """
    Lee family (Ann, Bob): undecided
      ownership 20%, at most 30%: could meet the threshold
      votes 20%, at most 30%: could meet the threshold
    """
  entry = "\n  ownership 10%, at most 20%\n  votes 10%, at most 20%\n  with Lee family: undecided"
  expect section(text, "UNDECIDED") == "Ann{entry}\nBob{entry}"
  expect not is_final(text) and section(text, deciding_gaps).starts_with("Nominee: ")
}

test "what's untraced counts once for a group" {
  text = report_with_nominee("75%", "5%")
  expect section(text, "GROUPS")
    .starts_with("Lee family (Ann, Bob): cleared\n  ownership 20%, at most 25%\n")
  expect people_in(text, "CLEARED") == "Ann, Bob" and is_final(text)
  expect section(text, "OTHER GAPS").starts_with("Nominee: ")
}

fn report_with_two_groups(cy: Str, dee: Str) -> Text {
  holdings = ["Ann Acme 10%", "Bob Acme 10%", "Cy Acme {cy}", "Dee Acme {dee}"]
  groups = [family, SampleGroup { ..pact, members: ["Bob", "Cy"] }]
  sample(holdings.map(each => each[..]), people + ["Dee"], groups: groups).report()
}

test "groups that share a member aren't merged" {
  text = report_with_two_groups("10%", "70%")
  expect people_in(text, "GROUPS") == "Lee family (Ann, Bob): cleared, Pact (Bob, Cy): cleared"
  expect people_in(text, "REPORTABLE") == "Dee"
}

test "being reportable doesn't pass from one group to another" {
  text = report_with_two_groups("16%", "64%")
  expect section(text, "GROUPS").contains("Pact (Bob, Cy): reportable\n  votes 26%: meets the")
  expect people_in(text, "REPORTABLE") == "Bob, Cy, Dee" and people_in(text, "CLEARED") == "Ann"
  expect text.contains("    with Lee family: cleared\n    with Pact: reportable\n  Cy\n")
}

test "an undecided group whose members are all reportable keeps no gap open" {
  lines = ["Ann Acme 30% 10%", "Bob Acme 30% 10%", "Cy Acme 40% 70%"]
  text = sample(lines, people, groups: [pact]).report()
  expect section(text, "GROUPS")
    == "Pact (Ann, Bob): undecided\n  votes 20%, at most 30%: could meet the threshold"
  expect people_in(text, "REPORTABLE") == "Ann, Bob, Cy" and is_final(text)
  expect section(text, "OTHER GAPS")
    == "Acme: 0% of its shares and 10% of its votes are undocumented"
}

const with_subsidiary: [Str] = [
  "Holdco Acme 20% 40%",
  "Cy Acme 80% 60%",
  "Ann Holdco 25%",
  "Bob Holdco 25%",
  "Sub Holdco 50%",
  "Holdco Sub 100%",
]

const subsidiary_gap = "Holdco: 50% of its votes are held by its subsidiaries: Sub"

test "a group isn't cleared by a subsidiary's votes in its parent" {
  text = sample(with_subsidiary, people, groups: [family]).report()
  expect section(text, "GROUPS") == """
    Lee family (Ann, Bob): undecided
      ownership 20%
      votes 0%, at most 40%: could meet the threshold
    """
  entry = "\n  ownership 10%\n  with Lee family: undecided"
  expect section(text, "UNDECIDED") == "Ann{entry}\nBob{entry}"
  expect section(text, deciding_gaps) == subsidiary_gap
}

test "a group keeps open the gap whose suspension makes a subsidiary, as a person does" {
  in_acme = ["JV Acme 42%", "Bob Acme 38%", "Sub Acme 20%", "Acme Sub 100%"]
  lines = in_acme[..] + ["Ann JV 21%", "Dee JV 20%", "Cy JV 39%", "Acme JV 20%"]
  gaps = """
    Acme: 20% of its votes are held by its subsidiaries: Sub
    JV: 20% of its votes are held by its subsidiaries: Acme
    """

  groups = [SampleGroup { ..pact, members: ["Ann", "Dee"] }]
  text = sample(lines, people + ["Dee"], groups: groups).report()
  expect section(text, "GROUPS")
    == "Pact (Ann, Dee): undecided\n  votes 0%, at most 62%: could meet the threshold"
  expect section(text, "UNDECIDED") == """
    Ann
      ownership 12.3184...% (441/3580)
      with Pact: undecided
    Dee
      ownership 11.7318...% (21/179)
      with Pact: undecided
    """
  expect people_in(text, "REPORTABLE") == "Bob" and people_in(text, "CLEARED") == "Cy"
  expect section(text, deciding_gaps) == gaps

  without = sample(lines, people + ["Dee"]).report()
  expect people_in(without, "CLEARED") == "Ann, Cy, Dee" and is_final(without)
  expect section(without, "OTHER GAPS") == gaps
}

test "an empty list of groups is the same as none" {
  text = sample(with_subsidiary, people, groups: []).report()
  expect people_in(text, "CLEARED") == "Ann, Bob" and section(text, "OTHER GAPS") == subsidiary_gap
  expect not text.contains("GROUPS")
  without = sample(with_subsidiary, people).file().replace(`"groups": [],`, "")
  expect not without.contains("groups") and text == report.write(assess_file(without), 10)
}

test "a mistake in a group's members is refused with its place" {
  file = sample(spouses, people, groups: [family]).file()
  (members, problem) = each(
    (`["Ann"]`, `"Lee family" needs at least two members`),
    (`["Ann", "ANN"]`, `"ANN" is listed twice`),
    (`["Ann", "Acme"]`, `"Acme" is a company, not a person`),
    (`["Ann", "Zed"]`, `"Zed" isn't among the people or the companies`),
  )
  expect problem_after(file, `["Ann","Bob"]`, members) == "groups[0]: {problem}"
}

test "a mistake in a group's name or fields is refused with its place" {
  file = sample(spouses, people, groups: [family]).file()
  expect problem_after(file, "Lee family", " ") == "groups[0]: a name is blank"
  expect problem_after(file, "Lee family", "cy") == `groups[0]: "cy" is listed twice`
  same_name = SampleGroup { ..pact, name: "LEE FAMILY" }
  expect problem_in(sample(spouses, people, groups: [family, same_name]).file())
    == `groups[1]: "LEE FAMILY" is listed twice`
  expect problem_after(file, `"everything"`, `"votes"`)
    == `groups[0].pools: must be "everything" or "control"`
  expect problem_after(file, `, "pools": "everything"`, "").starts_with("groups[0].pools: ")
  expect problem_after(file, `"name": "Lee family", `, "").starts_with("groups[0].name: ")
  expect problem_after(file, `"members": ["Ann","Bob"], `, "").starts_with("groups[0].members: ")
  expect problem_after(file, `"pools"`, `"share": "1%", "pools"`).starts_with("groups[0].share: ")
  expect problem_in(sample(spouses, people).file().replace("[]", "null")).starts_with("groups: ")
}

test "a group can't be a holder or the subject" {
  file = sample(spouses, people, groups: [family]).file()
  problem = `"Lee family" is a group, not a person or a company`
  holding = `{ "holder": "Lee family", "in": "Acme", "shares": "0%" }`
  expect problem_after(file, `"60%"}`, "\"60%\"}, {holding}") == "holdings[3]: {problem}"
  expect problem_after(file, `"subject": "Acme"`, `"subject": "Lee family"`) == "subject: {problem}"
}
