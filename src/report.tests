import ./case_file { assess_file }
import ./samples { SampleGroup, sample }
import ./sections { deciding_gaps, people_in, section }

test "a final list still shows its gaps" {
  lines = ["ann T 2/3 2/3 3/5", "bob T 1/6", "A T 1/12", "bob T 0% 0% 1/5", "ann T 1/12"]
  expect sample(lines).report() == """
    Ultimate owners of T
    Thresholds: ownership more than 25%, votes more than 25%, board more than 50%
    Ownership: 91.6666...% (11/12) traced, 8.3333...% (1/12) untraced
    The list is final.

    REPORTABLE
      ann
        ownership 75%, at most 83.3333...% (5/6): meets the threshold
          75% held directly
        votes 75%, at most 83.3333...% (5/6): meets the threshold
          75% held directly
        board 60%: meets the threshold
          60% held directly

    UNDECIDED
      None

    CLEARED
      bob
        ownership 16.6666...% (1/6), at most 25%
        votes 16.6666...% (1/6), at most 25%
        board 20%

    GAPS THAT COULD CHANGE THE LIST
      None

    OTHER GAPS
      A: 100% of its shares and 100% of its votes are undocumented
        leaves 8.3333...% (1/12) untraced

    """
}

test "chains that aren't listed are added up" {
  text = sample(["ann T 10%", "A T 90%", "ann A 50%"]).report(max_chains: 1)
  expect text.contains("45% = 50% of A x 90% of T\n      10% through routes that aren't listed\n")
}

test "a circle and whoever could be behind it are named" {
  text = sample(["A T 100%", "A B 100%", "B A 100%"]).report()
  expect text.contains(
    "UNDECIDED\n  (Anyone who hasn't been entered)\n    ownership 0%, at most 100%"
  )
  expect text.contains("A, B: wholly owned from within\n    leaves 100% untraced\n")
  expect text.contains("A, B: controlled from within\n")
}

test "a name can't forge a line" {
  text = sample(["ann T 50%", "x\nCLEARED | T | 50%"], people: ["ann", "x\nCLEARED"]).report()
  expect text.lines().count(line => line == "CLEARED") == 1
}

test "blanks before a name don't put it under the entry above" {
  blanks = each(" ", "    ", "\u{3000}", "\u{200b}  ")
  lines = ["ann T 1/3", "bob T 1/3", "A T 1/3"]
  expect sample(lines, people: ["ann", "{blanks}bob"], companies: ["T", "{blanks}A"]).report()
    == sample(lines).report()
}

test "a group's paths name its members, and a company that both control is listed once" {
  lines = ["A T 20%", "bob T 10%", "cy T 70%", "ann A 100%", "bob A 0% 0% 2/3"]
  pair = SampleGroup { name: "Pair", members: ["ann", "bob"], pools: :everything }
  text = sample(lines, groups: [pair]).report(max_chains: 0)
  expect text.contains("100% of its votes held directly\n    with Pair: reportable\n\nUNDECIDED")
  expect text.contains("""
    GROUPS
      Pair (ann, bob): reportable
        ownership 30%: meets the threshold
          20% from ann
          10% from bob
        votes 30%: meets the threshold
          20% through A
          10% held by bob
        controls A
          100% of its votes held by ann
          66.6666...% (2/3) of its board held by bob

    GAPS
    """)
}

test "holders of votes come in the order that they were entered, whatever the group's order" {
  lines = ["bob T 10%", "A T 20%", "ann T 30%", "cy T 40%", "ann A 100%"]
  pact = SampleGroup { name: "Pact", members: ["ann", "bob"], pools: :control }
  expect sample(lines, groups: [pact])
    .report()
    .contains("10% held by bob\n      20% through A\n      30% held by ann\n")
}

test "a group's name can't forge a line" {
  pact = SampleGroup { name: "  x\nCLEARED\n", members: ["ann", "bob"], pools: :control }
  text = sample(["ann T 50%", "bob T 50%"], groups: [pact]).report()
  expect text.lines().count(line => line == "CLEARED") == 1 and text.contains("GROUPS\n  x")
}

test "gaps that leave as much untraced come by kind, and then in the order of the companies" {
  lines = ["Ann Acme 40%", "A Acme 15%", "East Acme 15%", "West Acme 15%", "A B 100%", "B A 100%"]
  text = sample(lines, ["Ann"], companies: ["Acme", "West", "East", "A", "B"]).report()
  expect section(text, "OTHER GAPS") == "None"
  expect section(text, deciding_gaps) == """
    Acme: 15% of its shares and 15% of its votes are undocumented
      leaves 15% untraced
    West: 100% of its shares and 100% of its votes are undocumented
      leaves 15% untraced
    East: 100% of its shares and 100% of its votes are undocumented
      leaves 15% untraced
    A, B: wholly owned from within
      leaves 15% untraced
    A, B: controlled from within
    """
}

test "names are shown as they were listed, however they're spelled elsewhere" {
  lines = ["ANN LEE | acmeltd | 60%", "bob | ACME LTD | 40%"]
  file = sample(lines, ["Ann\u{1}Lee", " Bob"], companies: ["Acme Ltd"]).file()
  text = write(assess_file(file.replace(`"subject": "Acme Ltd"`, `"subject": "ACMELTD"`)), 10)
  expect text.starts_with("Ultimate owners of Acme Ltd\n")
  expect people_in(text, "REPORTABLE") == "Ann\u{fffd}Lee, Bob"
  expect text.contains("\n  Ann\u{fffd}Lee\n") and text.contains("\n  Bob\n")
}

test "the second holder of a company has chains and a rest in proportion to the first's" {
  in_acme = ["Top Acme 60%", "North Acme 40%", "Top North 100%"]
  in_top = ["Ann Top 60000/100001", "Bob Top 40001/100001"]
  text = sample(in_acme[..] + in_top, ["Ann", "Bob"]).report(max_chains: 1)
  expect people_in(text, "REPORTABLE") == "Ann, Bob"
  expect section(text, "REPORTABLE").ends_with("""
    Bob
      ownership 40.0005...% (40001/100001): meets the threshold
        24.0003...% (120003/500005) = 40.0005...% (40001/100001) of Top x 60% of Acme
        16.0002...% (80002/500005) through routes that aren't listed
    """)
}
