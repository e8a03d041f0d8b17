// What a report says where subsidiaries hold votes in their parents. Which companies those are is
// tested in subsidiaries.tests.
import ./samples { sample }
import ./sections { is_final, people_in, section }

// Holdco has 20% of Acme's shares and 40% of its votes, and Bob has the rest.
fn report_with_holdco(lines: [Str]) -> Text {
  sample(["Holdco Acme 20% 40%", "bob Acme 80% 60%"] + lines).report()
}

test "a sole owner isn't cleared when a subsidiary holds half of her company's votes" {
  text = report_with_holdco(["ann Holdco 50%", "Sub Holdco 50%", "Holdco Sub 100%"])
  expect text.contains("The list is not final.\n\nREPORTABLE\n  bob\n")
  expect text.ends_with("""
    UNDECIDED
      ann
        ownership 20%
        votes 0%, at most 40%: could meet the threshold

    CLEARED
      None

    GAPS THAT COULD CHANGE THE LIST
      Holdco: 50% of its votes are held by its subsidiaries: Sub

    OTHER GAPS
      None

    """)
}

// Whether the report ends with these gaps that could change the list, and these others.
fn has_gaps(text: Str, deciding: Str, others: Str) -> Bool {
  text.ends_with("GAPS THAT COULD CHANGE THE LIST\n  {deciding}\n\nOTHER GAPS\n  {others}\n")
    and text.contains("The list is final.") == (deciding == "None")
}

test "entering the votes as the parent's own settles the gap" {
  text = report_with_holdco([
    "ann Holdco 50%",
    "Sub Holdco 50% 0%",
    "Holdco Holdco 0% 50%",
    "Holdco Sub 100%",
  ])
  expect text.contains("votes 40%: meets the threshold") and text.contains("CLEARED\n  None")
  expect has_gaps(text, "None", "None")
}

test "the votes change nothing for someone who has a majority anyway" {
  text = report_with_holdco(["ann Holdco 51%", "Sub Holdco 49%", "Holdco Sub 100%"])
  expect text.contains("votes 40%: meets the threshold") and text.contains("CLEARED\n  None")
  expect has_gaps(text, "None", "Holdco: 49% of its votes are held by its subsidiaries: Sub")
}

test "a circle that's controlled from within is only named as that" {
  text = report_with_holdco(["ann Holdco 49%", "Sub Holdco 51%", "Holdco Sub 100%"])
  expect has_gaps(text, "Holdco, Sub: controlled from within", "None")
}

test "a company that's half held is no subsidiary" {
  text = report_with_holdco(["ann Holdco 50%", "Sub Holdco 50%", "Holdco Sub 50%", "bob Sub 50%"])
  expect text.contains("CLEARED\n  ann\n") and has_gaps(text, "None", "None")
}

test "the votes of several subsidiaries are added, however they're controlled" {
  in_holdco = ["ann Holdco 50%", "Sub Holdco 30%", "Mid Holdco 20%"]
  text = report_with_holdco(in_holdco + ["Holdco Mid 100%", "bob Sub 100%", "Mid Sub 0% 0% 2/3"])
  expect text.contains(
    "UNDECIDED\n  ann\n    ownership 12.5%\n    votes 0%, at most 40%: could meet the threshold\n"
  )
  expect has_gaps(text, "Holdco: 50% of its votes are held by its subsidiaries: Sub, Mid", "None")
}

// Acme's own subsidiary has a tenth of it.
fn report_with_votes(ann: Str, bob: Str) -> Text {
  sample(["Sub Acme 10%", "Acme Sub 100%", "ann Acme 10% {ann}", "bob Acme 80% {bob}"]).report()
}

const acme_gap = "Acme: 10% of its votes are held by its subsidiaries: Sub"

test "other votes in the subject are scaled up, but a subsidiary still votes for who controls it" {
  text = report_with_votes("24%", "66%")
  expect text.contains("votes 24%, at most 26.6666...% (4/15): could meet the threshold\n")
  expect text.contains("votes 76%: meets the threshold\n") and text.contains("UNDECIDED\n  ann\n")
  expect has_gaps(text, acme_gap, "None")
}

test "someone who'd only reach the threshold's level is cleared" {
  text = report_with_votes("22.5%", "67.5%")
  expect text.contains("CLEARED\n  ann\n") and text.contains("votes 22.5%, at most 25%\n")
  expect has_gaps(text, "None", acme_gap)
}

test "undocumented and uncast votes are both named if they're only enough together" {
  text = report_with_votes("20%", "67%")
  expect text.contains("votes 20%, at most 25.5555...% (23/90): could meet the threshold\n")
  undocumented = "Acme: 0% of its shares and 3% of its votes are undocumented"
  expect has_gaps(text, "{undocumented}\n  {acme_gap}", "None")
}

test "the votes can't change the list if another holder decides whether they're cast or not" {
  (ann, sub) = each(("45%", "6%"), ("44%", "4%"), ("40%", "11%"))
  in_holdco = ["ann Holdco {ann}", "Sub Holdco {sub}", "Nominee Holdco 30%", "bob Holdco 19%"]
  text = report_with_holdco(in_holdco + ["Holdco Sub 100%"])
  (deciding, others) = text.cut_text("OTHER GAPS")
  expect deciding.contains("UNDECIDED\n  ann\n") and deciding.contains("  Nominee: 100% of its")
  expect others?.contains("Holdco: {sub} of its votes are held by its subsidiaries: Sub\n") == true
}

test "the votes can change the list for someone who hasn't been entered" {
  in_holdco = ["bob Holdco 45%", "Sub Holdco 7%", "Nominee Holdco 48%"]
  text = report_with_holdco(in_holdco + ["Holdco Sub 100%"])
  expect text.ends_with("held by its subsidiaries: Sub\n\nOTHER GAPS\n  None\n")
}

test "the figure is the votes as entered, though the parent holds some of its own" {
  text = sample(["ann Acme 70%", "Sub Acme 10%", "Acme Acme 20%", "Acme Sub 100%"]).report()
  expect has_gaps(text, "None", acme_gap)
}

// Where Sub's votes are suspended, JV has 52.5% of Acme, whose votes in JV are then suspended too.
fn with_venture(lines: [Str]) -> List<Str> {
  ["JV Acme 42%", "bob Acme 38%", "Sub Acme 20%", "Acme Sub 100%", "Acme JV 20%"] + lines
}

const sub_in_acme = "Acme: 20% of its votes are held by its subsidiaries: Sub"
const acme_in_venture = "JV: 20% of its votes are held by its subsidiaries: Acme"

test "nobody is cleared who'd be in control once one suspension has made another subsidiary" {
  text = sample(with_venture(["ann JV 41%", "cy JV 39%"])).report(omit_below: each("0%", "1%"))
  expect section(text, "UNDECIDED") == """
    ann
      ownership 24.0502...% (861/3580)
      votes 0%, at most 62%: could meet the threshold
    """
  expect people_in(text, "REPORTABLE") == "bob" and people_in(text, "CLEARED") == "cy"
  expect has_gaps(text, "{sub_in_acme}\n  {acme_in_venture}", "None")
}

test "just half of the votes that are cast makes no subsidiary" {
  in_acme = ["JV Acme 40%", "bob Acme 40%", "Sub Acme 20%", "Acme Sub 100%"]
  text = sample(in_acme + ["ann JV 41%", "cy JV 39%", "Acme JV 20%"]).report()
  expect people_in(text, "CLEARED") == "ann, cy" and has_gaps(text, "None", sub_in_acme)
}

test "a new subsidiary that could put nobody in control is among the other gaps" {
  text = sample(with_venture(["ann JV 40%", "cy JV 40%"])).report()
  owned = "ownership 23.4636...% (42/179)"
  expect section(text, "CLEARED") == "ann\n  {owned}\ncy\n  {owned}"
  expect has_gaps(text, "None", "{sub_in_acme}\n  {acme_in_venture}")
}

test "a new subsidiary can make another in turn" {
  in_top = ["ann Top 41%", "dee Top 39%", "JV Top 20%"]
  text = sample(with_venture(["Top JV 41%", "cy JV 39%"] + in_top)).report()
  expect people_in(text, "REPORTABLE") == "bob, cy" and people_in(text, "CLEARED") == "dee"
  expect people_in(text, "UNDECIDED") == "ann" and not is_final(text)
  expect section(text, "UNDECIDED").ends_with("votes 0%, at most 62%: could meet the threshold")
  venture_in_top = "Top: 20% of its votes are held by its subsidiaries: JV"
  expect has_gaps(text, "{sub_in_acme}\n  {acme_in_venture}\n  {venture_in_top}", "None")
}
