import ./assessment { assess }
import ./report
import ./samples { sample, usual_thresholds }

fn report_of(lines: [Str]) -> Text {
  report.write(assess(sample(lines), "Acme", usual_thresholds()), 10)
}

// Holdco has 20% of Acme's shares and 40% of its votes, and Bob has the rest.
fn report_with_holdco(lines: [Str]) -> Text {
  report_of(["Holdco Acme 20% 40%", "bob Acme 80% 60%"] + lines)
}

test "a sole owner isn't cleared when a subsidiary holds half of her company's votes" {
  text = report_with_holdco(["ann Holdco 50%", "Sub Holdco 50%", "Holdco Sub 100%"])
  expect text.contains("The list is not final.\n\nREPORTABLE\n  bob\n")
  expect text.ends_with("""
    UNDECIDED
      ann
        ownership 20%
        votes 0%, at most 40%: could meet the threshold

    CLEARED
      None

    GAPS THAT COULD CHANGE THE LIST
      Holdco: 50% of its votes are held by its subsidiaries: Sub

    OTHER GAPS
      None

    """)
}
