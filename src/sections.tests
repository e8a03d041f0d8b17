// Reads parts of a report, for the tests of other modules.

// The lines under a title, without the indent that they all have.
pub fn section(text: Str, title: Str) -> Text {
  rest = text.cut_text("\n\n{title}\n").1 else panic("the report has the section")
  rest.cut_text("\n\n").0.lines().map(line => line[2..]).join("\n")
}

pub fn people_in(text: Str, title: Str) -> Text {
  section(text, title).lines().filter(line => not line.starts_with(" ")).join(", ")
}

pub fn is_final(text: Str) -> Bool { text.contains("\nThe list is final.\n") }

pub const deciding_gaps = "GAPS THAT COULD CHANGE THE LIST"
