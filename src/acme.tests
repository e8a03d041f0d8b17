// Writes case files about Acme, and reads their reports, for the tests of other modules.

// Each holding is "HOLDER COMPANY SHARES [VOTES [SEATS]]".
pub fn case_of(groups: [Str], holdings: [Str], has_dee: Bool = false) -> Text {
  written = holdings.map(line => {
    words = line.words().list()
    fields = ["holder", "in", "shares", "votes", "board"]
    "\{{List.filled_by(words.size, at => "\"{fields[at]}\": \"{words[at]}\"").join(", ")}}"
  })

  """
    \{
      "subject": "Acme",
      "thresholds":
        \{ "ownership": "more than 25%", "votes": "more than 25%", "board": "more than 50%" },
      "people": ["Ann", "Bob", "Cy"{if has_dee { `, "Dee"` } else { "" }}],
      "companies": ["Acme", "Partner", "Fund", "Nominee", "Holdco", "Sub"],
      "groups": [{groups.join(", ")}],
      "holdings": [{written.join(", ")}]
    }
    """
}

// The lines under a title, without the indent that they all have.
pub fn section(text: Str, title: Str) -> Text {
  rest = text.cut_text("\n\n{title}\n").1 else panic("the report has the section")
  rest.cut_text("\n\n").0.lines().map(line => line[2..]).join("\n")
}

pub fn people_in(text: Str, title: Str) -> Text {
  section(text, title).lines().filter(line => not line.starts_with(" ")).join(", ")
}

pub fn is_final(text: Str) -> Bool { text.contains("\nThe list is final.\n") }

pub const to_chase = "GAPS THAT COULD CHANGE THE LIST"
