// Reads parts of a report, for the tests of other modules.

// The lines under a title, without the indent that they all have.
pub fn section(text: Str, title: Str) -> Text {
  rest = text.cut_text("\n\n{title}\n").1 else panic("the report has the section")
  rest.cut_text("\n\n").0.lines().map(line => line[2..]).join("\n")
}

pub fn people_in(text: Str, title: Str) -> Text {
  section(text, title).lines().filter(line => not line.starts_with(" ")).join(", ")
}

pub fn is_final(text: Str) -> Bool { text.contains("\nThe list is final.\n") }

pub const deciding_gaps = "GAPS THAT COULD CHANGE THE LIST"

// A line of the report, with the lines that are indented under it.
pub data Item { line: Text, below: List<Item> }

pub fn outline(lines: [Str]) -> List<Item> {
  var items = List<Item>(), start = 0
  while start < lines.size {
    rest = lines[start + 1..]
    count = rest.find_where(line => not line.starts_with("  ")) else rest.size
    items.push(Item { line: lines[start], below: outline(rest[..count].map(line => line[2..])) })
    start += 1 + count
  }

  items
}

pub fn lines_of(items: [Item]) -> List<Text> { items.map(item => copy item.line) }

// The entries of a section, which has to say so if there are none.
pub fn entries(section: Item) -> List<Item> {
  expect not section.below.is_empty()
  if lines_of(section.below) == ["None"] { [] } else { copy section.below }
}
