// Builds structures for the tests of other modules.
import ./fraction { Fraction }
import ./notation
import ./structure { Rights, Structure }
import ./threshold { Threshold, Thresholds }

pub fn amount(text: Str) -> Fraction { notation.parse(text) else panic("a test's amount is valid") }

// Each line is "HOLDER COMPANY SHARES [VOTES [SEATS]]". A name in lower case is a person's. Parties
// are numbered as they first appear, so the company on the first line is number 0.
pub fn sample(lines: [Str]) -> Structure {
  var built = Structure(), names = Set<Text>()
  for line in lines {
    words = line.words().list()
    for name in [words[1], words[0]] {
      if not names.add(name) { continue }
      if name == name.lower_ascii() { built.add_person(name) } else { built.add_company(name) }
    }

    built.add_holding(words[0], words[1], Rights {
      shares: amount(words[2]),
      votes: amount(words.get(3) else words[2]),
      seats: amount(words.get(4) else "0%"),
    })
  }

  built
}

// More than a quarter of the shares or the votes, or more than half of the board.
pub fn usual_thresholds() -> Thresholds {
  quarter = Threshold { comparison: :more_than, level: amount("25%") }
  half = Threshold { comparison: :more_than, level: amount("50%") }
  Thresholds { ownership: quarter, votes: quarter, board: half }
}
