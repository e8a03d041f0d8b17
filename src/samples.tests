// The one way that tests write a small case by hand. Random ones are drawn in worlds.tests.
import json
import ./assessment { Assessment }
import ./case_file { assess_file }
import ./fraction { Fraction }
import ./gaps { Cause }
import ./notation
import ./report
import ./structure { Pooling, Rights, Structure }
import ./threshold { Standing, Threshold, Thresholds }

pub fn amount(text: Str) -> Fraction { notation.parse(text) else panic("a test's amount is valid") }

// More than a quarter of the shares or the votes, or more than half of the board.
pub fn usual_thresholds() -> Thresholds {
  quarter = Threshold { comparison: :more_than, level: amount("25%") }
  half = Threshold { comparison: :more_than, level: amount("50%") }
  Thresholds { ownership: quarter, votes: quarter, board: half }
}

// A case about its first company, with the usual thresholds.
pub type Sample {
  people: List<Text>,
  companies: List<Text>,
  groups: List<SampleGroup>,
  holdings: List<List<Text>>,
}

pub data SampleGroup { name: Text, members: List<Text>, pools: Pooling }

// Each holding is "HOLDER COMPANY SHARES [VOTES [SEATS]]", with " | " between them if a name has a
// space. A name is a person's if it's in `people` or in lower case. A list that isn't given has its
// names as they first appear, so the company on the first line is number 0.
pub fn sample(
  holdings: [Str],
  people: [Str] = [],
  companies: [Str] = [],
  groups: [SampleGroup] = [],
) -> Sample {
  rows = holdings.map(line => {
    if line.contains(" | ") { line.split_text(" | ").list() } else { line.words().list() }
  })

  var all_people = copy people, all_companies = copy companies
  for name in rows.flat_map(words => [words[1], words[0]]) {
    if people.has(name) or name == name.lower_ascii() {
      if people.is_empty() { all_people.push_unique(name) }
    } else if companies.is_empty() {
      all_companies.push_unique(name)
    }
  }

  Sample {
    people: owned(all_people),
    companies: owned(all_companies),
    groups,
    holdings: rows.map(words => owned(words)),
  }
}

// A sample in which ann and bob are a group.
pub fn with_pair(pools: Pooling, lines: [Str]) -> Sample {
  sample(lines, groups: [SampleGroup { name: "Pair", members: ["ann", "bob"], pools }])
}

fn owned(words: [Str]) -> List<Text> { words.map(word => "{word}") }

// The case as it's entered through the library.
pub fn Sample.structure(self) -> Structure {
  var built = Structure()
  for name in @people { built.add_person(name) }
  for name in @companies { built.add_company(name) }
  for group in @groups {
    built.add_group(group.name, group.members.map(name => name[..]), group.pools)
  }

  for words in @holdings {
    built.add_holding(words[0], words[1], Rights {
      shares: amount(words[2]),
      votes: amount(words.get(3) else words[2]),
      seats: amount(words.get(4) else "0%"),
    })
  }

  built
}

// The case as it's written for the command.
pub fn Sample.file(self) -> Text {
  groups = @groups.map(group => {
    values = [json.encode(group.name), json.encode(group.members), json.encode(group.pools.name)]
    object(["name", "members", "pools"], values)
  })

  holdings = @holdings.map(words => {
    object(["holder", "in", "shares", "votes", "board"], words.map(word => json.encode(word)))
  })

  """
    \{
      "subject": {json.encode(@companies[0])},
      "thresholds":
        \{ "ownership": "more than 25%", "votes": "more than 25%", "board": "more than 50%" },
      "people": {json.encode(@people)},
      "companies": {json.encode(@companies)},
      "groups": [{groups.join(", ")}],
      "holdings": [{holdings.join(", ")}]
    }
    """
}

// It has as many of the fields as there are values.
fn object(fields: [Str], values: [Text]) -> Text {
  "\{{List.filled_by(values.size, at => "\"{fields[at]}\": {values[at]}").join(", ")}}"
}

pub fn Sample.assessed(self) -> Assessment { assess_file(@file()) }

pub fn Sample.report(self, max_chains: Size = 10, omit_below: Str = "0%") -> Text {
  report.write(@assessed(), max_chains, amount(omit_below))
}

pub fn Sample.standings(self) -> List<Standing> {
  @assessed().findings.map(finding => finding.standing)
}

// The gaps that could change the list.
pub fn Sample.to_chase(self) -> List<Cause> {
  @assessed().gaps.filter(gap => gap.could_change_list).map(gap => gap.cause)
}

// Why a case file is refused, or "nothing".
pub fn problem_in(file: Str) -> Text {
  _ = assess_file(file) catch e { return e.message }
  "nothing"
}

pub fn problem_after(file: Str, original: Str, replacement: Str) -> Text {
  problem_in(file.replace(original, replacement))
}
