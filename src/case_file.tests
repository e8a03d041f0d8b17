import ./samples { Sample, amount, problem_after, problem_in, sample }

const harbor: Str = embed "../examples/harbor.json"

test "the example has someone of each standing" {
  found = assess_file(harbor)
  expect found.findings.map(finding => finding.standing)
    == [:reportable, :reportable, :undecided, :cleared]
  expect found.findings[0].stakes.ownership.traced == amount("43.125%")
}

test "votes follow shares unless they're given" {
  found = assess_file(harbor)
  companies = found.structure().companies
  expect companies[1].holders[:person(0)] == Rights { shares: amount("50%"), votes: amount("40%") }
  expect companies[2].holders[:person(1)]
    == Rights { shares: amount("60%"), votes: amount("60%"), seats: amount("2/3") }
}

// What Ana is read as holding in Harbor Foods, if her holding has these fields.
fn rights_from(fields: Str) -> Rights {
  found = assess_file(harbor.replace(`"shares": "15%"`, fields))
  found.structure().companies[0].holders[:person(0)]
}

test "votes and seats never bring shares, or each other, with them" {
  expect rights_from(`"votes": "5%"`) == Rights { votes: amount("5%") }
  expect rights_from(`"board": "1/3"`) == Rights { seats: amount("1/3") }
  expect rights_from(`"votes": "5%", "board": "1/3"`)
    == Rights { votes: amount("5%"), seats: amount("1/3") }
  expect rights_from(`"shares": "5%", "votes": "0%"`) == Rights { shares: amount("5%") }
}

test "each threshold is read from its own field" {
  written = harbor
    .replace(`"ownership": "more than 25%"`, `"ownership": "at least 10%"`)
    .replace(`"board": "more than 50%"`, `"board": "at least 2/3"`)
  expect assess_file(written).thresholds == Thresholds {
    ownership: Threshold { comparison: :at_least, level: amount("10%") },
    votes: Threshold { comparison: :more_than, level: amount("25%") },
    board: Threshold { comparison: :at_least, level: amount("2/3") },
  }
}

test "each threshold has to be given, and a mistake in one names it" {
  (ground, level) = each(("ownership", "25%"), ("votes", "25%"), ("board", "50%"))
  field = "\"{ground}\": \"more than {level}\""
  expect problem_after(harbor, field, "\"{ground}\": \"at least 0%\"")
    .starts_with("thresholds.{ground}: must be like")
  without = if ground == "board" { ",\n    {field}" } else { "{field}," }
  expect problem_after(harbor, without, "").starts_with("thresholds.{ground}: ")
}

test "a mistake is refused with its place" {
  expect problem_after(harbor, `"15%"`, `"15"`)
    == `holdings[0].shares: must be like "12.5%" or "1/3"`
  expect problem_after(harbor, `"15%"`, `"16%"`)
    == `holdings[4]: the shares in "Harbor Foods" add up to more than 100%`
  expect problem_after(harbor, `, "shares": "15%"`, "")
    == `holdings[0]: needs "shares", "votes" or "board"`
  expect problem_after(harbor, `"holder": "Chen Wei"`, `"holder": "Chen"`)
    == `holdings[1]: "Chen" isn't among the people or the companies`
  expect problem_after(harbor, `"Dina Haddad"]`, `"chen wei"]`)
    == `people[3]: "chen wei" is listed twice`
  expect problem_after(harbor, `"Palm Nominees"]`, `""]`) == "companies[3]: a name is blank"
  expect problem_after(harbor, `"subject": "Harbor Foods"`, `"subject": "Chen Wei"`)
    == `subject: "Chen Wei" is a person, not a company`
  expect problem_after(harbor, "more than 50%", "50%").starts_with("thresholds.board: must be like")
}

test "a mistake in votes or seats is refused with its place" {
  expect problem_after(harbor, `"votes": "40%"`, `"votes": "40"`)
    .starts_with("holdings[5].votes: must be")
  expect problem_after(harbor, `"2/3"`, `"2"`).starts_with("holdings[7].board: must be")
  expect problem_after(harbor, `"votes": "40%"`, `"votes": "41%"`)
    == `holdings[6]: the votes in "North Holdings" add up to more than 100%`
  expect problem_after(harbor, `"2/3"`, `"4/3"`)
    == `holdings[7]: the board seats in "South Holdings" add up to more than 100%`
}

test "a field that's given twice is refused, so that neither amount is lost" {
  expect problem_after(harbor, `"shares": "15%"`, `"shares": "15%", "shares": "1%"`)
    .starts_with("holdings[0].shares: ")
}

test "votes that are misspelled or null aren't taken to follow the shares" {
  expect problem_after(harbor, `"votes": "40%"`, `"vote": "40%"`)
    == "holdings[5].vote: line 17: vote isn't allowed here. Did you mean votes?"
  expect problem_after(harbor, `"votes": "40%"`, `"votes": null`).starts_with("holdings[5].votes: ")
}

// The two names hold 15% of Acme each, and Bob has the rest.
fn held_by_both(first: Str, second: Str, listed: [Str]) -> Sample {
  lines = ["{first} | Acme | 15%", "{second} | Acme | 15%", "Bob Acme 70%"]
  sample(lines.map(line => line[..]), people: listed + ["Bob"], companies: ["Acme"])
}

// What's wrong with that case if both names are listed.
fn problem_with(first: Str, second: Str) -> Text {
  problem_in(held_by_both(first, second, listed: [first, second]).file())
}

test "a missing space doesn't make a second person" {
  (first, second) = each(("J. P. Lee", "J.P. Lee"), ("陈伟", "陈 伟"), ("Ann Lee", "AnnLee"))
  expect problem_with(first, second) == "people[1]: \"{second}\" is listed twice"
}

test "holdings are added together whatever their holder's spacing" {
  text = held_by_both("J. P. Lee", "J.P. Lee", listed: ["J. P. Lee"]).report()
  expect text.contains("REPORTABLE\n  J. P. Lee\n    ownership 30%: meets the threshold\n")
}

test "a character that can't be seen doesn't make a second person, or a name by itself" {
  code = each(0x0, 0x1, 0x1a, 0x1f, 0x7f, 0x8f, 0x9d, 0x2800, 0xfff9, 0xfffc)
  unseen = "{Char.of(u32(code)) else panic("a character")}"
  problem = problem_with("Ann Lee", each("Ann Lee{unseen}", "An{unseen}n Lee"))
  expect problem.starts_with("people[1]: \"An") and problem.ends_with("\" is listed twice")
  expect problem_with(unseen, "Ann Lee") == "people[0]: a name is blank"
}

test "punctuation still tells two people apart" {
  expect problem_with("O'Neil", "O’Neil") == "nothing"
}

test "a damaged file is assessed or refused, without a panic" (position: u16, new_byte: u8?) {
  var damaged = copy harbor.bytes
  index = Int(position) % damaged.size
  if new_byte is some(byte) { damaged[index] = byte } else { damaged.truncate(index) }
  _ = assess_file(damaged) catch e {
    expect not e.message.is_empty()
    return
  }
}
