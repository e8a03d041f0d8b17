// Reads the JSON file in which an analyst enters a case.
import json { Json }
import ./assessment { Assessment, assess }
import ./fraction { Fraction }
import ./notation
import ./structure { Pooling, Rights, Structure }
import ./threshold { Threshold, Thresholds }

data Case is Json {
  subject: Text,
  thresholds: WrittenThresholds,
  people: List<Text>,
  companies: List<Text>,
  groups: List<WrittenGroup> = [],
  holdings: List<Holding>,
}

data WrittenThresholds is Json { ownership: Text, votes: Text, board: Text }

data WrittenGroup is Json { name: Text, members: List<Text>, pools: Text }

data Holding { holder: Text, company: Text, shares: Text?, votes: Text?, board: Text? }

// A null might mean "none" or "unknown", and for votes neither is what leaving it out means.
Holding is Json {
  company as "in"
  null_is_none = false
}

// The message begins with the place in the file.
pub data InvalidCase { message: Text }

fn invalid(place: Str, problem: Str) -> InvalidCase {
  InvalidCase { message: "{place}: {problem}" }
}

// An unknown field is refused, since a misspelled "votes" would otherwise hide someone's control.
pub fn assess_file(contents: [u8]) -> Assessment {
  case = json.decode_strict<Case>(contents) catch e {
    fail invalid(if e.path.is_empty() { "the case" } else { e.path }, "{e.reason}")
  }

  thresholds = Thresholds {
    ownership: read_threshold("thresholds.ownership", case.thresholds.ownership),
    votes: read_threshold("thresholds.votes", case.thresholds.votes),
    board: read_threshold("thresholds.board", case.thresholds.board),
  }

  entered = read_structure(case)
  assess(entered, case.subject, thresholds) catch e { fail invalid("subject", "{e}") }
}

fn read_threshold(place: Str, text: Str) -> Threshold {
  Threshold.parse(text) else fail invalid(
    place,
    `must be like "more than 25%" or "at least 1/10", and can't be over 100% or "at least 0%"`,
  )
}

fn read_structure(case: Case) -> Structure {
  var entered = Structure()
  for index, name in case.people {
    entered.add_person(name) catch e { fail invalid("people[{index}]", "{e}") }
  }

  for index, name in case.companies {
    entered.add_company(name) catch e { fail invalid("companies[{index}]", "{e}") }
  }

  for index, group in case.groups {
    place = "groups[{index}]"
    pools = Pooling.from_name(group.pools)
      else fail invalid("{place}.pools", `must be "everything" or "control"`)
    entered.add_group(group.name, group.members.map(name => name[..]), pools) catch e {
      fail invalid(place, "{e}")
    }
  }

  for index, holding in case.holdings {
    place = "holdings[{index}]"
    rights = read_rights(place, holding)
    entered.add_holding(holding.holder, holding.company, rights) catch e {
      fail invalid(place, "{e}")
    }
  }

  entered
}

// Votes follow the shares unless they're given.
fn read_rights(place: Str, holding: Holding) -> Rights {
  if holding.shares is none and holding.votes is none and holding.board is none {
    fail invalid(place, `needs "shares", "votes" or "board"`)
  }

  shares = read_amount("{place}.shares", holding.shares else "0%")
  Rights {
    shares,
    votes: if holding.votes is some(votes) { read_amount("{place}.votes", votes) } else { shares },
    seats: read_amount("{place}.board", holding.board else "0%"),
  }
}

fn read_amount(place: Str, text: Str) -> Fraction {
  notation.parse(text) else fail invalid(place, `must be like "12.5%" or "1/3"`)
}
