# Reportable Company Owners

A library, with a small command, that works out who must be declared as a company's ultimate owner.
It multiplies shares along chains in exact fractions, resolves companies that own each other, and
traces majority control separately. Each person comes out as one of:

- **Reportable:** what's documented meets a threshold. The supporting paths are listed.
- **Undecided:** it doesn't, but it could once the gaps are filled.
- **Cleared:** it couldn't, even if everything untraced were theirs.

It also names the undocumented companies whose owners could still change the list.

## The command

    stet build
    tmp/main examples/harbor.json

That prints [examples/harbor.txt](examples/harbor.txt). With no file, it reads standard input. A
reportable person's 10 largest chains are listed and the rest are added up, and `--chains N` changes
how many. It exits with 0 after any report, 1 for a mistake in the case, 2 for a wrong option or an
unreadable file, and 3 if the output couldn't be written.

A case looks like this:

```json
{
  "subject": "Acme",
  "thresholds": { "ownership": "more than 25%", "votes": "at least 25%", "board": "more than 1/2" },
  "people": ["Ann"],
  "companies": ["Acme", "Holdco"],
  "holdings": [
    { "holder": "Holdco", "in": "Acme", "shares": "60%" },
    { "holder": "Ann", "in": "Holdco", "shares": "1/3", "votes": "51%", "board": "2/5" }
  ]
}
```

- An amount is a percentage or a ratio, such as `"12.5%"` or `"250/1000"`.
- A holding's `votes` are the same as its `shares` unless you give them. `board` is the part of the
  board that the holder may appoint.
- Whatever a company's shares or votes fall short of 100% is undocumented.
- More than half of a company's votes, or of its board, is control. The `votes` and `board`
  thresholds apply to what a person holds in the subject, plus all that's held there by companies
  that they control. Meeting any one threshold is enough.

[NOTES.md](NOTES.md) has the finer rules, and the questions that the spec leaves open.

## The library

The modules in src/, apart from main, do no input or output. From a file beside them:

```stet
import ./assessment { assess }
import ./fraction { Fraction }
import ./structure { Rights, Structure }
import ./threshold { Threshold, Thresholds }

fn main() {
  var entered = Structure()
  entered.add_person("Ann")
  entered.add_company("Acme")
  entered.add_holding("Ann", "Acme", Rights.ordinary(Fraction(1, 3)))

  quarter = Threshold { comparison: :more_than, level: Fraction(1, 4) }
  half = Threshold { comparison: :more_than, level: Fraction(1, 2) }
  found = assess(entered, "Acme", Thresholds { ownership: quarter, votes: quarter, board: half })
  for person in found.people(:reportable) { Console.print(entered.people[person]) }
}
```

`found.findings` has each person's figures, `found.support(person, max_chains)` their paths, and
`found.gaps` the places where the trail ends.

## How sure it is

**Proved,** for every assessment that's returned:
- Traced and untraced ownership together equal exactly 100%, and the traced part is what the people
  own between them.
- Adding, subtracting, multiplying, dividing and comparing fractions is exact.
- Looking through one holding company gives each owner what they had, plus the company's share times
  their share of it. That these steps, put together, give each person the right total is only tested.
- Given a person's figures, they're reportable exactly when a traced figure meets its threshold, and
  cleared exactly when none would with all that's untraced added. For ownership, those figures are
  their whole traced total and all the untraced ownership. Finding the figures for votes and board
  seats is only tested.

**Tested** on thousands of small random structures, against separate models: the ownership figures,
control, the paths, that no way of filling the gaps changes anyone who isn't undecided, and that no
company whose owners could change the list goes unnamed. Reading a case and writing the report are
tested on examples.

**Checked on every call:** that dividing by a common factor leaves no remainder, that no holding
company is left unresolved, and that a person's chains add up to no more than their ownership.

**Size.** Nothing is limited. Structures of 2,000 companies, or 100 that all hold each other, take a
second or two. Exact fractions grow long in larger tangles, so 300 companies in one random web of
cross-holdings took about 20 seconds, as did 10,000 partly documented holders of one company.
