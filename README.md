# Reportable Company Owners

Before taking on a business customer, a compliance analyst has to find the people behind it. This
library, and the small command that drives it, work out who must be declared as a company's ultimate
owner. You enter who holds the shares, votes and board seats of the company and of the companies above
it. You get the people to declare, the paths that support each one, and the companies whose owners you
still have to find.

It multiplies shares along chains in exact fractions, and resolves companies that own each other. It
traces majority control separately, and can judge people who act together as a group.

## A first case

This case, [examples/acme.json](examples/acme.json), asks who is behind Acme. Nobody knows yet who owns
Nominee.

```json
{
  "subject": "Acme",
  "thresholds": { "ownership": "more than 25%", "votes": "more than 25%", "board": "more than 50%" },
  "people": ["Ann", "Bob", "Cy"],
  "companies": ["Acme", "Holdco", "Nominee"],
  "holdings": [
    { "holder": "Holdco", "in": "Acme", "shares": "70%" },
    { "holder": "Bob", "in": "Acme", "shares": "20%" },
    { "holder": "Nominee", "in": "Acme", "shares": "10%" },
    { "holder": "Ann", "in": "Holdco", "shares": "80%" },
    { "holder": "Cy", "in": "Holdco", "shares": "20%" }
  ]
}
```

Build the command, and run it on the case:

    stet build
    tmp/main examples/acme.json

It prints this report:

```text
Ultimate owners of Acme
Thresholds: ownership more than 25%, votes more than 25%, board more than 50%
Ownership: 90% traced, 10% untraced
The list is not final.

REPORTABLE
  Ann
    ownership 56%, at most 66%: meets the threshold
      56% = 80% of Holdco x 70% of Acme
    votes 70%, at most 80%: meets the threshold
      70% through Holdco
    controls Holdco
      80% of its votes held directly

UNDECIDED
  Bob
    ownership 20%, at most 30%: could meet the threshold
    votes 20%, at most 30%: could meet the threshold

CLEARED
  Cy
    ownership 14%, at most 24%
    votes 0%, at most 10%

GAPS THAT COULD CHANGE THE LIST
  Nominee: 100% of its shares and 100% of its votes are undocumented
    leaves 10% untraced

OTHER GAPS
  None
```

The report and the rest of this page use these words:

- The **subject** is the company that the case asks about.
- A figure is **traced** if the holdings that were entered show it. Ann's traced ownership is 56%. The
  10% behind Nominee leads to no person, so it's **untraced**. It could be anyone's, including someone who
  hasn't been entered.
- **At most** is what a figure would be if all that's unknown went that person's way. This page also
  calls it the ceiling. Bob would have 30% if Nominee were his.
- A **gap** is a place where the holdings don't say who is behind a company. The company may have
  undocumented shares or votes, as Nominee does. It may be in a circle of companies that wholly own each
  other, or that hold a majority of each other. Or its own subsidiaries may hold votes in it.
- A person is **reportable** if a traced figure meets its threshold, and the supporting paths are then
  listed. They're **undecided** if only an "at most" figure does, and **cleared** if none does. Belonging
  to a group, as described below, can also make someone reportable or undecided.
- The list of reportable people is **final** if nobody is undecided, and anyone who hasn't been entered
  would be cleared too. Until then, the report names the gaps that could change the list. Here, finding
  Nominee's owners would decide Bob.

[examples/harbor.json](examples/harbor.json) is a larger case, with companies that own each other, and
[examples/harbor.txt](examples/harbor.txt) is its report.

## The command

The command reads the file that you name, or standard input if you name none. It lists a reportable
person's 10 largest chains of shares and adds up the rest, and `--chains N` changes how many. It exits
with 0 after any report, 1 for a mistake in the case, 2 for a wrong option or an unreadable file, and 3
if the output couldn't be written (or 141 if its pipe was closed).

### Writing a case

- Names match whatever their case, and spaces and invisible characters in them don't count at all. So
  `J.P. Lee` is `J. P. Lee`. But `An Na` and `Anna` are one name too, and two such people have to be told
  apart some other way.
- An amount is a percentage or a ratio, such as `"12.5%"` or `"250/1000"`.
- A holding may also have `votes` and `board`, as in `"shares": "1/3", "votes": "51%", "board": "2/5"`.
  Its votes are the same as its shares unless you give them. `board` is the part of the board that the
  holder may appoint.
- A case is refused if a company's shares, votes or seats add up to more than 100%.
- Whatever a company's shares or votes fall short of 100% is undocumented. Board seats that nobody is
  said to appoint aren't. They count for nobody, not even for whoever has most of the votes, and they keep
  nobody undecided.
- A threshold begins with `more than` or `at least`.
- More than half of a company's votes, or of its board, is control. The `votes` and `board`
  thresholds apply to what a person holds in the subject, plus all that's held there by companies
  that they control. Meeting any one threshold is enough.

[NOTES.md](NOTES.md) has the finer rules.

### Leaving out the small items

`--omit-below AMOUNT` shortens the report. The amount is written as in a case, such as `1%` or `1/200`,
and can't be over 100%. It leaves out:

- A cleared person whose own traced ownership, votes and board are each less than the amount. Their "at
  most" figures play no part.
- A gap under OTHER GAPS that leaves less than the amount untraced. One with no `leaves` line leaves 0%.

The comparison is exact, and something of just that amount stays, so `0%` leaves nothing out. A section
that has lost entries ends with a line that counts them and adds up their ownership:

    CLEARED
      Bob
        ownership 3%, at most 5.75%
        votes 3%, at most 5.75%
      (2 left out, owning 1.25% in all)

For gaps it's `(2 left out, leaving 0.75% untraced in all)`. The rest of the report is unchanged. **A gap
that could change the list is always named,** however small it is, and so is everyone who's reportable
or undecided.

### People who act together

A case may have groups, such as a family or the parties to a voting agreement:

```json
"groups": [{ "name": "Lee family", "members": ["Ann", "Bob"], "pools": "everything" }]
```

- All three fields are required. `pools` is `"everything"`, or `"control"` for an agreement that pools
  only votes and seats. Such a group has no ownership figure, and isn't tested on ownership.
- The members are two or more different people. The name can't be a person's, a company's or another
  group's, and a group can't be a holder or the subject.
- A group has the figures and the standing that one person would have with all its members' holdings.
  So its members may together control a company that none of them controls alone.
- A person is reportable if they or any group of theirs is, even if they hold nothing. Otherwise they're
  undecided if they or any group of theirs is. Their own figures don't change.

If Ann and Bob each have 20% of Acme, both are reportable, and their entries end with
`with Lee family: reportable`. The group is shown after CLEARED, with paths only if it's reportable:

    GROUPS
      Lee family (Ann, Bob): reportable
        ownership 40%: meets the threshold
          20% from Ann
          20% from Bob
        votes 40%: meets the threshold
          20% held by Ann
          20% held by Bob

Groups have two limits:
- **Only the groups that are entered count.** A person may be in several, but they're never merged.
  Anyone who hasn't been entered is in none. So a list can be final though people on it, or off it, act
  together without your knowing.
- **A group acts together in every company.** A case can't say that an agreement covers only one.

### A subsidiary's votes in its parent

A company's subsidiaries are the other companies that it controls, directly or through others. Some
countries suspend their votes in it, and a case doesn't say which law applies. So the traced figures
count those votes, and the "at most" figures also allow that they aren't cast, which scales up the rest.

Say that Holdco has 40% of Acme's votes. Ann holds half of Holdco, and its wholly owned Sub holds the
other half. She is undecided, with `votes 0%, at most 40%`, and this gap could change the list:

    Holdco: 50% of its votes are held by its subsidiaries: Sub

Where the law suspends the votes, settle it by entering them as the parent's own. Sub keeps its
shares, and Ann is then reportable:

```json
{ "holder": "Sub", "in": "Holdco", "shares": "50%", "votes": "0%" },
{ "holder": "Holdco", "in": "Holdco", "shares": "0%", "votes": "50%" }
```

One suspension can make another subsidiary. If JV has 42% of Acme and Acme's Sub has 20%, JV has 52.5%
once Sub's votes are suspended, and Acme's own votes in JV are then suspended too. So a company's
subsidiaries also include those that it would control if some or all of the subsidiaries' votes in their
parents weren't cast, until no more are found. They're treated like any other. If such a parent's gap
could change the list, so could the gaps whose suspension makes the subsidiary.

There are three limits:
- **Undocumented votes never help a company to a subsidiary.** If Holdco is known to have just half of
  Sub, Sub's votes are cast, even if the rest is undocumented.
- **A case can't say that a subsidiary's votes in its parent are cast.** Where the law lets it vote, Ann
  stays undecided, and the list isn't final.
- **Someone who is reportable only through such votes stays reportable, with no warning,** though
  suspending them would take that person off the list. The same goes for a group.

## The library

Add it to your project with `stet add DIR acme/owners`, where DIR is this folder and `acme` is any
scope that you choose. [owners.stet](owners.stet) lists what you can import. It does no input or output.

```stet
import acme/owners { Fraction, Rights, Structure, Threshold, Thresholds, assess }

fn main() {
  var entered = Structure()
  entered.add_person("Ann")
  entered.add_company("Acme")
  entered.add_holding("Ann", "Acme", Rights.ordinary(Fraction(1, 3)))

  quarter = Threshold { comparison: :more_than, level: Fraction(1, 4) }
  half = Threshold { comparison: :more_than, level: Fraction(1, 2) }
  found = assess(entered, "Acme", Thresholds { ownership: quarter, votes: quarter, board: half })
  for person in found.people(:reportable) {
    owned = found.findings[person].stakes.ownership.traced
    Console.print("{entered.people[person]} owns {owned.numerator}/{owned.denominator}")
  }
}
```

That prints `Ann owns 1/3`. A `Fraction` can't go into a string whole, so use its `numerator` and its
`denominator`, which are always in lowest terms.

`found.findings` has each person's figures, `found.support(person, max_chains)` gives their paths, and
`found.gaps` lists the gaps.

Enter a group after its members, as in `entered.add_group("Lee family", ["Ann", "Bob"], :everything)`.
`found.group_findings` then has each group's figures and standing, and `found.group_support(group)` its
paths, both by its position in `entered.groups`. A person's `standing` takes in their groups, which
`entered.groups_of(person)` lists.

## How sure it is

The figures and the standings are proved, which means that the compiler has checked them for every case
that gets an answer. Traced and untraced ownership make exactly 100%, and every route is counted. Nobody
is cleared who could meet a threshold with all the untraced shares and undocumented votes.

The rest is only tested, mostly against separate models on thousands of random cases. That includes
reading your file, writing the report, and choosing which paths and gaps to show. It also includes
finding subsidiaries and circles that are controlled from within, which the "at most" figures rely on.

An answer is only about the holdings that you've entered. A new holding can reopen even a final list, so
assess the case again after each one.

### What is proved

These hold from the holdings in a `Structure` to the `Assessment` that's returned:
- **Entering.** A known holder's holding in a known company is refused exactly when it would take the
  company past 100%. Otherwise it's added to that holder's, and no other changes. A company's holders
  and what's left always add up to 100%, of its shares, of its votes and of its board. A group
  that's accepted has just the people who were named, who are two or more and all different. One that's
  refused changes nothing.
- **Ownership.** A person's traced figure is what the holdings give them by every route, circles
  included. However much of the undocumented shares and the closed circles is theirs, they own no
  more than that plus the untraced figure. Traced and untraced ownership together equal exactly 100%.
- **Control.** A person's traced votes and seats are their own plus those of the companies that they
  control, where control takes a majority and never rests on itself. Their ceiling is at least what
  they'd command with every undocumented vote, whichever of the subsidiaries that were found cast no
  votes in their parents. Finding the subsidiaries is only tested.
- **Groups.** All that's said above of a person's figures holds for a group's, as one person with all
  its members' holdings, so nothing counts twice. A group has an ownership figure exactly when it pools
  everything, and is reportable exactly when its traced figures meet a threshold.
- **Standing.** Someone is reportable exactly when their traced figures meet a threshold, or a group of
  theirs is reportable. Nobody is cleared if they or a group of theirs would meet one with any of the
  untraced ownership, or with every undocumented vote, whichever of those subsidiaries vote. The same
  goes for anyone who hasn't been entered.
- **The lists.** `people` has everyone of a standing, once. The list is final exactly when nobody is
  undecided and anyone who hasn't been entered is cleared.
- **Paths.** A person's listed chains and the unlisted rest add up to their ownership. The members'
  shares that are listed for a group add up to the group's. Only these totals are proved, and not the
  share of each chain or member.
- **Fractions.** Arithmetic and comparison are exact, and equal values are `==`.

For `--omit-below`, it's proved that what's left out is exactly the cleared people and the OTHER GAPS
that are below the amount. Every other person and gap stays, in order, and the count and total of
what's left out are exact. Whether a gap belongs under OTHER GAPS, and how much it leaves untraced, are
only tested. So are reading the amount and writing the shortened report.

To judge those claims, read what they mean by owning (src/portfolio.stet) and by control
(src/side.stet), and then `reporting_is_right`, `clearing_is_right`, `group_reporting_is_right` and
`group_clearing_is_right` in src/guarantees.stet. Those on `--omit-below` are in src/omission.stet.

### Where the proofs stop

The proofs cover calls that return, and don't rule out a panic. They rely on the
claims of Stet's `big` library. The ownership claims are about every solution of the ownership
equations. That the equations have one is a standard result, proved here only for one example.

The proofs on clearing ask what would happen if the undocumented votes were the person's or the group's.
Those votes may instead turn out to be a company's, and make a new subsidiary or a circle that's
controlled from within. **A cleared person can then become undecided, even on a final list,** so assess
again after each new holding.

### What is only tested

These are tested against separate models, on thousands of random structures of up to 12 companies, 14
people and 3 groups:
- The companies that hold a majority of each other are found, and people who could be behind them stay
  undecided. A ceiling on votes or seats is no higher than it has to be.
- The subsidiaries that hold votes in their parents are found, including those that a suspension makes.
  Nobody who's cleared becomes reportable as one suspension after another is entered.
- Nobody who's cleared becomes reportable when undocumented votes turn out to be a company's, or when
  only part of one subsidiary's votes is suspended.
- Each gap is listed with the share behind it. None that could change the list goes unnamed, including
  those whose suspension makes a subsidiary.
- The listed chains exist, have the right shares and are the largest. Each member's share of a group is
  right, and so are the paths that support a person's or a group's control.
- Adding a group takes nobody off the list, clears nobody, and changes nobody's own figures.
- A case is read and its report is written correctly. The random structures are written as case files,
  and every line of their reports is checked. A report with `--omit-below` is checked against the full one.

Matching names is tested with every letter's case, kind of space and invisible character. Refusing a
mistaken case, the command's options and exit codes, and leaving out gaps that can't matter are tested on
examples.

A few things are checked on every call instead, and the program panics if one is false. Dividing by a
common factor leaves no remainder, no holding company is left unresolved, and a closed circle holds all
of its own shares. Some votes are cast, and a ceiling is within them. A person's chains add up to no more
than their ownership.

## Size and speed

Nothing is limited in size. A tree of 2,000 companies, a random web of 300, 100 that all hold each other,
or 80,000 direct holders take a second or two. So do those holders as one group, or as 40,000 couples.
Share counts such as `60000/100001` cost about the same as percentages while the figures stay short, and
thousands of companies that don't lead to the subject add little. Some far less likely shapes are slow:
- 10,000 partly documented companies that hold the subject, each with its own undecided person, take
  about a minute. So do 80,000 undecided holders beside 2,000 undocumented companies.
- Exact fractions grow with depth, and around circles. A chain of 2,000 holdings of 99% takes 2 seconds.
  A random web of 300 with share counts, and three people in each company, takes 12, and a larger one far
  longer. Listing the chains through 250 layers, of two companies that each hold both below, takes 5 to
  12, and more layers far longer.
- Finding subsidiaries grows with the square of a circle's length. A ring of 2,000 companies that each
  control the next takes a second, and one of 6,000 takes 7. A row of 1,000, where each suspension makes
  the next subsidiary, takes a second or two, and one of 3,000 takes 13.
- Putting a person's equal chains in order takes a search of every company that they have a chain to.
  That's slow if there are thousands, and thousands of reportable people who each have such a tie and
  don't just hold one and the same company.
