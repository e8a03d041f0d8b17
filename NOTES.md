# Notes

There are no open questions.

## Rules that must always hold
1. Traced and untraced ownership together equal exactly one hundred percent.
2. A person's or a group's holdings through every route, circular ones included, are combined before
   the threshold is tested, and nothing counts twice.
3. Nobody is cleared while they, or a group of theirs, could meet a threshold with all the untraced
   shares and undocumented votes. That holds if none, some or all of the subsidiaries' votes in their
   parents are cast, however many new subsidiaries that makes in turn.
4. Nothing is rounded before it's compared, so a hair over the threshold is over it.
5. Control takes a real majority. Unlike ownership, it's never multiplied down, and it never rests on
   itself.
6. Every gap that could change the list, alone or with others, is named. That includes a parent whose
   subsidiaries hold votes in it, and the gaps whose suspension makes those its subsidiaries.
7. Every reportable person or group comes with paths that account for their whole figure.
8. Adding a group never takes anyone off the list or clears them.
9. `--omit-below` changes nobody's standing or figures, nor whether the list is final, and never hides a
   gap that could change it. In each section, what's listed and what's counted as left out together make
   up the full report's entries and their ownership, exactly.
10. Names that differ only in case, spacing or invisible characters are never two parties.

## Other rules
**Entering a case**
- Every name has to be listed once, as a person, a company or a group. Accents and punctuation count, so
  O'Neil isn't O’Neil, but ı and i are one letter.
- The invisible characters are the control characters, those that Unicode calls default ignorable,
  U+2800, and U+FFF9 to U+FFFC. A name with only those and spaces is blank.
- Several holdings by one holder in one company are added together, each with its own votes.
- A case is refused if it has an unknown field.
- All three thresholds have to be given. "At least 0%" is refused, and "more than 100%" turns one off.
- Two groups may have the same members.

**Figures**
- A company's shares in itself are spread over its other holders, and its votes in itself aren't
  cast. So 24% of a company that holds 10% of itself counts as 26⅔%.
- Controlling the subject makes someone reportable only through the `votes` and `board` thresholds.
- In a ceiling, a subsidiary's votes in its parent count for a person who could control the subsidiary,
  even if only by first winning the parent with those votes uncast.
- Anyone could be behind companies that hold a majority of each other, even if someone is known to
  appoint their boards. Nobody is reported as controlling them without a majority of their own. A circle
  that only might exist keeps nobody undecided.
- Ownership that ends among companies that wholly own each other is untraced.

**Gaps**
- A gap could change the list if it could make an undecided person reportable, on their own or through
  a group. Someone who's reportable keeps no gap open, even if that's only through a group. Nor does an
  undecided group whose members are all reportable.
- For control, a gap may be named as able to change the list when no combination of the other
  holders would in fact let it. The doubt is settled toward naming it.
- Gaps are judged on the holdings so far. If a named company turns out to be held by one of the
  "other gaps", that one may then matter.
- A subsidiaries' gap is only given for the subject or a company with a chain of votes or seats to it,
  and not for a member of a circle that's controlled from within. The circle is named in its place, even
  where all that matters is that a suspension in it makes a subsidiary for a company outside.
- A subsidiaries' gap has their votes as entered, and names them in the order of the case's companies.
  These gaps come last in their section, in that order too. Two companies can each be named as the
  other's subsidiary.

**The report**
- It has each name as it was listed, but with `�` for a control character.
- A percentage that needs more than four decimal places is cut short, and followed by its exact ratio.
- Chains of equal size come in the order that a search of all the companies finds them. So a company
  with no bearing on the subject can decide which comes first, or is listed when `--chains` cuts between
  them.
- The notes beside a member's figures, such as "could meet the threshold", are about those figures
  alone. A member who's reportable only through a group still gets their own paths.
- Under a group's ownership, its members come in the group's order. Under its votes, board and control,
  holders come in the order that their holdings were entered, as they do for a person.
