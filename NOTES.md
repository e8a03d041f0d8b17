# Notes

## Open questions
- **May chains of equal size change places?** Which comes first, and so which is listed when `--chains`
  cuts between them, can depend on companies that have no bearing on the subject. Reports have to stay as
  they are, so that order is kept, at the cost of README.md's last slow shape. If it may change, the
  second search in src/chains.stet can go, along with `Precedents`.

## Rules that must always hold
1. Traced and untraced ownership together equal exactly one hundred percent.
2. A person's holdings through every route, circular ones included, are combined before the
   threshold is tested.
3. Nobody is cleared while untraced shares or votes could put them over a threshold.
4. Nothing is rounded before it's compared, so a hair over the threshold is over it.
5. Control takes a real majority. It's never multiplied down, and never rests on itself.
6. Every gap that could change the list is named, alone or with others. That includes a parent whose
   subsidiaries hold votes in it, and the gaps whose suspension makes those its subsidiaries. It holds
   whatever `--omit-below` says.
7. Everyone who's reported comes with paths that account for their whole figure. So does every
   reportable group.
8. Nobody is cleared who would meet a threshold if some or all of the subsidiaries' votes in their
   parents weren't cast, however many new subsidiaries that makes in turn, and even with every
   undocumented vote.
9. Where no subsidiary holds votes in its parent, the rules on those votes change nothing in a report.
10. Nobody is cleared while a group of theirs could meet a threshold, with everything untraced, and
    whether or not subsidiaries vote in their parents.
11. Nothing counts twice in a group's figures.
12. Adding a group never takes anyone off the list or clears them. In a case without groups, the rules
    on groups change nothing in the report.
13. `--omit-below` changes nobody's standing or figures, nor whether the list is final. Without it,
    nothing is left out.
14. In each section, what's listed and what's counted as left out together make up the full report's
    entries and their ownership, exactly.
15. Names that differ only in case, spacing or invisible characters are never two parties.

## Other rules
- A company's shares in itself are spread over its other holders, and its votes in itself aren't
  cast. So 24% of a company that holds 10% of itself counts as 26⅔%.
- A subsidiary's votes in its parent count in the traced figures. In a ceiling they count for a person
  who could control the subsidiary, even if only by first winning the parent with those votes uncast.
- A subsidiaries' gap has their votes as entered, and names them in the order of the case's companies.
  These gaps come last in their section, in that order too. One is only given for the subject or a
  company with a chain of votes or seats to it, and not for a member of a circle that's controlled
  from within. The circle is named in its place, even where all that matters is that a suspension in it
  makes a subsidiary for a company outside.
- A subsidiary that takes a suspension to make is listed in its parent's gap like any other, so two
  companies can each be named as the other's subsidiary.
- Anyone could be behind companies that hold a majority of each other, even if someone is known to
  appoint their boards. Nobody is reported as controlling them without a majority of their own.
- A circle that only might exist keeps nobody undecided. If it's then documented, cleared people can
  become undecided.
- Ownership is always multiplied. Only votes and board seats pass whole to whoever is in control.
- A seat that nobody is said to appoint counts for nobody, not even for whoever has most of the votes.
- Ownership that ends among companies that wholly own each other is untraced, and could be anyone's.
- Undocumented shares and votes could be anyone's, including someone who hasn't been entered. A list
  is final only if that person would be cleared too.
- A gap could change the list if it could make an undecided person reportable, on their own or through
  a group. Someone who's reportable keeps no gap open, even if that's only through a group. Nor does an
  undecided group whose members are all reportable.
- The notes beside a member's figures, such as "could meet the threshold", are about those figures
  alone. A member who's reportable only through a group still gets their own paths.
- Under a group's ownership, its members come in the group's order. Under its votes, board and control,
  holders come in the order that their holdings were entered, as they do for a person.
- Two groups may have the same members.
- Controlling the subject makes someone reportable only through the `votes` and `board` thresholds.
- For control, a gap may be named as able to change the list when no combination of the other
  holders would in fact let it. The doubt is settled toward naming it.
- Gaps are judged on the holdings so far. If a named company turns out to be held by one of the
  "other gaps", that one may then matter, so assess again after each new holding.
- Several holdings by one holder in one company are added together, each with its own votes.
- Every name has to be listed once, as a person, a company or a group, so two people with the same name
  have to be told apart in it. Accents and punctuation count, so O'Neil isn't O’Neil, but ı and i are one
  letter.
- The invisible characters are the control characters, those that Unicode calls default ignorable,
  U+2800, and U+FFF9 to U+FFFC. A name with only those and spaces is blank. A report has each name as it
  was listed, but with `�` for a control character.
- A case is refused if a company's shares, votes or seats exceed 100%, or it has an unknown field.
- All three thresholds have to be given. "At least 0%" is refused, and "more than 100%" turns one off.
- A percentage that needs more than four decimal places is cut short, and followed by its exact ratio.
- `--omit-below` goes by a cleared person's own figures, so a member of a group can be left out of
  CLEARED. GROUPS still names them.
