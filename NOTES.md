# Notes

## Open questions
- **May a subsidiary vote its parent's shares?** Countries differ. Here it may, and only a company's
  votes in itself are set aside. That can clear a sole owner: if Ann holds exactly half of A, and A's
  wholly owned subsidiary holds the rest, she owns all of A but doesn't control it. With 51% she does,
  and with 49% she could. The alternative is to set a subsidiary's votes aside too. Until then, where
  the law suspends them, enter them as the parent's own.
- **Who controls companies that hold a majority of each other?** The spec doesn't say. Nobody is
  reported as controlling such a circle without a majority of their own, but anyone *could* be
  behind it, so nobody is cleared if controlling it would make them reportable. That holds even if
  someone is known to appoint all its boards. The alternative is to let that person settle it.
- **Should a circle that only might exist keep people undecided?** Here it doesn't. If two companies
  hold 40% of each other's votes and 20% of each is undocumented, the list can be final. Should they
  turn out to hold those votes too, nobody new is reportable, but cleared people become undecided.
  The alternative is to clear nobody until those votes are documented.
- **Does a majority holder own all that their company owns?** Some rules say so. Here ownership is
  always multiplied, and only votes and board seats pass whole to whoever is in control.
- **Can a board seat be undocumented?** We assume not. A seat that nobody is said to appoint is
  taken to be elected by the voters, so it isn't counted toward anyone's board threshold. So someone
  who appoints half of the board is cleared of "more than half" though the rest is unknown, and so is
  someone with 60% of the votes, if the votes threshold is 75%. The alternative is to count such seats
  as untraced, or as the majority voter's.

## Rules that must always hold
1. Traced and untraced ownership together equal exactly one hundred percent.
2. A person's holdings through every route, circular ones included, are combined before the
   threshold is tested.
3. Nobody is cleared while untraced shares or votes could put them over a threshold.
4. Nothing is rounded before it's compared, so a hair over the threshold is over it.
5. Control takes a real majority. It's never multiplied down, and never rests on itself.
6. Every undocumented company whose owners could change the list is named.
7. Everyone who's reported comes with paths that account for their whole figure.

## Other rules
- A company's shares in itself are spread over its other holders, and its votes in itself aren't
  cast. So 24% of a company that holds 10% of itself counts as 26⅔%.
- Ownership that ends among companies that wholly own each other is untraced, and could be anyone's.
- Undocumented shares and votes could be anyone's, including someone who hasn't been entered. A list
  is final only if that person would be cleared too.
- People are judged one by one. Relatives, and people who act together, aren't added up.
- Controlling the subject makes someone reportable only through the `votes` and `board` thresholds.
- For control, a company may be named as able to change the list when no combination of the other
  holders would in fact let it. The doubt is settled toward naming it.
- Gaps are judged on the holdings so far. If a named company turns out to be held by one of the
  "other gaps", that one may then matter, so assess again after each new holding.
- Several holdings by one holder in one company are added together, each with its own votes.
- Every name has to be listed once, as a person or a company. Names match whatever their case
  (so ı and i are one letter), their spacing or any invisible characters, and two people with the same
  name have to be told apart in it. Accents and punctuation count, so O'Neil isn't O’Neil.
- A case is refused if a company's shares, votes or seats exceed 100%, or it has an unknown field.
- All three thresholds have to be given. "At least 0%" is refused, and "more than 100%" turns one off.
- A percentage that needs more than four decimal places is cut short, and followed by its exact ratio.
