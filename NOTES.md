# Notes

## Open questions
- **Who controls companies that hold a majority of each other?** The spec doesn't say, and
  countries differ on whether a subsidiary may vote its parent's shares. Nobody is reported as
  controlling such a circle without a majority of their own, but anyone *could* be behind it, so
  nobody is cleared if controlling it would make them reportable.
- **Does a majority holder own all that their company owns?** Some rules say so. Here ownership is
  always multiplied, and only votes and board seats pass whole to whoever is in control.
- **Can a board seat be undocumented?** We assume not. A seat that nobody is said to appoint is
  taken to be elected by the voters, so it isn't counted toward anyone's board threshold.

## Rules that must always hold
1. Traced and untraced ownership together equal exactly one hundred percent.
2. A person's holdings through every route, circular ones included, are combined before the
   threshold is tested.
3. Nobody is cleared while untraced shares or votes could put them over a threshold.
4. Nothing is rounded before it's compared, so a hair over the threshold is over it.
5. Control takes a real majority. It's never multiplied down, and never rests on itself.
6. Every undocumented company whose owners could change the list is named.
7. Everyone who's reported comes with paths that account for their whole figure.
