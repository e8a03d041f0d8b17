# Reviews

## 2027-01-07, at f2013fc
Two bugs. No wrong figure or panic turned up, and no bug in `--omit-below`.

### Bugs, worst first
Unless a case says otherwise, the subject is Acme, votes equal shares, and the thresholds are ownership
more than 25%, votes more than 25% and board more than 50%.

**1. A missing space splits one person in two, and both halves are cleared.**
- Input: the people are `J. P. Lee`, `J.P. Lee` and `Bob`, with 15%, 15% and 70% of Acme.
- Right answer: the case is refused for listing a name twice, as it is when a space is doubled.
  NOTES.md says that names match whatever their spacing, and Lee has 30%.
- What it did: it exited with 0, cleared both Lees, and said "The list is final."
- `陈伟` and `陈 伟` are also taken for two people, as are `Ann Lee` and `AnnLee`. With only `J. P. Lee`
  listed, a holding by `J.P. Lee` is refused as "isn't among the people or the companies".

**2. Holdings that are entered as share counts take minutes, where percentages take a second.**
- Input: for i from 1 to 2,000, the company c*i* has `1/4000` of Acme, and has issued n = 100,000 + i
  shares. The person a*i* has `60000/n` of it, and b*i* has the rest. Another 80,000 people each have
  `1/160000` of Acme. There are no circles, groups or gaps.
- Right answer: the report in a few seconds. README.md offers ratios such as `250/1000`, and gives 2,000
  companies or 80,000 holders "a second or two". This isn't among its slow shapes. With `60%` and `40%`
  instead, the program takes 0.8 s, and Python's exact fractions trace the share counts in 0.8 s too.
- What it did: it took 159 s and 450 MB. With 20,000 direct holders it took 54 s.
- It doesn't take a large register. A tree of 2,000 companies took 45 s, and one of 1,000 took 5 s. Each
  company there is held by three people and up to three companies, with 1 to 100,000 shares each at
  random. A random web of 300 with such counts took 7.5 s, and one of 600 was stopped after 100 s.

### For the owner to decide
These do what README.md or NOTES.md says, but could hurt a user. Earlier tickets settled the rules
behind the second and the third.
- **`--omit-below` can hide the only trace of a doubt about the law.** Ann has 20% of Acme and appoints
  2/3 of its board, Bob has 70%, and Acme's wholly owned Sub has 10%. The board threshold is off. Ann is
  reportable only through Sub's votes, with no warning. The line that says Sub votes in its parent leaves
  0% untraced, so any amount above 0% leaves it out.
- **A final list can reopen.** Holdco has 20% of Acme's shares and 40% of its votes, and Bob has the
  rest. Ann and Sub each have 50% of Holdco. Holdco has 50% of Sub, and the rest is undocumented. Ann is
  cleared, the list is final, and Sub is under OTHER GAPS. If the rest turns out to be Holdco's, Ann is
  undecided, with up to 40% of the votes. In the same way, documenting a circle that only might exist
  made a cleared person undecided.
- **Seats that nobody is said to appoint keep nobody undecided.** Five people have 20% each, and one
  appoints 2/5 of the board. All are cleared on a final list, which doesn't mention the other 3/5.
- **`--omit-below` keeps a small gap that could change the list,** though its ticket leaves it out. That
  is NOTES.md's open question. With Ann at 74.7%, Bob at 24.8% and an undocumented Nominee at 0.5%,
  Nominee is the one thing to chase, so keeping it looks right.
- **A large register with many nominees is slow,** much like README.md's first slow shape. With 80,000
  people holding half of Acme and 2,000 undocumented companies holding the rest, it took 83 s.

### What was tried
- About 24,000 random cases of up to five companies, with circles, own shares, board seats and groups,
  against a separate model in Python: traced figures, the sums of people's paths, the order of entry,
  and `--omit-below` against the full report. Undocumented votes were also handed out, and subsidiaries'
  votes suspended, to look for a wrong clearing or an unnamed gap. Only the list that reopens showed up.
- Odd amounts and names, repeated keys, other encodings, a file that's cut short or doubled, a link, a
  pipe, a full disk, the report as input, and wrong or repeated options.
- README.md's library example, from another project.

## 2027-01-07, a second review, at db66551
The code is the same as above, so those two bugs are still open. This review looked elsewhere, and found
two smaller ones. **What matters most is the first item for the owner.** The subject, votes and
thresholds are as above.

### Bugs, worst first
**1. Some invisible characters split one person in two, and both halves are cleared.**
- Input: the people are `"Ann Lee"`, `"Ann Lee\u0000"` and `"Bob"`, with 15%, 15% and 70% of Acme. An
  export from a database can leave such a character behind.
- Right answer: the case is refused for listing a name twice, as it is with `\u200e` or `\u00ad`.
  NOTES.md says that names match whatever "any invisible characters", and Ann has 30%.
- What it did: it exited with 0 and cleared both. The only hint is that the second is printed with a `�`.
- The control characters `\u0001`, `\u001a`, `\u001f`, `\u007f`, `\u008f` and `\u009d` do the same. So do
  `\u2800`, `\ufff9` and `\ufffc`, which are printed as they are, with no `�`.

**2. Sister companies that have no bearing on the subject turn a second into over a minute.**
- Input: Parent has 100% of Acme, and 100% of each of 2,000 other companies, which hold nothing. 80,000
  people each have `1/80000` of Parent, and are one group that pools control.
- Right answer: the report in a second or two, which README.md gives both for 2,000 companies and for
  80,000 holders as one group. This isn't among its slow shapes. Without the sister companies, the very
  same report takes 1.0 s.
- What it did: it took 70 s. With 10,000 members it took 8 s, and with 1,000 under a second.
- It doesn't take a group. Without one, and with `1/160000` each, it took 35 s.

### For the owner to decide
These do what README.md or NOTES.md says, but could hurt a user.
- **A fully documented, final list can clear the person who controls the subject.** In Acme, JV has 42%,
  Bob 38%, and Acme's wholly owned Sub 20%. In JV, Ann has 41%, Cy 39% and Acme 20%.
  - Ann is cleared, with `ownership 24.0502...%` and no votes line, and the list is final. Sub's votes
    are under OTHER GAPS, so `--omit-below` hides them too.
  - Where the law suspends those votes, JV has 52.5% of Acme, which makes Acme its subsidiary. So Acme's
    votes in JV are suspended too, and Ann has 51.25% of JV and commands 52.5% of Acme.
  - The program agrees. Settle Sub's votes as README.md shows, and Ann is undecided. Settle the new gap
    too, and she's reportable. But nothing tells an analyst to settle a gap that can't change the list.
  - It isn't listed as a bug only because its ticket asked that subsidiaries be found from the holdings
    as entered. It's the harm that the ticket set out to stop, though, and NOTES.md's rules 6 and 8 read
    as if it couldn't happen. README.md calls someone cleared "whether or not subsidiaries may vote in
    their parents", and warns only that *undocumented* votes can reopen a list. Nothing is undocumented
    here. Of 40,000 random cases, which are rich in circles, 37 had a final list that gained someone
    in this way.
- **A holding that's pasted twice can close a real gap.** Ann has 60%, Bob 20% and Cy 10%, so Bob is
  undecided. With Cy's line repeated, Bob is cleared on a final list. The report shows only that Cy has
  20%, and not that two identical lines were added together.
- **Names that differ only in an accent or an apostrophe are two people, with no warning.** With 15%
  each, both `José Ruiz` and `JOSE RUIZ` are cleared, and so are `O'Neil` and `O’Neil`. Greek drops its
  accents in capitals, so `Νίκος` and `ΝΙΚΟΣ` are split as well, as are `Lee` and the full-width `Ｌｅｅ`.
- **Groups that share a member are never merged, and the report doesn't remark on it.** Ann, Bob and Cy
  have 10% each, and Dee the rest. With one group of Ann and Bob, and another of Bob and Cy, all three
  are cleared on a final list.

### What was tried
- 40,000 random cases of up to eight companies, with circles, own shares, seats, groups and varied
  thresholds. People's chains were compared with a full listing of them, for `--chains` from 0 to 1,000,
  and each step of their control paths with the holdings. None was wrong.
- The same cases with a wholly owned company put in between, and with unrelated companies added. No
  standing changed. Unrelated companies can reorder chains of equal size, which does no harm.
- The same cases with every subsidiaries' gap settled as README.md shows, until none was left, and with
  the undocumented holdings handed out. Beyond the first item for the owner, that showed only what the
  review above lists.
- Large cases in percentages: a million holders (8 s), a chain of 20,000 (3 s), a web of 300 with
  everyone reportable (12 s), and 20 companies that hold each other, with 4,000 holders each (21 s).
- The library from another project: going on after refused entries, and assessing one structure before
  and after a change, and for two subjects.
- Escapes and direction marks in names, amounts with signs, separators or other digits, and odd values
  of `--chains`.
