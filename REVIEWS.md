# Reviews

## 2027-01-07, at f2013fc
Two bugs. No wrong figure or panic turned up, and no bug in `--omit-below`.

### Bugs, worst first
Unless a case says otherwise, the subject is Acme, votes equal shares, and the thresholds are ownership
more than 25%, votes more than 25% and board more than 50%.

**1. A missing space splits one person in two, and both halves are cleared.**
- Input: the people are `J. P. Lee`, `J.P. Lee` and `Bob`, with 15%, 15% and 70% of Acme.
- Right answer: the case is refused for listing a name twice, as it is when a space is doubled.
  NOTES.md says that names match whatever their spacing, and Lee has 30%.
- What it did: it exited with 0, cleared both Lees, and said "The list is final."
- `陈伟` and `陈 伟` are also taken for two people, as are `Ann Lee` and `AnnLee`. With only `J. P. Lee`
  listed, a holding by `J.P. Lee` is refused as "isn't among the people or the companies".

**2. Holdings that are entered as share counts take minutes, where percentages take a second.**
- Input: for i from 1 to 2,000, the company c*i* has `1/4000` of Acme, and has issued n = 100,000 + i
  shares. The person a*i* has `60000/n` of it, and b*i* has the rest. Another 80,000 people each have
  `1/160000` of Acme. There are no circles, groups or gaps.
- Right answer: the report in a few seconds. README.md offers ratios such as `250/1000`, and gives 2,000
  companies or 80,000 holders "a second or two". This isn't among its slow shapes. With `60%` and `40%`
  instead, the program takes 0.8 s, and Python's exact fractions trace the share counts in 0.8 s too.
- What it did: it took 159 s and 450 MB. With 20,000 direct holders it took 54 s.
- It doesn't take a large register. A tree of 2,000 companies took 45 s, and one of 1,000 took 5 s. Each
  company there is held by three people and up to three companies, with 1 to 100,000 shares each at
  random. A random web of 300 with such counts took 7.5 s, and one of 600 was stopped after 100 s.

### For the owner to decide
These do what README.md or NOTES.md says, but could hurt a user. Earlier tickets settled the rules
behind the second and the third.
- **`--omit-below` can hide the only trace of a doubt about the law.** Ann has 20% of Acme and appoints
  2/3 of its board, Bob has 70%, and Acme's wholly owned Sub has 10%. The board threshold is off. Ann is
  reportable only through Sub's votes, with no warning. The line that says Sub votes in its parent leaves
  0% untraced, so any amount above 0% leaves it out.
- **A final list can reopen.** Holdco has 20% of Acme's shares and 40% of its votes, and Bob has the
  rest. Ann and Sub each have 50% of Holdco. Holdco has 50% of Sub, and the rest is undocumented. Ann is
  cleared, the list is final, and Sub is under OTHER GAPS. If the rest turns out to be Holdco's, Ann is
  undecided, with up to 40% of the votes. In the same way, documenting a circle that only might exist
  made a cleared person undecided.
- **Seats that nobody is said to appoint keep nobody undecided.** Five people have 20% each, and one
  appoints 2/5 of the board. All are cleared on a final list, which doesn't mention the other 3/5.
- **`--omit-below` keeps a small gap that could change the list,** though its ticket leaves it out. That
  is NOTES.md's open question. With Ann at 74.7%, Bob at 24.8% and an undocumented Nominee at 0.5%,
  Nominee is the one thing to chase, so keeping it looks right.
- **A large register with many nominees is slow,** much like README.md's first slow shape. With 80,000
  people holding half of Acme and 2,000 undocumented companies holding the rest, it took 83 s.

### What was tried
- About 24,000 random cases of up to five companies, with circles, own shares, board seats and groups,
  against a separate model in Python: traced figures, the sums of people's paths, the order of entry,
  and `--omit-below` against the full report. Undocumented votes were also handed out, and subsidiaries'
  votes suspended, to look for a wrong clearing or an unnamed gap. Only the list that reopens showed up.
- Odd amounts and names, repeated keys, other encodings, a file that's cut short or doubled, a link, a
  pipe, a full disk, the report as input, and wrong or repeated options.
- README.md's library example, from another project.
