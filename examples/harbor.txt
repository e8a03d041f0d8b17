Ultimate owners of Harbor Foods
Thresholds: ownership more than 25%, votes more than 25%, board more than 50%
Ownership: 90% traced, 10% untraced
The list is not final.

REPORTABLE
  Ana Silva
    ownership 43.125%, at most 53.125%: meets the threshold
      22.5% = 50% of North Holdings x 45% of Harbor Foods
      15% held directly
      5.625% through circular holdings
    votes 15%, at most 25%
      15% held directly
  Ben Okafor
    ownership 16.875%, at most 26.875%: could meet the threshold
      13.5% = 60% of South Holdings x 50% of North Holdings x 45% of Harbor Foods
      3.375% through circular holdings
    votes 45%, at most 55%: meets the threshold
      45% through North Holdings
    controls South Holdings
      60% of its votes held directly
      66.6666...% (2/3) of its board held directly
    controls North Holdings
      60% of its votes through South Holdings

UNDECIDED
  Chen Wei
    ownership 20%, at most 30%: could meet the threshold
    votes 20%, at most 30%: could meet the threshold

CLEARED
  Dina Haddad
    ownership 10%, at most 20%
    votes 10%, at most 20%

GAPS THAT COULD CHANGE THE LIST
  Palm Nominees: 100% of its shares and 100% of its votes are undocumented
    leaves 10% untraced

OTHER GAPS
  South Holdings: 40% of its votes are held by its subsidiaries: North Holdings
