#!/bin/sh
# Runs structures far larger than a real customer's through $PROGRAM. Each has a known answer.
set -eu

# Turns lines of "HOLDER COMPANY SHARES" into a case about c0. A name that begins with p is a person's.
# A line of "group MEMBER..." is a group that pools everything, and "pact MEMBER..." pools control.
as_case() {
  awk '
    function declare(name) {
      if (seen[name]++) return
      if (name ~ /^p/) people[person_count++] = name; else companies[company_count++] = name
    }
    function print_list(field, names, count) {
      printf "],\"%s\":[", field
      for (i = 0; i < count; i++) printf "%s\"%s\"", (i ? "," : ""), names[i]
    }
    BEGIN { printf "{\"subject\":\"c0\",\"holdings\":[" }
    $1 == "group" || $1 == "pact" {
      pools[group_count + 0] = $1 == "group" ? "everything" : "control"
      for (i = 2; i <= NF; i++) members[group_count + 0, i - 2] = $i
      sizes[group_count++] = NF - 1
      next
    }
    {
      declare($1); declare($2)
      printf "%s{\"holder\":\"%s\",\"in\":\"%s\",\"shares\":\"%s\"}\n", (NR > 1 ? "," : ""), $1, $2, $3
    }
    END {
      print_list("people", people, person_count)
      print_list("companies", companies, company_count)
      if (group_count) printf "],\"groups\":["
      for (g = 0; g < group_count; g++) {
        printf "%s{\"name\":\"g%d\",\"pools\":\"%s\",\"members\":[", (g ? "," : ""), g, pools[g]
        for (i = 0; i < sizes[g]; i++) printf "%s\"%s\"", (i ? "," : ""), members[g, i]
        print "]}"
      }
      print "],\"thresholds\":{\"ownership\":\"more than 25%\",\"votes\":\"more than 25%\",\"board\":\"more than 50%\"}}"
    }'
}

# check [--within SECONDS] [--omit-below AMOUNT] PROGRAM LINE...
#
# Takes an awk program that prints holdings, and then lines that the report has to contain. Each
# case takes a few seconds at most, so the usual limit of 60 only stops work that grows far too fast.
check() {
  seconds=60 options=
  if [ "$1" = --within ]; then seconds=$2; shift 2; fi
  if [ "$1" = --omit-below ]; then options="$1 $2"; shift 2; fi
  awk "BEGIN { $1 }" | as_case > case.json
  shift
  timeout $seconds "$PROGRAM" $options case.json > out || { echo "exit code $? (124 is too slow) for: $1"; exit 1; }
  for line in "$@"; do
    grep -qF -- "$line" out || { echo "expected '$line' in: $(head -c 2000 out)"; exit 1; }
  done
}

# A chain of 2,000 wholly owned companies.
check 'for (i = 0; i < 2000; i++) print "c" i + 1, "c" i, "100%"; print "p0 c2000 51%"' \
  'Ownership: 51% traced, 49% untraced' 'votes 100%: meets the threshold'

# A ring of 1,000 companies, with one person outside it.
check 'for (i = 0; i < 1000; i++) { print "c" (i + 1) % 1000, "c" i, "40%"; print "p0", "c" i, "60%" }' \
  'ownership 100%: meets the threshold' 'The list is final.'

# 80 companies that all hold each other.
check 'for (i = 0; i < 80; i++) {
    for (j = 0; j < 80; j++) print "c" j, "c" i, 1 + (i * j) % 7 "/1000"
    sum = 0; for (j = 0; j < 80; j++) sum += 1 + (i * j) % 7
    print "p0", "c" i, 1000 - sum "/3000"
  }' 'Ownership: 33.3333...% (1/3) traced, 66.6666...% (2/3) untraced'

# 2,000 holding companies side by side, each a tenth documented.
check 'for (i = 1; i <= 2000; i++) { print "c" i, "c0", "1/2000"; print "p" i, "c" i, "10%" }' \
  'Ownership: 10% traced, 90% untraced' 'ownership 0.005%, at most 90.005%: could meet' \
  "(Anyone who hasn't been entered)"
[ "$(grep -c '^  p' out)" = 2000 ] || { echo 'expected all 2,000 people'; exit 1; }
[ "$(grep -c '^  c.*undocumented' out)" = 2000 ] || { echo 'expected all 2,000 gaps'; exit 1; }

# 500 pairs of holders, who have 1/500 between them. On the way, the total has thousands of digits.
check 'for (i = 1; i <= 500; i++) print "p" i, "c0", "1/" 1000000 + i
  for (i = 1; i <= 500; i++) print "pp" i, "c0", 1000000 + i - 500 "/" 500 * (1000000 + i)' \
  'Ownership: 100% traced, 0% untraced' 'The list is final.'

# A parent with 1,500 subsidiaries, which hold a quarter of it between them.
check 'for (i = 1; i <= 1500; i++) { print "c0", "c" i, "100%"; print "c" i, "c0", "1/6000" }
  print "p0 c0 60%"' 'Ownership: 80% traced, 20% untraced'

# Circles with few holdings per company, of several shapes, entered from either end. In a family, each
# company has `k` subsidiaries that hold part of it. In a diamond, the subsidiaries at the bottom hold
# the top of a pyramid of the subject's holders.
for k in 2 30 750; do
  for order in 'i = n' 'i = 1501 - n'; do
    each="for (n = 1; n <= 1500; n++) { $order; k = $k; up = int((i - 1) / k); is_leaf = i * k >= 1500"
    check "$each"'
        print "c" up, "c" i, is_leaf ? "100%" : "75%"; print "c" i, "c" up, "1/" 4 * k
      }
      print "p0 c0 60%"' 'Ownership: 80% traced, 20% untraced'
    check "$each"'
        print "c" up, "c" i, "100%"; print "h" i, up ? "h" up : "c0", "1/" k
        if (is_leaf) { print "c" i, "h" i, "25%"; print "p0", "h" i, "60%" }
      }' 'Ownership: 80% traced, 20% untraced'
  done
done

# Half of a large share register, so that everyone on it is undecided.
check 'for (i = 1; i <= 200000; i++) print "p" i, "c0", "1/400000"' \
  'Ownership: 50% traced, 50% untraced' 'c0: 50% of its shares and 50% of its votes are undocumented'

# 3,000 holding companies in a chain, each half held by its own subsidiary.
check 'for (i = 0; i < 3000; i++) {
    print "c" i + 1, "c" i, "50%"; print "c" i, "s" i, "100%"; print "s" i, "c" i, "50%"
  }
  print "p0 c3000 100%"' 'votes 0%, at most 100%: could meet the threshold'
[ "$(grep -c 'held by its subsidiaries' out)" = 3000 ] || { echo 'expected all 3,000 gaps'; exit 1; }

# A chain of 2,000 wholly owned companies, where the last holds half of the first.
check 'for (i = 0; i < 2000; i++) print "c" i + 1, "c" i, "100%"; print "p0 c2000 50%\nc0 c2000 50%"' \
  'votes 0%, at most 100%: could meet' 'c2000: 50% of its votes are held by its subsidiaries: c0'

# 1,000 companies in a row, entered from either end. Each controls the one before only once the
# votes of the one before that are suspended.
for order in 'i = n' 'i = 1000 - n'; do
  check 'print "c0 s0 100%\ns0 c0 20%"; for (n = 0; n <= 1000; n++) { '"$order"'
      print (i < 1000 ? "c" i + 1 : "p0"), "c" i, "41%"; print "pp" i, "c" i, "39%"
      if (i) print "c" i - 1, "c" i, "20%"
    }' 'votes 0%, at most 61%: could meet the threshold' 'The list is not final.'
  [ "$(sed '/^OTHER GAPS/q' out | grep -c 'held by its subsidiaries')" = 1001 ] ||
    { echo 'expected all 1,001 gaps to be named'; exit 1; }
done

# One group of everyone on a large share register, so that they're all reportable.
check 'for (i = 1; i <= 200000; i++) print "p" i, "c0", "1/200000"
  printf "group"; for (i = 1; i <= 200000; i++) printf " p%d", i; print ""' \
  'ownership 100%: meets the threshold' '0.0005% held by p200000' 'The list is final.'
[ "$(grep -c 'with g0: reportable' out)" = 200000 ] || { echo 'expected every member'; exit 1; }

# One person in 80,000 groups, of which half are reportable and half undecided.
check 'print "p0 c0 24.9995%"
  for (i = 1; i <= 80000; i++) print "p" i, "c0", i % 2 ? "0.0005%" : "0.001%"
  for (i = 1; i <= 80000; i++) print "group p0 p" i' \
  'g0 (p0, p1): undecided' 'g79999 (p0, p80000): reportable' 'The list is not final.'
[ "$(grep -c '): reportable' out)" = 40000 ] || { echo 'expected 40,000 reportable groups'; exit 1; }

# Two partners who split the top of a chain of 2,000 wholly owned companies.
check 'for (i = 0; i < 2000; i++) print "c" i + 1, "c" i, "100%"
  print "p0 c2000 50%\np1 c2000 50%\ngroup p0 p1"' \
  'votes 100%: meets the threshold' '50% of its votes held by p1'
[ "$(grep -c '^    controls' out)" = 2000 ] || { echo 'expected all 2,000 steps'; exit 1; }

# Share counts: 2,000 holding companies that have each issued a different number, beside a register.
check --within 10 'for (i = 1; i <= 2000; i++) {
    print "c" i, "c0", "1/4000"
    print "pa" i, "c" i, 60000 "/" 100000 + i; print "pb" i, "c" i, 40000 + i "/" 100000 + i
  }
  for (i = 1; i <= 80000; i++) print "p" i, "c0", "1/160000"' \
  'Ownership: 100% traced, 0% untraced' 'The list is final.' 'ownership 0.0149...% (15/100001)'
[ "$(sed '1,/^CLEARED/d' out | grep -c '^  p')" = 84000 ] || { echo 'expected all cleared'; exit 1; }

# An awk program that shares out a company among its holders, who have 1 to 100,000 shares each.
issue='total = 0; for (h = 0; h < count; h++) total += shares[h] = 1 + int(rand() * 100000)
  for (h = 0; h < count; h++) print holders[h], company, shares[h] "/" total'

# A tree of 2,000 companies, each held by three people of its own and up to three companies.
check --within 10 'srand(1); last = 0; for (i = 0; i < 2000; i++) {
    company = "c" i; for (count = 0; count < 3; count++) holders[count] = "p" i "_" count
    for (k = int(rand() * 3); k >= 0 && last < 1999; k--) holders[count++] = "c" ++last
    '"$issue"'
  }' 'Ownership: 100% traced, 0% untraced' 'The list is final.'

# One branch's share counts mustn't slow the others. The subject has 8,000 branches of a random kind:
# a plain company, one with shares in itself, two that hold each other, or one on top of another. Their
# holders are also in the branch before, and all act together.
for seed in 1 2 3; do
  check --within 10 'srand('$seed'); for (i = 1; i <= 8000; i++) {
      print "c" i, "c0", "1/8000"; kind = int(rand() * 4)
      holders[0] = "p" i; holders[1] = "p" i + 1; holders[2] = (kind == 1 ? "c" : "d") i
      company = "c" i; count = kind ? 3 : 2; '"$issue"'
      if (kind < 2) continue
      company = "d" i; count = kind == 2 ? 3 : 2; holders[2] = "c" i; '"$issue"'
    }
    printf "group"; for (i = 1; i <= 8001; i++) printf " p%d", i; print ""' \
    'Ownership: 100% traced, 0% untraced' 'ownership 100%: meets the threshold'
done

# Takes awk programs for a case and for companies that have no bearing on it, and then lines as
# `check` does. The report has to be the same with those companies as without, and come within 10
# seconds.
check_beside() {
  holdings=$1 others=$2
  shift 2
  check --within 10 "$holdings" "$@"
  mv out without
  check --within 10 "$holdings; $others" "$@"
  cmp -s out without || { echo "the report changed with: $others"; exit 1; }
}

# A parent with 2,000 other companies, whose 80,000 holders are all reportable, or all undecided.
pact='for (i = 1; i <= 80000; i++) print "p" i, "top", "1/80000"
  printf "pact"; for (i = 1; i <= 80000; i++) printf " p%d", i; print ""'
half='for (i = 1; i <= 80000; i++) print "p" i, "top", "1/160000"'
sisters='for (i = 1; i <= 2000; i++) print "top", "s" i, "100%"'
check_beside 'print "top c0 100%"; '"$pact" "$sisters" 'The list is final.'
[ "$(grep -c 'with g0: reportable' out)" = 80000 ] || { echo 'expected every member'; exit 1; }
check_beside 'print "top c0 100%"; '"$half" "$sisters" 'The list is not final.'
[ "$(sed '1,/^UNDECIDED/d; /^CLEARED/q' out | grep -c '^  p')" = 80000 ] ||
  { echo 'expected all undecided'; exit 1; }

# Nor may any other companies that don't lead to the subject cost time for each person or group. These
# hang at random from the parent, from a company between, and from each other. Some are partly
# undocumented, and some are in a circle. The people are reportable, or undecided, or in 20,000 groups
# with one who is in control or could be.
unrelated='srand(4); for (i = 1; i <= 6000; i++) {
    kind = int(rand() * 4); holder = kind == 0 ? "mid" : kind == 1 && i > 1 ? "s" i - 1 : "top"
    print holder, "s" i, rand() < 0.5 ? "100%" : "60%"
    if (rand() < 0.1) { print "s" i, "t" i, "60%"; print "u" i, "t" i, "40%"; print "t" i, "u" i, "70%" }
  }'
pairs='for (i = 1; i <= 20000; i++) { print "p" i, "top", "1/100000"; print "group p0 p" i }'
for people in "$pact" "$half" 'print "p0 top 60%"; '"$pairs" 'print "p0 top 10%\npp top 20%"; '"$pairs"; do
  check_beside 'print "mid c0 100%\ntop mid 100%"; '"$people" "$unrelated" 'The list is'
done

# Everyone has two equal chains, whose order takes a search of every company.
check_beside 'print "a c0 50%\nb c0 50%\ntop a 100%\ntop b 100%"; '"$pact" "$sisters" 'The list is final.'

# 200,000 small shareholders and 2,000 small funds, which are left out.
check --omit-below 1% 'print "p0 c0 88%"
  for (i = 1; i <= 200000; i++) print "p" i, "c0", "1/2000000"
  for (i = 1; i <= 2000; i++) print "c" i, "c0", "1/100000"' \
  '(200000 left out, owning 10% in all)' '(2000 left out, leaving 2% untraced in all)'

# The 500 pairs of holders again, whose running total has thousands of digits.
check --omit-below 1% 'for (i = 1; i <= 500; i++) print "p" i, "c0", "1/" 1000000 + i
  for (i = 1; i <= 500; i++) print "pp" i, "c0", 1000000 + i - 500 "/" 500 * (1000000 + i)' \
  '(1000 left out, owning 100% in all)'

# 2,000 small gaps that could change the list, which all have to be named.
check --omit-below 1% 'for (i = 1; i <= 2000; i++) print "c" i, "c0", "1/2000"' 'leaves 0.05% untraced'
[ "$(grep -c '^  c.*undocumented' out)" = 2000 ] || { echo 'expected all 2,000 gaps'; exit 1; }
