// Chooses the small items that a report leaves out.
import ./assessment { Assessment }
import ./divisors { Whole }
import ./finding { Finding }
import ./fraction { Fraction }
import ./gaps { Gap }
import ./threshold { Ground, Standing }

// A section's entries, in order. Of each one that's left out, only its ownership is kept.
pub data Abridged<Entry> { listed: List<Entry>, left_out: List<Fraction> }

// The people who have this standing, as positions in the structure's `people`.
pub fn of_people(found: Assessment, standing: Standing, below: Fraction) -> Abridged<Size> {
  spec everyone = found.people(standing)
  spec small = everyone.filter(person => is_small_and_cleared(found.findings[person], below))
  claim result.listed
    == everyone.filter(person => not is_small_and_cleared(found.findings[person], below))
  claim result.left_out == small.map(person => found.findings[person].stakes.ownership.traced)

  // Nobody goes uncounted, and nobody who is or could be reportable goes unnamed.
  claim result.listed.size + result.left_out.size == everyone.size
  claim if standing != :cleared or below.is_zero() { result.listed == everyone }

  var listed = List<Size>(), left_out = List<Fraction>()
  for person in found.people(standing) {
    finding = found.findings[person]
    if omits_person(finding, below) {
      left_out.push(finding.stakes.ownership.traced)
    } else {
      listed.push(person)
    }
  }

  Abridged { listed, left_out }
}

spec fn is_small_and_cleared(finding: Finding, below: Fraction) -> Bool {
  finding.standing == :cleared
    and is_less(finding.stakes.ownership.traced, below)
    and is_less(finding.stakes.votes.traced, below)
    and is_less(finding.stakes.board.traced, below)
}

spec fn is_less(first: Fraction, second: Fraction) -> Bool {
  first.top() * second.bottom() < second.top() * first.bottom()
}

fn omits_person(finding: Finding, below: Fraction) -> Bool {
  claim result == is_small_and_cleared(finding, below)

  finding.standing is :cleared
    and Ground.all.all(ground => below.exceeds(finding.stakes.on(ground).traced))
}

// The gaps that could change the list, or else the others.
pub fn of_gaps(found: Assessment, could_change_list: Bool, below: Fraction) -> Abridged<Gap> {
  spec section = found.gaps.filter(gap => gap.could_change_list == could_change_list)
  claim if not could_change_list {
    result.listed == section.filter(gap => not is_less(gap.ownership, below))
      and result.left_out
        == section.filter(gap => is_less(gap.ownership, below)).map(gap => gap.ownership)
  }

  // No gap goes uncounted, and none that could change the list goes unnamed.
  claim result.listed.size + result.left_out.size == section.size
  claim if could_change_list or below.is_zero() { result.listed == section }

  var listed = List<Gap>(), left_out = List<Fraction>()
  for gap in found.gaps {
    if gap.could_change_list != could_change_list { continue }
    if omits_gap(gap, below) { left_out.push(gap.ownership) } else { listed.push(gap) }
  }

  Abridged { listed, left_out }
}

// A gap that could change the list is always named. It may leave nothing untraced, and still hide
// who is in control.
fn omits_gap(gap: Gap, below: Fraction) -> Bool {
  not gap.could_change_list and below.exceeds(gap.ownership)
}

pub fn total(amounts: [Fraction]) -> Fraction {
  claim every units: Whole { is_sum(result, amounts, units.value) }

  var sum = Fraction.zero()
  for at, amount in amounts {
    // The sum is that of the amounts so far.
    invariant every units: Whole { is_sum(sum, amounts[..at], units.value) }

    spec before = sum
    sum = sum.plus(amount)
    proof sum_grows(before, sum, amounts, at)
  }

  sum
}

// Whether the amounts add up to `sum`, if they all come out whole in these units.
spec fn is_sum(sum: Fraction, amounts: [Fraction], units: Int) -> Bool {
  if amounts.all(amount => amount.fits(units)) {
    sum.equals(amounts.sum(amount => amount.of(units)), units)
  }
}

proof fn sum_grows(before: Fraction, after: Fraction, amounts: [Fraction], at: Int) {
  require 0 <= at < amounts.size, after.is_sum_of(before, amounts[at])
  require every units: Whole { is_sum(before, amounts[..at], units.value) }
  claim every units: Whole { is_sum(after, amounts[..at + 1], units.value) } by {
    spec added = amounts[at]
    spec so_far = amounts[..at].sum(amount => amount.of(units.value))
    if added.fits(units.value) {
      fraction.parts_add(after, before, added, units.value, so_far, added.of(units.value))
    }
  }
}
