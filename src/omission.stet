// Chooses the small items that a report leaves out.
import ./assessment { Assessment, Finding }
import ./fraction { Fraction }
import ./gaps { Gap }
import ./threshold { Ground, Standing }

// A section's entries, in order. Of each one that's left out, only its ownership is kept.
pub data Abridged<Entry> { listed: List<Entry>, left_out: List<Fraction> }

// The people who have this standing, as positions in the structure's `people`.
pub fn of_people(found: Assessment, standing: Standing, below: Fraction) -> Abridged<Size> {
  var listed = List<Size>(), left_out = List<Fraction>()
  for person in found.people(standing) {
    finding = found.findings[person]
    if omits_person(finding, below) {
      left_out.push(finding.stakes.ownership.traced)
    } else {
      listed.push(person)
    }
  }

  Abridged { listed, left_out }
}

fn omits_person(finding: Finding, below: Fraction) -> Bool {
  finding.standing is :cleared
    and Ground.all.all(ground => below.exceeds(finding.stakes.on(ground).traced))
}

// The gaps that could change the list, or else the others.
pub fn of_gaps(found: Assessment, could_change_list: Bool, below: Fraction) -> Abridged<Gap> {
  var listed = List<Gap>(), left_out = List<Fraction>()
  for gap in found.gaps {
    if gap.could_change_list != could_change_list { continue }
    if omits_gap(gap, below) { left_out.push(gap.ownership) } else { listed.push(gap) }
  }

  Abridged { listed, left_out }
}

// A gap that could change the list is always named. It may leave nothing untraced, and still hide
// who is in control.
fn omits_gap(gap: Gap, below: Fraction) -> Bool {
  not gap.could_change_list and below.exceeds(gap.ownership)
}

pub fn total(amounts: [Fraction]) -> Fraction {
  var sum = Fraction.zero()
  for amount in amounts { sum = sum.plus(amount) }
  sum
}
