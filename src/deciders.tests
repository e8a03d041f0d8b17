// Examples of which gaps could change the list. The random tests are in chasing.tests.
import ./samples { Sample, amount, sample, with_pair }
import ./structure { Pooling }

test "undocumented votes matter with no ownership behind them" {
  expect sample(["ann T 100% 70%", "A T 0% 30%"]).to_chase() == [:undocumented(1)]
  expect sample(["ann T 100%", "A T 0% 0% 2/3"]).to_chase() == [:undocumented(1)]
}

test "a few votes can't matter beside a holder that decides alone" {
  expect sample(["ann T 100% 70%", "A T 0% 30%", "B A 99%"]).to_chase() == [:undocumented(2)]
}

test "a minority matters if part of the undocumented votes could complete it" {
  expect sample(["ann T 100% 70%", "A T 0% 30%", "B A 40%"]).to_chase()
    == [:undocumented(1), :undocumented(2)]
}

test "a circle with nobody behind it is named" {
  expect sample(["ann T 70%", "A T 30%", "A B 100%", "B A 100%"]).to_chase()
    == [:closed_circle([1, 2]), :self_controlling_circle([1, 2])]
}

test "a doubt about votes doesn't name a gap in ownership, or the other way around" {
  expect sample(["ann T 90% 70%", "A T 10% 0%", "A A 100%", "B T 0% 30%"]).to_chase()
    == [:undocumented(2)]
  expect sample(["ann T 70% 99%", "A T 0% 1%"]).to_chase() == [:undocumented(0)]
}

test "only the circle that could decide is named" {
  expect sample(["ann T 100% 69%", "A T 0% 30%", "A A 100%", "B T 0% 1%", "B B 100%"]).to_chase()
    == [:self_controlling_circle([1])]
}

test "a company whose control is settled isn't named, though some of its votes are undocumented" {
  settled = ["A T 0% 30%", "ann A 40%", "C A 40%", "ann C 100%"]
  expect sample(settled + ["ann T 100% 40%", "B T 0% 30%"]).to_chase() == [:undocumented(3)]
}

test "a gap is named if it matters once a subsidiary that the person controls can't vote" {
  // Ann has S's votes, and P its board. She controls P through S, or else with P's undocumented
  // 10%.
  in_t = ["P T 0% 20%", "ann T 0%", "A T 0% 10%", "bob T 100% 70%"]
  in_p = ["ann P 30%", "S P 25%", "bob P 35%", "ann S 100%", "P S 0% 0% 2/3"]
  expect sample(in_t[..] + in_p).to_chase() == [:undocumented(1), :undocumented(2)]
}

test "the same goes for a subsidiary's votes in the subject" {
  // Ann has 22% with S. A's 8% is enough, but without S it takes the undocumented 3% too.
  in_t = ["ann T 0% 12%", "S T 0% 10%", "A T 0% 8%", "bob T 100% 67%"]
  expect sample(in_t[..] + ["ann S 100%", "T S 0% 0% 2/3"]).to_chase()
    == [:undocumented(0), :undocumented(2)]
}

// Ann controls J, and with it 30% of T's votes, only if A's votes in J are suspended.
fn with_venture(lines: [Str]) -> Sample {
  sample(["bob T 100% 70%", "J T 0% 30%", "ann J 41%", "cy J 39%", "A J 20%"] + lines)
}

fn gap_of(parent: Size, subsidiary: Size, votes: Str) -> Cause {
  :voting_subsidiaries(parent, [subsidiary], amount(votes))
}

test "a gap is named if its suspension makes a subsidiary whose votes could decide" {
  in_a = ["J A 42%", "bob A 38%", "S A 20%"]
  expect with_venture(in_a + ["A S 100%"]).to_chase() == [gap_of(1, 2, "20%"), gap_of(2, 3, "20%")]
}

test "so is one that wins a company on the way to that subsidiary" {
  in_m = ["M A 100%", "J M 42%", "bob M 38%", "S M 20%", "M S 100%"]
  expect with_venture(in_m).to_chase() == [gap_of(1, 2, "20%"), gap_of(3, 4, "20%")]
}

test "a gap on the way isn't named if its suspension makes no difference" {
  in_a = ["M A 90%", "R A 10%", "A R 100%"]
  in_m = ["J M 42%", "bob M 38%", "S M 20%", "M S 100%"]
  expect with_venture(in_a[..] + in_m).to_chase() == [gap_of(1, 2, "20%"), gap_of(3, 5, "20%")]
}

test "two gaps are both named if either would make the subsidiary" {
  in_a = ["M A 30%", "N A 30%", "J A 25%", "bob A 15%"]
  in_m = ["J M 42%", "bob M 38%", "S M 20%", "M S 100%"]
  in_n = ["J N 42%", "bob N 38%", "R N 20%", "N R 100%"]
  expect with_venture(in_a[..] + in_m + in_n).to_chase()
    == [gap_of(1, 2, "20%"), gap_of(3, 5, "20%"), gap_of(4, 6, "20%")]
}

test "a circle is named in place of a member whose suspension makes the subsidiary" {
  in_a = ["M A 30%", "J A 25%", "bob A 45%"]
  expect with_venture(in_a + ["J M 40%", "S M 60%", "M S 100%"]).to_chase()
    == [:self_controlling_circle([3, 4]), gap_of(1, 2, "20%")]
}

test "someone who's reportable through a group keeps no gap open" {
  case = with_pair(each(Pooling.all), ["ann T 20%", "bob T 20%", "cy T 50%", "A T 10%"])
  expect case.assessed().is_final() and case.to_chase().is_empty()
}

test "nor do they while someone else keeps another gap open" {
  people = ["ann T 20%", "bob T 10%", "cy T 20% 0%", "dee T 40% 60%"]
  case = with_pair(:control, people[..] + ["A T 0% 10%", "B T 10% 0%"])
  expect case.standings() == [:reportable, :reportable, :undecided, :reportable]
  expect case.to_chase() == [:undocumented(2)]
}

test "an undecided group keeps a gap open while any one member isn't reportable" {
  case = with_pair(:control, ["ann T 30% 10%", "bob T 0% 10%", "cy T 70% 70%"])
  expect case.standings() == [:reportable, :undecided, :reportable]
  expect case.to_chase() == [:undocumented(0)]
}

test "undocumented shares can't change the list through a group that pools control" {
  lines = ["ann T 10%", "bob T 10%", "cy T 70%", "A T 10% 0%", "B T 0% 10%"]
  expect with_pair(:control, lines).to_chase() == [:undocumented(2)]
  expect with_pair(:everything, lines).to_chase() == [:undocumented(1), :undocumented(2)]
}

test "a member's own ownership keeps a gap open beside a group that's cleared" {
  case = with_pair(:control, ["ann T 20% 0%", "bob T 10% 0%", "cy T 60% 100%", "A T 10% 0%"])
  expect case.assessed().group_findings[0].standing is :cleared
  expect case.standings() == [:undecided, :cleared, :reportable]
  expect case.to_chase() == [:undocumented(1)]
}

test "a company that the members control together isn't named for its undocumented votes" {
  in_t = ["A T 0% 20%", "B T 0% 10%", "cy T 100% 70%"]
  case = with_pair(:control, in_t[..] + ["ann A 30%", "bob A 30%", "cy A 35%"])
  expect case.to_chase() == [:undocumented(2)]
}
