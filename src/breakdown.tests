import ./samples { amount }
import ./split { between }

const ann: Owner = :person(0)
const bob: Owner = :person(1)

test "looking through a company multiplies, and adds to a direct holding" {
  var found = Breakdown.all_to(:company(0))
  found.look_through(:company(0), between(ann, :company(1), "90%"))
  expect found.people_and_others() == (amount("10%"), amount("90%"))

  found.look_through(:company(1), between(bob, ann, "1/6"))
  expect found.shares == Map.of_pairs([(ann, amount("25%")), (bob, amount("75%"))])
  expect found.share_of(:company(1)).is_zero() and found.share_of_people([1, 0]) == Fraction.one()
}
