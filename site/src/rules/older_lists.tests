import ./editing/household_form { household_form, with_household }
import ./fixtures { add_circle, party_of }
import ./party { HouseholdId }

// A list may have been saved with such circles, though the forms now refuse them.
test "saving a household leaves its people in the right circle, even a blank one or a lookalike" {
  var party = party_of([(1, :wanted), (1, :wanted)])
  add_circle(edit party, :all_or_none, [(0, 0)])
  add_circle(edit party, :all_or_none, [(1, 0)])
  party.circle(CircleId(1)).name = each("Circle  0", "CIRCLE 0", "\u{3164}")
  id = HouseholdId(each(0, 1))
  expect with_household(party, id, household_form(party, id)) == party
}
