import ../fixtures { add_circle, ids, party_of, tie }
import ./circles { remove_circle }
import ./household_form { HouseholdForm, with_household }
import ./households { remove_household }
import ./typing { member }

test "a new household or circle inherits nothing from one that was removed" {
  var party = Party { ..party_of([(1, :wanted); 3]), ties: [tie(0, 1), tie(0, 2), tie(2, 1)] }
  party.denied_ties = [tie(1, 2)]
  add_circle(edit party, :all_or_none, [(0, 0), (1, 0)])
  remove_household(edit party, HouseholdId(2))
  remove_circle(edit party, CircleId(0))
  party = with_household(party, none, HouseholdForm { members: [member("New", ["Neighbors"])] })
  expect party.ties == [tie(0, 1)] and party.denied_ties.is_empty()
  expect party.households_in(CircleId(0)) == ids([2])
}
