import ../fixtures { Sketch, ids, party_of }
import ../party { HouseholdId }
import ../plan { plan }
import ./household_form { household_form, with_household }

test "a circle takes people who are listed, and a line for each new household" {
  members = [Guest { household: HouseholdId(0), position: 1 }]
  form = CircleForm {
    name: "Office",
    members,
    new_households: "민지\n\nThe boss: Han, Lee,\nA, B, C\n",
  }

  party = with_circle(party_of([(2, :wanted), (1, :wanted)]), none, form)
  expect party.households_in(CircleId(0)) == ids([0, 2, 3, 4])
  expect party.households.map((_, it) => "{it.name} {it.members.size}")[2..]
    == ["민지 1", "The boss 2", "A's family 3"]
  expect with_circle(party, none, CircleForm { name: "office" }) fails Refusal { .. }
}

fn names_in(party: Party) -> List<Text> {
  party.households.values().flat_map(it => it.members.map(person => copy person.name))
}

// The fixture can put someone in a circle twice, which a form tidies up.
test "saving any form unchanged leaves every circle with the same people" (sketch: Sketch) {
  party = sketch.party()
  var saved = copy party
  for id, _ in party.households { saved = with_household(saved, id, household_form(saved, id)) }
  for id, _ in party.circles { saved = with_circle(saved, id, circle_form(saved, id)) }

  expect party.circles.all((id, _) => circle_form(saved, id) == circle_form(party, id))
  expect plan(saved) == plan(party) and names_in(saved) == names_in(party)
}
