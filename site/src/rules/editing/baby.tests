import ../fixtures { Sketch, party_of }
import ../party { HouseholdId }
import ../plan { plan }
import ../starts
import ./household_form { household_form, with_household }
import ./typing { Unseen }

test "the baby's name renames no household, even one that's named after the baby" {
  var party = party_of([(1, :essential)])
  party.baby = "Person 0.0"
  party.household(own_household).name = "Person 0.0"
  home = copy with_baby(party, "Bom").household(own_household)
  expect (home.name, home.members[0].name) == ("Person 0.0", "Bom")
}

test "the last at home with the baby's old name is renamed, and nobody elsewhere" {
  var party = Party { ..party_of([(1, :essential), (1, :wanted)]), baby: "Bomm" }
  party.household(own_household).members = ["Bomm", "BOMM", "Dad"].map(name => Person { name })
  party.household(HouseholdId(1)).members[0].name = "Bomm"
  names = with_baby(party, "Bom").households
    .map((_, it) => it.members.map(person => copy person.name).join(", "))
  expect names == ["Bomm, Bom, Dad", "Bomm"]
}

test "changing the baby's name never changes who's invited, or how many" (
  sketch: Sketch,
  name: Text,
) {
  party = Party { ..sketch.party(), baby: each("", "Person 0.0", "Person 1.0") }
  expect plan(with_baby(party, name)) == plan(party)
}

test "whatever the baby is called, saving the family's form unchanged drops nobody" (
  unseen: Unseen,
  typed: Text,
) {
  name = "{unseen.text}{typed}"
  party = if each(true, false) { starts.blank(name) } else { with_baby(starts.sample(), name) }
  expect with_household(party, own_household, household_form(party, own_household)) == party
}
