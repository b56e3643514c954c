import ../fixtures { add_circle, party_of, tie }
import ./typing { member }

test "a circle is the same one however its name is typed" {
  members = [member(" Jiho ", ["Cousins", "COUSINS "]), member(""), member("Nari", ["cousins"])]
  party = with_household(party_of([]), none, HouseholdForm { members })
  expect party.circles.size == 1
  expect party.household(HouseholdId(1)).name == "Jiho and Nari"
  expect household_form(party, HouseholdId(1)) == HouseholdForm {
    name: none,
    members: [member("Jiho", ["Cousins"]), member("Nari", ["Cousins"])],
  }
}

test "a household needs people with names, and a name of its own" {
  form = each(
    HouseholdForm { name: "Empty", members: [member("\u{3000}")] },
    HouseholdForm { members: [member("Jiho"), member("", ["Cousins"])] },
    HouseholdForm { name: "house 0", members: [member("Jiho")] },
  )
  expect with_household(party_of([(1, :wanted)]), none, form) fails Refusal { .. }
}

test "only the page's exact name follows the members, and only the name and the members change" {
  (name, renamed) = each(
    ("Hana and Kevin", "Hana's family"),
    ("hana and kevin", "hana and kevin"),
    ("Kevin and Hana", "Kevin and Hana"),
    ("Hana's family", "Hana's family"),
    ("Hana", "Hana"),
  )
  id = HouseholdId(1)
  var party = Party { ..party_of([(1, :essential), (2, :wanted)]), ties: [tie(0, 1), tie(1, 0)] }
  party.household(id).name = name
  party.household(id).members = ["Hana", "Kevin"].map(it => Person { name: it })
  add_circle(edit party, :all_or_none, [(1, 1)])
  var form = household_form(party, id)
  form.members += [member(" "), member(" Bo ")]

  var expected = copy party
  expected.household(id).name = renamed
  expected.household(id).members.push(Person { name: "Bo" })
  expect form.shown_name() == renamed and with_household(party, id, form) == expected
}
