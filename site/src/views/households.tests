import test_tabs { BrowserTab, css, open_tab, role, wait }
import ../rules/fixtures { party_of, tie }
import ../rules/party { CircleId, HouseholdId, own_household }
import ./steps { answer, open_file, open_sample, spending, start_list, verdict }

with test_tabs

test "a new household is listed, and then asked about" {
  tab = start_list()
  tab.click("Add a household")
  tab.type("Person 1", "Typo")
  tab.click("Add a person")
  tab.type("Person 2", "Jiho")
  tab.type("Circles of person 2", "Cousins")
  tab.click("Add a person")
  tab.type("Person 3", "Nari")
  tab.click("Remove person 1")
  tab.click("Save")
  expect tab.is_visible("5 people in 2 households")
  expect tab.texts(css("td .members")) == ["Mom, Dad, Baby", "Jiho, Nari"]
  expect tab.is_visible(css("td", text: "Cousins"))
  tab.click(role(:tab, "Interview"))
  expect tab.is_visible("How much do you want Jiho and Nari there?")
  answer(tab, "They're essential")
  expect verdict(tab) == "Family meal: 5 people, 12 seats"
}

test "a Hangul filler among Yuna's circles makes no circle" {
  tab = open_sample()
  saved = tab.stored(:local, "dol")
  for target in [role(:tab, "People"), "Edit Aunt Eunsook"] { tab.click(target) }
  tab.type("Circles of person 3", "\u{3164}")
  tab.press_in("Save", "enter")
  expect tab.count(css("dialog")) == 0 and tab.count(css(".circle")) == 6
  expect tab.stored(:local, "dol") == saved
}

test "an empty form is refused, and a half-filled one that's canceled leaves no trace" {
  tab = start_list()
  tab.click("Add a household")
  tab.click("Save")
  expect tab.is_visible("A household needs at least one person.")
  tab.type("Person 1", "Jiho")
  tab.click("Cancel")
  expect tab.is_visible("3 people in 1 household")
  tab.click("Add a household")
  expect tab.value("Person 1") == ""
}

test "a name that's already listed is only saved once it's said to be someone else" {
  tab = start_list()
  tab.click("Add a household")
  tab.type("Person 1", "mom")
  tab.click("Save")
  expect tab.has_text(css("dialog"), "Listed more than once: Mom.")
  tab.click("They're different people")
  tab.click("Save")
  expect tab.is_visible("4 people in 2 households")
}

test "editing or removing a household changes the count" {
  tab = open_sample()
  tab.click(role(:tab, "People"))
  tab.click("Edit Aunt Eunsook")
  tab.click("Remove person 3")
  tab.click("Save")
  expect verdict(tab) == "Family meal: 9 people, 12 seats"
  tab.click("Edit Aunt Eunsook")
  tab.click("Remove")
  expect verdict(tab) == "Family meal: 7 people, 12 seats"
}

const name_field = "What you call them"

fn edit_in_sample(household: Str) -> BrowserTab {
  tab = open_sample()
  tab.click(role(:tab, "People"))
  tab.click("Edit {household}")
  tab
}

test "a household that's named after its members follows them, and one Undo takes both back" {
  set_time_limit(120s)
  (name, first_person, renamed, members) = each<(Text, Text?, Text, Text)>(
    ("Dongwook", "Donguk", "Donguk", "Donguk"),
    ("Hana and Kevin", none, "Hana", "Hana"),
    ("Sora's family", "Sorah", "Sorah's family", "Sorah, Woojin, Arin"),
    ("Aunt Eunsook", "Eunsuk", "Aunt Eunsook", "Eunsuk, Daeho, Yuna"),
  )
  tab = edit_in_sample(name)
  before = tab.stored(:local, "dol")
  expect tab.value(name_field) == name
  if first_person is some(typed) {
    tab.type("Person 1", typed)
  } else {
    tab.click("Remove person 2")
  }

  expect tab.value(name_field) == renamed
  tab.click("Save")
  expect tab.texts(css("td:has([aria-label=\"Edit {renamed}\"]) .members")) == [members]
  tab.click("Undo")
  expect tab.stored(:local, "dol") == before
}

test "a name that's typed wins, even if it's the old one, and whatever the members then become" {
  set_time_limit(120s)
  name = each("Mr. Kang", "Dongwook")
  tab = edit_in_sample("Dongwook")
  tab.type("Person 1", "Dong")
  tab.type(name_field, name)
  tab.type("Person 1", "Donguk")
  expect tab.value(name_field) == name
  tab.click("Save")
  expect tab.texts(css("td:has([aria-label=\"Edit {name}\"]) .members")) == ["Donguk"]
}

test "a name that would follow its member onto another household's is refused" {
  set_time_limit(120s)
  tab = edit_in_sample("Dongwook")
  tab.type("Person 1", "Director Han")
  tab.click("Save")
  expect tab.texts(css("dialog .alert")) == ["There's already a household called Director Han."]
  tab.type(name_field, "Mr. Kang")
  tab.click("Save")
  expect tab.is_visible("Edit Mr. Kang") and tab.is_visible("Edit Director Han")
}

test "a form that's out of date doesn't overwrite another tab's change" {
  first = open_sample()
  second = open_tab("/")
  for tab in [first, second] {
    tab.click(role(:tab, "People"))
    tab.click("Edit Aunt Eunsook")
  }

  second.click("Remove")
  first.click("Save")
  expect first.has_text(css("dialog"), "The list has changed in another tab.")
  expect verdict(second) == "Family meal: 7 people, 12 seats"
}

fn add_stranger(tab: BrowserTab) {
  tab.click(role(:tab, "People"))
  tab.click("Add a household")
  tab.type("Person 1", "Stranger")
  tab.type("Circles of person 1", "Gym")
  tab.click("Save")
}

test "a newcomer inherits nothing from a household or circle that was cut out of a file" {
  var party = party_of([(3, :essential)])
  party.ties = [tie(0, each(1, Int.max_value()))]
  party.household(own_household).members[0].circles = [CircleId(0)]
  tab = open_file(party)
  add_stranger(tab)
  expect verdict(tab) == "Room for 10: 3 people, 10 seats"
  expect tab.texts(css(".circle .names")) == ["Stranger"]
}

test "a household can be added to a file that has the largest id" {
  var party = party_of([])
  party.households[HouseholdId(Int.max_value())] =
    party_of([(3, :essential)]).household(own_household)
  tab = open_file(party)
  add_stranger(tab)
  expect tab.is_visible("4 people in 2 households")
}

test "an age is set in the household's form, and shows on the guest list but not in its copy" {
  tab = edit_in_sample("Aunt Eunsook")
  expect [1, 2, 3].map(n => tab.value("Age of person {n}")) == ["adult", "adult", "child"]
  tab.click("Remove person 2")
  tab.click("Add a person")
  expect tab.value("Age of person 3") == "adult"
  tab.type("Person 3", "Bom")
  tab.type("Age of person 3", "baby")
  tab.click("Save")
  tab.reload()
  expect verdict(tab) == "Family meal: 10 people, 12 seats"

  tab.click(role(:tab, "Guest list"))
  expect tab.is_visible("Mom, Dad, Haneul (baby)")
  expect tab.is_visible("Eunsook, Yuna (child), Bom (baby)")
  tab.click("Copy the list")
  expect tab.copied() is some(list) and list.ends_with("Aunt Eunsook (3): Eunsook, Yuna, Bom")
}

test "a search finds households by a member or a circle, and changes nothing" {
  tab = open_sample()
  tab.click(role(:tab, "People"))
  tab.type("Find someone", "doyun")
  wait(1s)
  expect tab.texts(css(".households td .link")) == ["Cousin Jiho"]
  expect tab.is_visible("51 people in 21 households")
  tab.type("Find someone", "college")
  wait(1s)
  expect tab.texts(css(".households td .link")) == ["Sora's family", "Minseok and Yuri"]
  expect verdict(tab) == "Family meal: 10 people, 12 seats" and tab.is_disabled("Undo")
}

test "a household that's removed takes its ties with it, and one Undo brings them back" {
  set_time_limit(120s)
  tab = open_sample()
  answer(tab, "Yes, it does")
  for target in [role(:tab, "People"), "Edit Aunt Eunhee", "Remove"] { tab.click(target) }
  expect tab.is_visible("Removed the household. Undo brings it back.")
  expect tab.is_visible("49 people in 20 households")
  expect (verdict(tab), spending(tab)) == ("Family meal: 10 people, 12 seats", "₩510,000")
  tab.click(role(:tab, "Obligations"))
  ties = tab.texts(css(".ties div"))
  expect ties.size == 4 and not ties.any(text => text.contains("Aunt Eunhee"))

  tab.click("Undo")
  expect tab.count(css(".ties div")) == 6
  expect verdict(tab) == "Private dining room: 23 people, 24 seats"
}
