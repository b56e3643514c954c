import test_tabs { BrowserTab, css, open_tab, role, wait }
import ../rules/fixtures { add_circle, party_of }
import ../rules/party { CircleId, Party, own_household }
import ./steps { answer, open_file, open_party, open_sample, start_list, verdict }

with test_tabs

const at_first = "Family meal: 10 people, 12 seats"
const with_cousins = "Private dining room: 23 people, 24 seats"

test "an answer can be undone and redone" {
  tab = open_sample()
  expect tab.is_disabled("Undo")
  answer(tab, "Yes, it does")
  tab.click("Undo")
  expect verdict(tab) == at_first
  tab.click("Redo")
  tab.reload()
  expect verdict(tab) == with_cousins
}

test "two tabs take turns at one interview, and neither can undo the other's answer" {
  first = open_sample()
  second = open_tab("/")
  answer(first, "Yes, it does")
  answer(second, "Yes, it's all or none")
  expect first.is_disabled("Undo") and second.is_enabled("Undo")
  expect verdict(second) == with_cousins and first.has_text(css("#question"), "College friends")
}

test "starting over asks first" {
  tab = open_sample()
  for reply in ["Cancel", "Clear everything"] {
    expect verdict(tab) == at_first
    tab.click("More")
    tab.click("Start over")
    tab.click(reply)
  }

  expect tab.is_visible("Start our list")
}

test "a saved file opens in another browser, and any other file is refused" {
  tab = open_sample()
  answer(tab, "Yes, it does")
  tab.click("More")
  tab.click("Save to a file")

  phone = open_tab("/", browser: "phone")
  phone.add_file("other.json", "application/json", `{"name":"x"}`.bytes)
  phone.add_file("dol.json", "application/json", tab.downloads()[0].body)
  phone.drop_files(css("h1"), ["other.json"])
  wait(1s)
  expect phone.has_text(css(".toast"), "That file isn't a list that was saved from this page.")
  phone.drop_files(css("h1"), ["dol.json"])
  expect verdict(phone) == with_cousins
}

test "a file is refused if two of its rooms share a name, since a pick couldn't tell them apart" {
  var party = party_of([(3, :essential)])
  party.rooms[1].name = party.rooms[0].name
  tab = open_file(party)
  expect tab.has_text(css(".toast"), "That file isn't a list that was saved from this page.")
}

test "a file is refused if two of its circles share a name, since a form couldn't tell them apart" {
  var party = party_of([(3, :essential), (2, :undecided)])
  add_circle(edit party, :pick_and_choose, [])
  add_circle(edit party, :all_or_none, [(0, 0), (1, 0)])
  party.circle(CircleId(1)).name = "Circle 0"
  expect open_file(party).is_visible("That file isn't a list that was saved from this page.")
}

test "leaving the sample forgets which of its questions were put off" {
  tab = open_sample()
  tab.click("Ask me later")
  tab.click("Start your own list")
  tab.click("Clear everything")
  tab.click("Try a sample family")
  expect tab.is_visible("Does inviting Aunt Eunsook mean inviting Aunt Eunhee?")
}

fn rename_baby(tab: BrowserTab, name: Str) {
  tab.click("More")
  tab.click("Change the baby's name")
  tab.type("Baby's name", name)
  tab.click("Save")
}

// The heading, and then each household's line of the copied list.
fn heading_and_list(tab: BrowserTab) -> List<Text> {
  tab.click(role(:tab, "Guest list"))
  tab.click("Copy the list")
  copied = tab.copied() else panic("nothing was copied")
  tab.texts(css("h1")) + copied.lines()[2..].map(line => "{line}")
}

test "the baby's name can be corrected" {
  tab = open_sample()
  rename_baby(tab, "하늘")
  expect tab.texts(css("h1")) == ["Who comes to 하늘's dol"]
}

test "the baby's new name reaches the list, and one Undo takes it back" {
  tab = start_list(baby: each("", "Bomm"))
  rename_baby(tab, " Bom ")
  expect heading_and_list(tab) == ["Who comes to Bom's dol", "Our family (3): Mom, Dad, Bom"]
  rename_baby(tab, "")
  expect heading_and_list(tab) == ["Who comes to the dol", "Our family (3): Mom, Dad, Baby"]
  tab.click("Undo")
  expect heading_and_list(tab) == ["Who comes to Bom's dol", "Our family (3): Mom, Dad, Bom"]
}

fn save_our_family(tab: BrowserTab) {
  tab.click(role(:tab, "People"))
  tab.click("Edit Our family")
  tab.click("Save")
}

test "a list that's started with a Hangul filler has a Baby, who keeps a seat" {
  tab = start_list(baby: "\u{3164}")
  save_our_family(tab)
  expect heading_and_list(tab) == ["Who comes to the dol", "Our family (3): Mom, Dad, Baby"]
}

test "a baby who's renamed to a zero-width space is Baby, and keeps a seat" {
  tab = open_sample()
  rename_baby(tab, "\u{200B}")
  save_our_family(tab)
  expect verdict(tab) == at_first
  expect heading_and_list(tab)[..2] == ["Who comes to the dol", "Our family (3): Mom, Dad, Baby"]
}

test "a list that was saved with a baby whose name can't be seen has a Baby too" {
  var party = Party { ..party_of([(3, :essential)]), baby: "\u{3164}" }
  party.household(own_household).members[2].name = party.baby
  tab = if each(true, false) { open_party(party) } else { open_file(party) }
  tab.click(role(:tab, "People"))
  tab.click("Edit House 0")
  tab.click("Save")
  expect heading_and_list(tab)
    == ["Who comes to the dol", "House 0 (3): Person 0.0, Person 0.1, Baby"]
}

test "only the heading changes if nobody at home has the baby's old name" {
  tab = start_list(baby: "Bomm")
  tab.click("Edit Our family")
  tab.type("Person 3", "Little one")
  tab.click("Save")
  rename_baby(tab, "Bom")
  expect heading_and_list(tab) == ["Who comes to Bom's dol", "Our family (3): Mom, Dad, Little one"]
}

test "a baby's name that repeats a guest's has to be confirmed" {
  tab = open_sample()
  rename_baby(tab, "Yuna")
  expect tab.has_text(css("dialog"), "Listed more than once: Yuna.")
  expect tab.has_text(css("dialog"), "Say whether these are different people")
  tab.click("They're different people")
  tab.click("Save")
  expect heading_and_list(tab)[..2] == ["Who comes to Yuna's dol", "Our family (3): Mom, Dad, Yuna"]
}

test "a household that's added after the parents' own was removed isn't taken for theirs" {
  tab = start_list()
  tab.click("Edit Our family")
  tab.click("Remove")
  tab.click("Add a household")
  tab.type("Person 1", "Baby")
  tab.type("What you call them", "Next door")
  tab.type("How much you want them", "essential")
  tab.click("Save")
  rename_baby(tab, "Bom")
  expect heading_and_list(tab) == ["Who comes to Bom's dol", "Next door (1): Baby"]
}
