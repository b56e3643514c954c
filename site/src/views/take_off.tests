import test_tabs { BrowserTab, css, open_tab, role }
import ./steps { open_sample, set_budget, spending, verdict }

with test_tabs

fn move(tab: BrowserTab, household: Str, wish: Str) {
  tab.click("Move {household}")
  tab.click(role(:menuitemradio, wish))
}

// Presses a row's button, and returns the figures and the names that the dialog then shows.
fn ask(tab: BrowserTab, household: Str) -> List<Text> {
  tab.click(role(:tab, "Guest list"))
  tab.click("Take off {household}")
  tab.texts(css("dialog :is(.result, .money, .tally, .names li)"))
}

fn confirm(tab: BrowserTab) { tab.click(css("dialog button", text: "Take off")) }

fn listed(tab: BrowserTab) -> List<Text> {
  tab.texts(css("[aria-label=\"Guest list\"] td:first-child"))
}

fn wish_of(tab: BrowserTab, household: Str) -> Text {
  tab.click(role(:tab, "Interview"))
  tab.click("Move {household}")
  wish = tab.texts(css("[role=menuitemradio][aria-checked=true]")).join("")
  tab.press("escape")
  wish
}

test "an aunt comes off as shown, keeps her card, and is back after one Undo" {
  set_time_limit(120s)
  tab = open_sample()
  saved = tab.stored(:local, "dol")
  expect ask(tab, "Aunt Eunsook") == ["→ 7 people, Family meal", "₩360,000 ₩150,000 less than now"]
  expect tab.stored(:local, "dol") == saved
  confirm(tab)
  expect tab.is_visible("3 invitations, 7 people, Family meal") and spending(tab) == "₩360,000"
  expect tab.is_visible(
    "Took Aunt Eunsook off the list. It now comes to 7 people, Family meal. It costs ₩360,000, which is ₩150,000 less."
  )
  expect wish_of(tab, "Aunt Eunsook") == "Only if we have to"
  tab.click(role(:tab, "One more?"))
  expect tab.texts(css(".extra:has([aria-label=\"Invite Aunt Eunsook\"]) .added")) == ["+3"]

  tab.click("Undo")
  expect (verdict(tab), spending(tab)) == ("Family meal: 10 people, 12 seats", "₩510,000")
  expect wish_of(tab, "Aunt Eunsook") == "Worth a bigger room"
  expect tab.stored(:local, "dol") == saved and tab.is_disabled("Undo")
}

test "every row but the parents' has a button, and Cancel or Escape changes nothing" {
  set_time_limit(120s)
  tab = open_sample()
  tab.click(role(:tab, "Guest list"))
  expect listed(tab) == ["Our family", "Dad's parents", "Mom's parents", "Aunt Eunsook"]
  expect listed(tab).map(name => tab.is_visible("Take off {name}")) == [false, true, true, true]
  tab.click("Take off Dad's parents")
  if each(true, false) { tab.click("Cancel") } else { tab.press("escape") }
  expect tab.count(css("dialog")) == 0 and listed(tab).size == 4 and tab.is_disabled("Undo")
}

test "the freed seats go to others, who are named, and a reload keeps that" {
  set_time_limit(120s)
  tab = open_sample()
  for name in ["Dongwook", "Hana and Kevin", "Minseok and Yuri"] {
    move(tab, name, "If there's space")
  }

  expect (verdict(tab), spending(tab)) == ("Family meal: 11 people, 12 seats", "₩570,000")
  expect ask(tab, "Aunt Eunsook") == [
    "→ 12 people, Family meal", "₩660,000 ₩90,000 more than now",
    "4 people would gain a seat", "Hana and Kevin", "Minseok and Yuri",
  ]
  confirm(tab)
  expect tab.has_text(css(".toast"), "₩660,000, which is ₩90,000 more. 4 people gained a seat.")
  tab.reload()
  tab.click(role(:tab, "Guest list"))
  expect (verdict(tab), spending(tab)) == ("Family meal: 12 people, 12 seats", "₩660,000")
  expect listed(tab) == [
    "Our family", "Dad's parents", "Mom's parents", "Dongwook", "Hana and Kevin",
    "Minseok and Yuri",
  ]
}

test "taking off the family that needed a bigger room goes back to the smaller" {
  set_time_limit(120s)
  tab = open_sample()
  tab.click(role(:tab, "One more?"))
  tab.click("Invite Sora's family")
  expect (verdict(tab), spending(tab)) == ("Private dining room: 13 people, 24 seats", "₩1,075,000")
  expect ask(tab, "Sora's family")
    == ["→ 10 people, Family meal", "₩510,000 ₩565,000 less than now"]
  confirm(tab)
  expect (verdict(tab), spending(tab)) == ("Family meal: 10 people, 12 seats", "₩510,000")
}

test "a pick is kept, and its minimum is paid anyway" {
  set_time_limit(120s)
  tab = open_sample()
  tab.click(css(".room:nth-child(2)"))
  move(tab, "Dongwook", "Worth a bigger room")
  expect (verdict(tab), spending(tab)) == ("Private dining room: 11 people, 24 seats", "₩1,050,000")
  expect ask(tab, "Dongwook") == ["→ 10 people, Private dining room", "₩1,050,000 Same as now"]
  confirm(tab)
  expect (verdict(tab), spending(tab)) == ("Private dining room: 10 people, 24 seats", "₩1,050,000")
  expect tab.is_visible("Your choice") and tab.has_text(css(".toast"), "It still costs ₩1,050,000.")
}

test "essential guests can come off, and the budget stays as it is" {
  set_time_limit(120s)
  tab = open_sample()
  set_budget(tab, "300,000")
  expect verdict(tab) == "Family meal: 7 people, 12 seats"
  expect spending(tab) == "₩360,000 ₩60,000 over your ₩300,000 budget"
  expect ask(tab, "Mom's parents") == ["→ 5 people, Family meal", "₩240,000 ₩120,000 less than now"]
  confirm(tab)
  expect verdict(tab) == "Family meal: 5 people, 12 seats"
  expect spending(tab) == "₩240,000 ₩60,000 left of your ₩300,000 budget"
}

test "a list without prices shows no cost, and free seats don't bring a household back" {
  set_time_limit(120s)
  tab = open_tab("/")
  tab.click("Start our list")
  tab.click(role(:tab, "People"))
  tab.click("Add a household")
  tab.type("What you call them", "The Lees")
  for index, name in ["Jun", "Ara", "Min", "Sol"] {
    if index > 0 { tab.click("Add a person") }
    tab.type("Person {index + 1}", name)
  }

  tab.click("Save")
  tab.click(role(:tab, "Interview"))
  move(tab, "The Lees", "If there's space")
  expect verdict(tab) == "Family meal: 7 people, 12 seats"
  expect ask(tab, "The Lees") == ["→ 3 people, Family meal"]
  confirm(tab)
  expect verdict(tab) == "Family meal: 3 people, 12 seats"
  expect tab.is_visible("Took The Lees off the list. It now comes to 3 people, Family meal.")
  tab.click("Copy the list")
  expect tab.copied() == "Guest list: 3 people, Family meal\n\nOur family (3): Mom, Dad, Baby"
}
