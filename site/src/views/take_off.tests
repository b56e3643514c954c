import test_tabs { BrowserTab, css, open_tab, role }
import ../rules/fixtures { add_circle, party_of, tie }
import ../rules/party { Budget, Prices, Wish }
import ./steps {
  choose_tie, listed, on_card, open_party, open_sample, press_room, seated, set_budget, set_wish,
  spending, start_list, tally, verdict,
}

with test_tabs

// Presses a row's button, and returns the figures and the names that the dialog then shows.
fn ask(tab: BrowserTab, household: Str) -> List<Text> {
  tab.click(role(:tab, "Guest list"))
  tab.click("Take off {household}")
  tab.texts(css("dialog :is(.result, .money, .tally, .names li)"))
}

fn confirm(tab: BrowserTab) { tab.click(css("dialog button", text: "Take off")) }

fn wish_of(tab: BrowserTab, household: Str) -> Text {
  tab.click(role(:tab, "Interview"))
  tab.click("Move {household}")
  wish = tab.texts(css("[role=menuitemradio][aria-checked=true]")).join("")
  tab.press("escape")
  wish
}

test "an aunt comes off as shown, keeps her card, and is back after one Undo" {
  set_time_limit(120s)
  tab = open_sample()
  saved = tab.stored(:local, "dol")
  expect ask(tab, "Aunt Eunsook") == ["→ 7 people, Family meal", "₩360,000 ₩150,000 less than now"]
  expect tab.stored(:local, "dol") == saved
  confirm(tab)
  expect tab.is_visible("3 invitations, 7 people, Family meal") and spending(tab) == "₩360,000"
  expect tab.is_visible(
    "Took Aunt Eunsook off the list. It now comes to 7 people, Family meal. It costs ₩360,000, which is ₩150,000 less."
  )
  expect wish_of(tab, "Aunt Eunsook") == "Only if we have to"
  tab.click(role(:tab, "One more?"))
  expect on_card(tab, "Aunt Eunsook", ".added") == ["+3"]

  tab.click("Undo")
  expect (verdict(tab), spending(tab)) == ("Family meal: 10 people, 12 seats", "₩510,000")
  expect wish_of(tab, "Aunt Eunsook") == "Worth a bigger room"
  expect tab.stored(:local, "dol") == saved and tab.is_disabled("Undo")
}

test "every row but the parents' has a button, and Cancel or Escape changes nothing" {
  set_time_limit(120s)
  tab = open_sample()
  tab.click(role(:tab, "Guest list"))
  expect listed(tab) == ["Our family", "Dad's parents", "Mom's parents", "Aunt Eunsook"]
  expect listed(tab).map(name => tab.is_visible("Take off {name}")) == [false, true, true, true]
  tab.click("Take off Dad's parents")
  if each(true, false) { tab.click("Cancel") } else { tab.press("escape") }
  expect tab.count(css("dialog")) == 0 and listed(tab).size == 4 and tab.is_disabled("Undo")
}

test "the freed seats go to others, who are named, and a reload keeps that" {
  set_time_limit(120s)
  tab = open_sample()
  for name in ["Dongwook", "Hana and Kevin", "Minseok and Yuri"] {
    set_wish(tab, name, "If there's space")
  }

  expect (verdict(tab), spending(tab)) == ("Family meal: 11 people, 12 seats", "₩570,000")
  expect ask(tab, "Aunt Eunsook") == [
    "→ 12 people, Family meal", "₩660,000 ₩90,000 more than now",
    "4 people would gain a seat", "Hana and Kevin", "Minseok and Yuri",
  ]
  confirm(tab)
  expect tab.has_text(css(".toast"), "₩660,000, which is ₩90,000 more. 4 people gained a seat.")
  tab.reload()
  tab.click(role(:tab, "Guest list"))
  expect (verdict(tab), spending(tab)) == ("Family meal: 12 people, 12 seats", "₩660,000")
  expect listed(tab) == [
    "Our family", "Dad's parents", "Mom's parents", "Dongwook", "Hana and Kevin",
    "Minseok and Yuri",
  ]
}

test "taking off the family that needed a bigger room goes back to the smaller" {
  set_time_limit(120s)
  tab = open_sample()
  tab.click(role(:tab, "One more?"))
  tab.click("Invite Sora's family")
  expect (verdict(tab), spending(tab)) == ("Private dining room: 13 people, 24 seats", "₩1,075,000")
  expect ask(tab, "Sora's family")
    == ["→ 10 people, Family meal", "₩510,000 ₩565,000 less than now"]
  confirm(tab)
  expect (verdict(tab), spending(tab)) == ("Family meal: 10 people, 12 seats", "₩510,000")
}

test "a pick is kept, and its minimum is paid anyway" {
  set_time_limit(120s)
  tab = open_sample()
  press_room(tab, 2)
  set_wish(tab, "Dongwook", "Worth a bigger room")
  expect (verdict(tab), spending(tab)) == ("Private dining room: 11 people, 24 seats", "₩1,050,000")
  expect ask(tab, "Dongwook") == ["→ 10 people, Private dining room", "₩1,050,000 Same as now"]
  confirm(tab)
  expect (verdict(tab), spending(tab)) == ("Private dining room: 10 people, 24 seats", "₩1,050,000")
  expect tab.is_visible("Your choice") and tab.has_text(css(".toast"), "It still costs ₩1,050,000.")
}

test "essential guests can come off, and the budget stays as it is" {
  set_time_limit(120s)
  tab = open_sample()
  set_budget(tab, "300,000")
  expect verdict(tab) == "Family meal: 7 people, 12 seats"
  expect spending(tab) == "₩360,000 ₩60,000 over your ₩300,000 budget"
  expect ask(tab, "Mom's parents") == ["→ 5 people, Family meal", "₩240,000 ₩120,000 less than now"]
  confirm(tab)
  expect verdict(tab) == "Family meal: 5 people, 12 seats"
  expect spending(tab) == "₩240,000 ₩60,000 left of your ₩300,000 budget"
}

test "a list without prices shows no cost, and free seats don't bring a household back" {
  set_time_limit(120s)
  tab = start_list()
  tab.click(role(:tab, "People"))
  tab.click("Add a household")
  tab.type("What you call them", "The Lees")
  for index, name in ["Jun", "Ara", "Min", "Sol"] {
    if index > 0 { tab.click("Add a person") }
    tab.type("Person {index + 1}", name)
  }

  tab.click("Save")
  tab.click(role(:tab, "Interview"))
  set_wish(tab, "The Lees", "If there's space")
  expect verdict(tab) == "Family meal: 7 people, 12 seats"
  expect ask(tab, "The Lees") == ["→ 3 people, Family meal"]
  confirm(tab)
  expect verdict(tab) == "Family meal: 3 people, 12 seats"
  expect tab.is_visible("Took The Lees off the list. It now comes to 3 people, Family meal.")
  tab.click("Copy the list")
  expect tab.copied() == "Guest list: 3 people, Family meal\n\nOur family (3): Mom, Dad, Baby"
}

test "a cousin takes the other cousins off, and the aunt who brings them, in one step for Undo" {
  set_time_limit(120s)
  tab = open_sample()
  set_wish(tab, "Aunt Eunhee", "Essential")
  saved = tab.stored(:local, "dol")
  expect verdict(tab) == "Private dining room: 23 people, 24 seats"
  expect ask(tab, "Cousin Mina") == [
    "→ 10 people, Family meal", "₩510,000 ₩780,000 less than now",
    "11 people would lose a seat", "Aunt Eunhee", "Cousin Jiho", "Cousin Seoyeon", "Cousin Hyunwoo",
  ]
  expect tab.texts(css(".bringers li")) == ["Aunt Eunhee (now “Essential”)"]
  confirm(tab)
  expect listed(tab) == ["Our family", "Dad's parents", "Mom's parents", "Aunt Eunsook"]
  expect tab.has_text(
    css(".toast"),
    "11 people lost a seat as well. Cousin Mina and Aunt Eunhee are now “Only if we have to”.",
  )
  expect wish_of(tab, "Aunt Eunhee") == "Only if we have to"
  expect wish_of(tab, "Cousin Jiho") == "Not decided yet"
  tab.click("Undo")
  expect tab.stored(:local, "dol") == saved
}

test "a cousin who's only there if there's space is marked too, and the undecided ones aren't" {
  set_time_limit(120s)
  tab = open_sample()
  set_wish(tab, "Aunt Eunhee", "Essential")
  set_wish(tab, "Cousin Jiho", "If there's space")
  expect (verdict(tab), spending(tab)) == ("Private dining room: 23 people, 24 seats", "₩1,290,000")
  _ = ask(tab, "Cousin Mina")
  expect tab.texts(css(".bringers li"))
    == ["Aunt Eunhee (now “Essential”)", "Cousin Jiho (now “If there's space”)"]
  confirm(tab)
  expect (verdict(tab), spending(tab)) == ("Family meal: 10 people, 12 seats", "₩510,000")
  marked = ["Cousin Mina", "Aunt Eunhee", "Cousin Jiho"]
  for name in marked { expect wish_of(tab, name) == "Only if we have to" }
  for name in ["Cousin Seoyeon", "Cousin Hyunwoo"] {
    expect wish_of(tab, name) == "Not decided yet"
  }

  tab.click("Undo")
  expect verdict(tab) == "Private dining room: 23 people, 24 seats"
  expect marked.map(name => wish_of(tab, name))
    == ["Not decided yet", "Essential", "If there's space"]
}

test "Dongwook stays off, though those who bring him had no seat when he was taken off" {
  set_time_limit(120s)
  tab = open_sample()
  for name in ["Dongwook", "Hana and Kevin"] { set_wish(tab, name, "If there's space") }
  tab.click(role(:tab, "Obligations"))
  choose_tie(tab, "Hana and Kevin", "Dongwook")
  tab.click("Add tie")
  expect (verdict(tab), spending(tab)) == ("Family meal: 11 people, 12 seats", "₩570,000")
  expect ask(tab, "Dongwook") == ["→ 10 people, Family meal", "₩510,000 ₩60,000 less than now"]
  named = tab.texts(css(".bringers li"))
  confirm(tab)

  press_room(tab, 2)
  expect (verdict(tab), spending(tab)) == ("Private dining room: 10 people, 24 seats", "₩1,050,000")
  expect listed(tab) == ["Our family", "Dad's parents", "Mom's parents", "Aunt Eunsook"]
  expect named == ["Hana and Kevin (now “If there's space”)"]

  tab.click("Follow the recommendation")
  _ = ask(tab, "Aunt Eunsook")
  confirm(tab)
  expect (verdict(tab), spending(tab)) == ("Family meal: 7 people, 12 seats", "₩360,000")
  expect listed(tab) == ["Our family", "Dad's parents", "Mom's parents"]
}

test "Undo takes away the notice that gave the shorter list's total" {
  set_time_limit(120s)
  tab = open_sample()
  set_wish(tab, "Aunt Eunhee", "Essential")
  set_wish(tab, "Cousin Jiho", "If there's space")
  _ = ask(tab, "Cousin Mina")
  confirm(tab)
  expect tab.has_text(css(".toast"), "It now comes to 10 people")
  tab.click("Undo")
  expect verdict(tab) == "Private dining room: 23 people, 24 seats"
  expect tab.texts(css(".toast")) == []
}

test "a household that the parents bring can't come off, and the page shows why" {
  set_time_limit(120s)
  var party =
    party_of([(3, :essential), (1, :wanted), (1, :undecided), (1, :undecided), (1, :undecided)])
  party.ties = [tie(0, 4), tie(0, 3), tie(1, 2)]
  add_circle(edit party, :all_or_none, [(3, 0), (1, 0)])
  tab = open_party(party)
  expect ask(tab, "House 1").is_empty() and tab.is_visible("House 1 can't be taken off")
  expect tab.texts(css("dialog li"))
    == ["House 0", "House 3 Comes with House 0", "House 1 Circle 0: all or none"]
  expect tab.texts(css("dialog button")) == ["Close"]
  tab.click("Close")
  expect listed(tab).size == 5 and tab.is_disabled("Undo")
}

test "a change in cost needs prices in both rooms, and an outgrown pick comes back" {
  set_time_limit(120s)
  (priced, money) = each<(Int, List<Text>)>((0, ["₩8,000"]), (1, []))
  var party = party_of([(8, :essential), (4, :essential)])
  party.rooms[priced].prices = Prices { adult: 1000 }
  party.picked_room = "Room for 10"
  tab = open_party(party)
  expect ask(tab, "House 1") == ["→ 8 people, Room for 10"] + money
  confirm(tab)
  expect verdict(tab) == "Room for 10: 8 people, 10 seats" and tab.is_visible("Your choice")
}

test "the page says if no room would be big enough even then" {
  set_time_limit(120s)
  tab = open_party(party_of([(3, :essential), (18, :essential), (2, :essential)]))
  expect ask(tab, "House 2") == ["→ 21 people, no room is big enough"]
  confirm(tab)
  expect tab.is_visible("2 invitations, 21 people, no room is big enough")
}

// The guest list needs Chromium, so the generated parties are left to the rule's tests.
test "the page after Take off is what its dialog said, and Undo puts it all back" {
  set_time_limit(120s)
  var party = party_of([
    (3, :essential), (2, :essential), (1, :if_obliged), (3, :wanted), (5, :wanted), (1, :if_space),
    (2, :if_space),
  ])
  party.ties = [tie(1, 2), tie(6, 3)]
  party.rooms[0].prices = Prices { adult: 1000 }
  party.rooms[1].prices = Prices { adult: 900, fee: 2000 }
  party.budget = each<Budget?>(none, 11_000)
  party.picked_room = each<Text?>(none, "Room for 20")
  name = "House {each(1, 2, 3, 5)}"
  tab = open_party(party)
  (saved, before) = (tab.stored(:local, "dol"), seated(tab, party))
  _ = ask(tab, name)
  gaining = Set.of(tab.texts(css(".gaining li")))
  leaving = Set.of(tab.texts(css(".leaving li")))
  expect tab.texts(css("dialog .tally"))
    == tally(party, gaining, "would gain a seat") + tally(party, leaving, "would lose a seat")
  promise = tab.texts(css("dialog :is(.result, .cost)")).join(" ")

  confirm(tab)
  heading = tab.texts(css(".section-header p"))[0].cut_text(", ").1 else panic("no total")
  expect promise == "→ {heading} {tab.texts(css(".total .cost"))[0]}"
  after = seated(tab, party)
  expect after.difference(before) == gaining and not leaving.has(name)
  expect before.difference(after) == leaving.union(Set.of([name]))
  tab.click("Undo")
  expect tab.stored(:local, "dol") == saved
}

test "an open dialog follows another tab's change, and closes for good if its household goes" {
  set_time_limit(120s)
  tab = open_sample()
  _ = ask(tab, "Aunt Eunsook")
  other = open_tab("/")
  set_wish(other, "Dongwook", "Essential")
  expect tab.texts(css(".result")) == ["→ 8 people, Family meal"]
  if each(true, false) {
    confirm(tab)
    expect verdict(other) == "Family meal: 8 people, 12 seats"
    return
  }

  other.click(role(:tab, "People"))
  other.click("Edit Aunt Eunsook")
  other.click("Remove")
  expect tab.count(css("dialog")) == 0
  other.click("Undo")
  expect tab.is_visible("Take off Aunt Eunsook") and tab.count(css("dialog")) == 0
}

test "a double click only asks, or only takes off one household" {
  set_time_limit(120s)
  tab = open_sample()
  tab.resize(360, 740)
  tab.click(role(:tab, "Guest list"))
  tab.double_click("Take off Dad's parents")
  expect tab.is_focused("Cancel") and tab.is_disabled("Undo")
  tab.double_click(css("dialog .primary"))
  expect tab.count(css("dialog")) == 0
  expect listed(tab) == ["Our family", "Mom's parents", "Aunt Eunsook"]
}

test "the parents keep their place in a long list, and the focus stays on it" {
  set_time_limit(120s)
  tab = open_party(party_of(List.filled(40, (1, Wish.essential)), rooms: [40]))
  tab.resize(each(360, 1280), 740)
  _ = ask(tab, "House 25")
  place = tab.bounding_box(css("#guest-list")).y
  confirm(tab)
  expect place < 0.0 and tab.bounding_box(css("#guest-list")).y == place
  expect tab.is_focused(css("#guest-list"))
}

test "a small phone shows the buttons however many are named, with no old news over them" {
  set_time_limit(120s)
  var party = party_of(List.filled(19, (1, Wish.essential)), rooms: [20])
  add_circle(edit party, :all_or_none, List.filled_by(17, n => (n + 2, 0)))
  party.rooms[0].prices = Prices { adult: 100_000_000 }
  party.budget = 1
  tab = open_party(party)
  tab.resize(320, 568)
  _ = ask(tab, "House 1")
  confirm(tab)
  expect tab.count(css(".toast")) == 1 and not tab.overflows_horizontally(css("html"))
  _ = ask(tab, "House 2")
  expect tab.count(css(".toast")) == 0 and tab.count(css(".bringers li")) == 16
  button = tab.bounding_box(css("dialog .primary"))
  expect button.y + button.height <= 568.0
    and not tab.overflows_horizontally(css("dialog .details"))
}
