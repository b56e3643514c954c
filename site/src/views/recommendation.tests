import test_tabs { BrowserTab, css, role }
import ../rules/fixtures { party_of }
import ../rules/party { Party, Prices }
import ./steps { answer, open_party, open_sample, press_room, room_button, spending, verdict }

with test_tabs

const follow = "Follow the recommendation"

fn standing(tab: BrowserTab) -> Text { "{tab.texts(css(".verdict .eyebrow"))[0]}: {verdict(tab)}" }

test "each room says who'd come, and can be tried in place of the recommended one" {
  tab = open_party(party_of([(5, :essential), (2, :wanted), (6, :wanted), (9, :if_space)], rooms: [
    30, 4, 8, 15,
  ]))
  expect verdict(tab) == "Room for 15: 13 people, 15 seats"
  expect tab.is_visible("It's the smallest room that holds the 13 people above your line.")
  expect tab.texts(css(".room .outcome"))
    == ["Too small", "7 invited, 6 cut", "13 invited", "22 invited"]
  expect tab.is_disabled(room_button(1))

  press_room(tab, 2)
  expect verdict(tab) == "Room for 8: 7 people, 8 seats"
  expect tab.is_visible("We'd recommend Room for 15. This is the list that fits here.")
  press_room(tab, 3)
  expect standing(tab) == "Your choice: Room for 15: 13 people, 15 seats"
  tab.click(follow)
  expect standing(tab) == "Recommended: Room for 15: 13 people, 15 seats"
}

test "the largest room is recommended when only the essential guests are sure to fit" {
  tab = open_party(party_of([(20, :essential), (1, :wanted)]))
  expect verdict(tab) == "Room for 20: 20 people, 20 seats"
  expect tab.has_text(css(".why"), "You have 21 people above your line")
}

test "the page says so when the essential guests exceed every room" {
  tab = open_party(party_of([(20, :essential), (3, :essential), (1, :wanted)]))
  expect verdict(tab) == "No room is big enough"
  expect tab.has_text(
    css(".why"),
    "come to 23 people. Your largest room, Room for 20, is 3 seats short.",
  )
}

test "a room that the essential guests just fill can be picked, and is then kept" {
  tab = open_party(party_of([(10, :essential), (1, :undecided)]))
  expect tab.texts(css(".room .outcome")) == ["10 invited", "10 invited"]
  press_room(tab, 1)
  answer(tab, "We'd book a bigger room for them")
  expect verdict(tab) == "Room for 10: 10 people, 10 seats"
}

test "the recommended room stays picked through an answer and a reload, until that's cleared" {
  tab = open_sample()
  expect not tab.is_visible(follow)
  press_room(tab, 1)
  expect standing(tab) == "Your choice: Family meal: 10 people, 12 seats"
  expect tab.texts(css(".why")) == [
    "It's the recommended room too. It's the smallest room that holds the 10 people above your line.",
  ]
  expect tab.texts(css(".choice"))[0]
    == "Yes, it does → 7 people, Family meal ₩360,000 3 people would lose a seat Aunt Eunsook"

  answer(tab, "Yes, it does")
  tab.reload()
  expect standing(tab) == "Your choice: Family meal: 7 people, 12 seats"
  expect tab.texts(css(".why"))
    == ["We'd recommend Private dining room. This is the list that fits here."]

  tab.click(follow)
  expect standing(tab) == "Recommended so far: Private dining room: 23 people, 24 seats"
  expect not tab.is_visible(follow) and tab.is_focused(css(".verdict"))
  tab.click("Undo")
  expect standing(tab) == "Your choice: Family meal: 7 people, 12 seats"
}

test "a pick can be undone, and clearing one survives a reload" {
  tab = open_sample()
  press_room(tab, 1)
  tab.click(each("Undo", follow))
  tab.reload()
  expect standing(tab) == "Recommended so far: Family meal: 10 people, 12 seats"
  expect not tab.is_visible(follow)
}

test "a double click picks the room that it began on" {
  tab = open_sample()
  tab.double_click(room_button(2))
  expect standing(tab) == "Your choice: Private dining room: 10 people, 24 seats"
}

fn set_eunhees_wish(tab: BrowserTab, wish: Str) {
  tab.click(role(:tab, "People"))
  tab.click("Edit Aunt Eunhee")
  tab.type("How much you want them", wish)
  tab.click("Save")
}

test "a pick that's too small is named with its shortfall, and returns when the guests fit" {
  tab = open_sample()
  press_room(tab, 1)
  set_eunhees_wish(tab, "essential")
  expect standing(tab) == "Recommended so far: Private dining room: 23 people, 24 seats"
  expect tab.texts(css(".outgrown"))
    == ["You picked Family meal, but it's 8 seats short for your 20 essential guests."]
  expect tab.is_visible(follow)

  set_eunhees_wish(tab, "undecided")
  expect standing(tab) == "Your choice: Family meal: 10 people, 12 seats"
  expect tab.count(css(".outgrown")) == 0
}

test "a pick is still named, and can be cleared, when no room is big enough" {
  tab = open_party(Party { ..party_of([(21, :essential)]), picked_room: "Room for 10" })
  message = "Your essential guests and those they bring come to 21 people. Your largest room, Room for 20, is 1 seat short. Add a bigger room, or change an answer."
  expect tab.texts(css(".why, .outgrown"))
    == [message, "You picked Room for 10, but it's 11 seats short for your 21 essential guests."]
  tab.click(follow)
  expect tab.texts(css(".why, .outgrown")) == [message] and not tab.is_visible(follow)
}

test "a saved pick that names no room is no pick" {
  tab = open_party(Party { ..party_of([(3, :essential)]), picked_room: "Hanok" })
  expect standing(tab) == "Recommended: Room for 10: 3 people, 10 seats"
  expect not tab.is_visible(follow)
}

test "the panel and each room give the cost of their own list" {
  tab = open_sample()
  expect spending(tab) == "₩510,000"
  expect tab.texts(css(".room .cost")) == ["₩510,000", "₩1,050,000", "₩1,445,000", "₩3,025,000"]
  answer(tab, "Yes, it does")
  expect spending(tab) == "₩1,290,000"
  expect tab.texts(css(".room .cost")) == ["₩360,000", "₩1,290,000", "₩1,505,000", "₩3,100,000"]
}

test "a room shows no cost if it has no prices, or is too small" {
  var party = party_of([(11, :essential)], rooms: [10, 20, 30])
  party.rooms[0].prices = Prices { adult: 1 }
  party.rooms[2].prices = Prices { adult: 0 }
  tab = open_party(party)
  expect tab.texts(css(".room .cost")) == ["₩0"] and spending(tab) == ""
  press_room(tab, 3)
  expect spending(tab) == "₩0"
}

test "a list that no room holds is priced in the largest" {
  var party = party_of([(21, :essential)])
  party.rooms[1].prices = Prices { adult: 1000 }
  expect spending(open_party(party)) == "₩21,000 at Room for 20's prices"
}
