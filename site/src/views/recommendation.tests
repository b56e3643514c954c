import test_tabs { css }
import ../rules/fixtures { party_of }
import ./steps { answer, open_party, verdict }

with test_tabs

test "each room says who'd come, and can be tried in place of the recommended one" {
  tab = open_party(party_of([(5, :essential), (2, :wanted), (6, :wanted), (9, :if_space)], rooms: [
    30, 4, 8, 15,
  ]))
  expect verdict(tab) == "Room for 15: 13 people, 15 seats"
  expect tab.is_visible("It's the smallest room that holds the 13 people above your line.")
  expect tab.texts(css(".room .outcome"))
    == ["Too small", "7 invited, 6 cut", "13 invited", "22 invited"]
  expect tab.is_disabled(css(".room:nth-child(1)"))

  tab.click(css(".room:nth-child(2)"))
  expect verdict(tab) == "Room for 8: 7 people, 8 seats"
  expect tab.is_visible("We'd recommend Room for 15. This is the list that fits here.")
  tab.click(css(".room:nth-child(3)"))
  expect tab.texts(css(".verdict .eyebrow")) == ["Recommended"]
}

test "the largest room is recommended when only the essential guests are sure to fit" {
  tab = open_party(party_of([(20, :essential), (1, :wanted)]))
  expect verdict(tab) == "Room for 20: 20 people, 20 seats"
  expect tab.has_text(css(".why"), "You have 21 people above your line")
}

test "the page says so when the essential guests exceed every room" {
  tab = open_party(party_of([(20, :essential), (3, :essential), (1, :wanted)]))
  expect verdict(tab) == "No room is big enough"
  expect tab.has_text(
    css(".why"),
    "come to 23 people. Your largest room, Room for 20, is 3 seats short.",
  )
}

test "a room that the essential guests just fill can be picked, and picking doesn't pin it" {
  tab = open_party(party_of([(10, :essential), (1, :undecided)]))
  expect tab.texts(css(".room .outcome")) == ["10 invited", "10 invited"]
  tab.click(css(".room:nth-child(1)"))
  answer(tab, "We'd book a bigger room for them")
  expect verdict(tab) == "Room for 20: 11 people, 20 seats"
}
