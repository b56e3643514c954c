import test_tabs { css }
import ../rules/fixtures { party_of }
import ./steps { open_party, verdict }

with test_tabs

test "a bigger room can be added when none is big enough" {
  tab = open_party(party_of([(23, :essential)]))
  tab.click("Edit rooms")
  tab.click("Add a room")
  tab.type("Room 3", "room for 10")
  tab.click("Save")
  expect tab.is_visible("Each room needs a number of seats.")
  tab.type("Seats in room 3", "23")
  expect tab.is_visible("There are two rooms called room for 10.")
  tab.type("Room 3", "Hanok")
  tab.click("Save")
  expect verdict(tab) == "Hanok: 23 people, 23 seats"
}

test "a number of seats that makes no sense isn't saved" {
  tab = open_party(party_of([(3, :essential)]))
  tab.click("Edit rooms")
  for typed in ["0", "-4", "1001", "ten"] {
    tab.type("Seats in room 1", typed)
    tab.click("Save")
    expect tab.count(css("dialog")) == 1
  }
}

test "removing the chosen room goes back to the recommendation, and the last room has to stay" {
  tab = open_party(party_of([(3, :essential)]))
  tab.click(css(".room:nth-child(2)"))
  tab.click("Edit rooms")
  tab.click("Remove room 2")
  expect tab.is_disabled("Remove room 1")
  tab.click("Save")
  expect verdict(tab) == "Room for 10: 3 people, 10 seats"
}

test "the picked room stays picked when it's renamed, even if another takes its old name" {
  tab = open_party(party_of([(3, :essential)]))
  tab.click(css(".room:nth-child(2)"))
  tab.click("Edit rooms")
  tab.type("Room 1", each("Room for 10", "Room for 20"))
  tab.type("Room 2", "Hanok")
  tab.click("Save")
  expect verdict(tab) == "Hanok: 3 people, 20 seats"
}
