import test_tabs { BrowserTab, css }
import ../rules/fixtures { party_of }
import ./steps { open_party, press_room, spending, start_list, type_circle, verdict }

with test_tabs

test "a bigger room can be added when none is big enough" {
  tab = open_party(party_of([(23, :essential)]))
  tab.click("Edit rooms")
  tab.click("Add a room")
  tab.type("Room 3", "room for 10")
  tab.click("Save")
  expect tab.is_visible("Each room needs a number of seats.")
  tab.type("Seats in room 3", "23")
  expect tab.is_visible("There are two rooms called room for 10.")
  tab.type("Room 3", "Hanok")
  tab.click("Save")
  expect verdict(tab) == "Hanok: 23 people, 23 seats"
}

test "a number of seats that makes no sense isn't saved" {
  tab = open_party(party_of([(3, :essential)]))
  tab.click("Edit rooms")
  for typed in ["0", "-4", "1001", "ten"] {
    tab.type("Seats in room 1", typed)
    tab.click("Save")
    expect tab.count(css("dialog")) == 1
  }
}

test "removing the chosen room goes back to the recommendation, and the last room has to stay" {
  tab = open_party(party_of([(3, :essential)]))
  press_room(tab, 2)
  tab.click("Edit rooms")
  tab.click("Remove room 2")
  expect tab.is_disabled("Remove room 1")
  tab.click("Save")
  expect verdict(tab) == "Room for 10: 3 people, 10 seats"
}

test "the picked room stays picked when it's renamed, even if another takes its old name" {
  tab = open_party(party_of([(3, :essential)]))
  press_room(tab, 2)
  tab.click("Edit rooms")
  tab.type("Room 1", each("Room for 10", "Room for 20"))
  tab.type("Room 2", "Hanok")
  tab.click("Save")
  expect verdict(tab) == "Hanok: 3 people, 20 seats"
}

test "one room can be given a price, with or without commas, and the others show no cost" {
  set_time_limit(120s)
  tab = start_list()
  tab.click("Edit rooms")
  tab.type("Adult price in room 1", each("50000", "50,000"))
  tab.click("Save")
  type_circle(tab, "Cousins", "Jiho, Nari, Doyun (Child), Bom (baby)")
  tab.click("Save")
  tab.click("Edit Jiho's family")
  tab.type("How much you want them", "essential")
  tab.click("Save")
  expect (verdict(tab), spending(tab)) == ("Family meal: 7 people, 12 seats", "₩250,000")
  expect tab.texts(css(".room .cost")) == ["₩250,000"]
}

fn refusal(tab: BrowserTab) -> Text {
  tab.click("Save")
  tab.texts(css("dialog .alert")).join("")
}

test "a price that breaks the rules is refused, and its room is named" {
  set_time_limit(120s)
  tab = start_list()
  tab.click("Edit rooms")
  for typed in ["5.5", "-1", "5만"] {
    tab.type("Adult price in room 1", typed)
    expect refusal(tab)
      == "Family meal's adult price has to be a whole number from 0 to 100,000,000, not \"{typed}\"."
  }

  tab.type("Adult price in room 1", "50,000")
  tab.type("Fee in room 2", "200,000")
  expect refusal(tab)
    == "Private dining room needs an adult price, since it has a child price, a fee or a minimum."
  tab.type("Minimum adults in room 1", "13")
  expect refusal(tab)
    == `Family meal's minimum of adults has to be a whole number from 0 to 12, not "13".`
}

test "the panel offers to set a budget, which is refused while a room has no adult price" {
  set_time_limit(120s)
  tab = start_list()
  tab.click("Set a budget")
  expect tab.is_focused("Budget")
  tab.type("Adult price in room 1", "50,000")
  tab.type("Budget", "500,000")
  expect refusal(tab)
    == "With a budget, every room needs an adult price, and Private dining room has none."
  for place in 2..=4 { tab.type("Adult price in room {place}", "60000") }
  tab.click("Save")
  expect spending(tab) == "₩100,000 ₩400,000 left of your ₩500,000 budget"

  tab.click("Change the budget")
  expect tab.value("Budget") == "500,000"
  tab.type("Adult price in room 3", "")
  expect refusal(tab) == "With a budget, every room needs an adult price, and Small hall has none."
}
