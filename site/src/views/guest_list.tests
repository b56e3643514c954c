import test_tabs { css, role }
import ../rules/fixtures { add_circle, party_of, tie }
import ./steps { open_party }

with test_tabs

test "the list gives each household's strongest reason, and its copy gives none" {
  var party =
    party_of([(1, :if_space), (2, :essential), (1, :if_space), (1, :if_obliged), (1, :undecided)])
  party.ties = [tie(1, 2)]
  add_circle(edit party, :all_or_none, [(0, 0), (3, 0)])
  tab = open_party(party)
  tab.click(role(:tab, "Guest list"))
  expect tab.is_visible("4 invitations, 5 people, Room for 10")
  expect tab.texts(css("td")).filter(text => not text.is_empty()) == [
    "House 1", "Person 1.0, Person 1.1", "Essential", "2",
    "House 2", "Person 2.0", "Comes with House 1", "1",
    "House 0", "Person 0.0", "If there's space", "1",
    "House 3", "Person 3.0", "Circle 0: all or none", "1",
  ]

  tab.click("Copy the list")
  expect tab.copied() == """
    Guest list: 5 people, Room for 10

    House 0 (1): Person 0.0
    House 1 (2): Person 1.0, Person 1.1
    House 2 (1): Person 2.0
    House 3 (1): Person 3.0
    """
}

test "a list that no room holds still has every essential guest" {
  tab = open_party(party_of([(12, :essential), (9, :essential), (1, :wanted)]))
  tab.click(role(:tab, "Guest list"))
  expect tab.is_visible("2 invitations, 21 people, no room is big enough")
}

test "a household with several reasons is listed once, and one that the room cuts isn't sent" {
  var party =
    party_of([(2, :if_space), (1, :undecided), (3, :essential), (5, :wanted), (1, :if_obliged)])
  party.ties = [tie(2, 1), tie(1, 0), tie(0, 2), tie(3, 4)]
  add_circle(edit party, :all_or_none, [(0, 0), (0, 1), (2, 0)])
  party.chosen_room = "Room for 10"
  tab = open_party(party)
  tab.click(role(:tab, "Guest list"))
  expect tab.texts(css("td")).filter(text => text.starts_with("House"))
    == ["House 2", "House 0", "House 1"]

  tab.click("Copy the list")
  expect tab.copied() == """
    Guest list: 6 people, Room for 10

    House 0 (2): Person 0.0, Person 0.1
    House 1 (1): Person 1.0
    House 2 (3): Person 2.0, Person 2.1, Person 2.2
    """
}
