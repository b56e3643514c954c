import test_tabs { css, role }
import ../rules/fixtures { add_circle, party_of, tie }
import ./steps { listed, open_party, open_sample, press_room, spending, verdict }

with test_tabs

test "the list gives each household's strongest reason, and its copy gives none" {
  var party =
    party_of([(1, :if_space), (2, :essential), (1, :if_space), (1, :if_obliged), (1, :undecided)])
  party.ties = [tie(1, 2)]
  add_circle(edit party, :all_or_none, [(0, 0), (3, 0)])
  tab = open_party(party)
  tab.click(role(:tab, "Guest list"))
  expect tab.is_visible("4 invitations, 5 people, Room for 10")
  expect tab.count(css(".bill")) == 0
  expect tab.texts(css("td")).filter(text => not text.is_empty()) == [
    "House 1", "Person 1.0, Person 1.1", "Essential", "2", "Take off",
    "House 2", "Person 2.0", "Comes with House 1", "1", "Take off",
    "House 0", "Person 0.0", "If there's space", "1",
    "House 3", "Person 3.0", "Circle 0: all or none", "1", "Take off",
  ]

  tab.click("Copy the list")
  expect tab.copied() == """
    Guest list: 5 people, Room for 10

    House 0 (1): Person 0.0
    House 1 (2): Person 1.0, Person 1.1
    House 2 (1): Person 2.0
    House 3 (1): Person 3.0
    """
}

test "a list that no room holds still has every essential guest" {
  tab = open_party(party_of([(12, :essential), (9, :essential), (1, :wanted)]))
  tab.click(role(:tab, "Guest list"))
  expect tab.is_visible("2 invitations, 21 people, no room is big enough")
}

test "a household with several reasons is listed once, and one that the room cuts isn't sent" {
  var party =
    party_of([(2, :if_space), (1, :undecided), (3, :essential), (5, :wanted), (1, :if_obliged)])
  party.ties = [tie(2, 1), tie(1, 0), tie(0, 2), tie(3, 4)]
  add_circle(edit party, :all_or_none, [(0, 0), (0, 1), (2, 0)])
  party.picked_room = "Room for 10"
  tab = open_party(party)
  tab.click(role(:tab, "Guest list"))
  expect tab.texts(css("td")).filter(text => text.starts_with("House"))
    == ["House 2", "House 0", "House 1"]

  tab.click("Copy the list")
  expect tab.copied() == """
    Guest list: 6 people, Room for 10

    House 0 (2): Person 0.0, Person 0.1
    House 1 (1): Person 1.0
    House 2 (3): Person 2.0, Person 2.1, Person 2.2
    """
}

test "the bill has each item and any meals to reach the minimum, and the copy has no money or ages" {
  set_time_limit(120s)
  tab = open_sample()
  tab.click(role(:tab, "Guest list"))
  expect tab.texts(css(".bill :is(td, .total)")).filter(text => not text.is_empty()) == [
    "8 adults ₩60,000 each", "₩480,000",
    "1 child ₩30,000 each", "₩30,000",
    "1 baby", "Free",
    "Total ₩510,000",
  ]

  press_room(tab, 2)
  expect tab.texts(css(".bill :is(td, .total)")).filter(text => not text.is_empty()) == [
    "Fee",
    "₩200,000",
    "8 adults ₩55,000 each",
    "₩440,000",
    "7 more meals to reach the minimum ₩55,000 each",
    "₩385,000",
    "1 child ₩25,000 each",
    "₩25,000",
    "1 baby",
    "Free",
    "Total ₩1,050,000",
  ]

  tab.click("Copy the list")
  expect tab.copied() == """
    Guest list: 10 people, Private dining room

    Our family (3): Mom, Dad, Haneul
    Dad's parents (2): Soonja, Youngsoo
    Mom's parents (2): Myunghee, Sangchul
    Aunt Eunsook (3): Eunsook, Daeho, Yuna
    """
}

test "sorting the rows doesn't reorder the copy, and Take off takes the row that it's on" {
  set_time_limit(120s)
  tab = open_sample()
  tab.click(role(:tab, "Guest list"))
  tab.click(css("#guest-list th button", text: "Household"))
  expect listed(tab) == ["Aunt Eunsook", "Dad's parents", "Mom's parents", "Our family"]
  tab.click("Copy the list")
  copied = tab.copied() else panic("nothing was copied")
  expect copied.lines()[2..].map(line => Text(line.cut_text(" (").0))
    == ["Our family", "Dad's parents", "Mom's parents", "Aunt Eunsook"]

  tab.click(css(`#guest-list tr[aria-rowindex="2"] button`))
  tab.click(css("dialog .primary"))
  expect listed(tab) == ["Dad's parents", "Mom's parents", "Our family"]
  expect (verdict(tab), spending(tab)) == ("Family meal: 7 people, 12 seats", "₩360,000")
}
