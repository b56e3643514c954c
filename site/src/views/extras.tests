import test_tabs { BrowserTab, css, role }
import ../rules/fixtures { party_of, tie }
import ../rules/party { Party }
import ./steps { open_party, verdict }

with test_tabs

fn open_extras(party: Party) -> BrowserTab {
  tab = open_party(party)
  tab.click(role(:tab, "One more?"))
  tab
}

test "each invitation shows whom it adds and the room that takes, and does just that" {
  var party = party_of([(6, :essential), (1, :undecided), (4, :if_obliged), (15, :undecided)])
  party.ties = [tie(1, 2), tie(1, 0)]
  tab = open_extras(party)
  expect tab.texts(css(".added")) == ["+4", "+5", "+15"]
  expect tab.texts(css(".effect")) == [
    "Makes 10, which still fits",
    "Makes 11, which needs Room for 20",
    "Makes 21, which no room holds",
  ]
  expect tab.texts(css(".chain small")) == ["Comes with House 1"]

  tab.hover("Invite House 1")
  expect tab.count(css(".maybe")) == 5
  tab.click("Invite House 1")
  expect verdict(tab) == "Room for 20: 11 people, 20 seats"
  expect tab.texts(css(".added")) == ["+15"]
}

test "the parents are told if an invitation costs someone else their seat" {
  var party = party_of([(6, :essential), (3, :if_space), (9, :wanted), (5, :undecided)])
  party.chosen_room = "Room for 10"
  tab = open_extras(party)
  tab.click("Invite House 3")
  expect tab.has_text(css(".toast"), "20 people, Room for 20. That took 3 people off the list.")
}

test "there's nobody to add when everyone's invited" {
  expect open_extras(party_of([(3, :essential)]))
    .is_visible("Everyone you've listed is already invited.")
}
