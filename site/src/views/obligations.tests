import test_tabs { BrowserTab, css, role }
import ../rules/fixtures { add_circle, party_of, tie }
import ./steps { answer, choose_tie, open_party, open_sample, verdict }

with test_tabs

fn open_obligations() -> BrowserTab {
  tab = open_sample()
  tab.click(role(:tab, "Obligations"))
  tab
}

test "a ring of ties and an all-or-none circle are each drawn as a group" {
  tab = open_obligations()
  expect tab.texts(css(".group h3"))
    == ["Aunt Misook, Uncle Sangmin and Great-aunt Okja", "Cousins"]
  expect tab.texts(css(".group .size")) == ["6 people", "11 people"]
  expect tab.attribute(css("polygon"), "data-tip") == "Cousins"

  // The arrows go clockwise round the triangle, from its top.
  expect tab.count(css(".arrow")) == 3
  expect tab.attribute(css(".arrow:nth-of-type(2)"), "transform") == "translate(48 28) rotate(180)"
  expect tab.attribute(css(".arrow:nth-of-type(3)"), "transform") == "translate(-48 28) rotate(-60)"
}

test "a tie can be added and removed by hand, but not from a household to itself" {
  tab = open_obligations()
  choose_tie(tab, "Mom's parents", "Mom's parents")
  expect tab.is_disabled("Add tie")
  tab.type("means inviting", "Uncle Sangmin")
  tab.click("Add tie")
  expect tab.texts(css(".ties div")).last() == "Mom's parents brings Uncle Sangmin"
  expect tab.texts(css(".group .badge")) == ["On the list", "Not on the list"]
  expect verdict(tab) == "Private dining room: 16 people, 24 seats"

  tab.click("Remove the tie from Great-aunt Okja to Aunt Misook")
  expect tab.texts(css(".group h3")) == ["Cousins"]
  expect verdict(tab) == "Private dining room: 13 people, 24 seats"
}

test "ties that were ruled out can be asked about again" {
  tab = open_sample()
  answer(tab, "No, and nobody else does")
  expect tab.is_visible("How much do you want Aunt Eunhee there?")
  tab.click(role(:tab, "Obligations"))
  expect tab.has_text(css(".panel"), "You've ruled out 2 ties.")
  tab.click("Ask me again")
  tab.click(role(:tab, "Interview"))
  expect tab.is_visible("Does inviting Aunt Eunsook mean inviting Aunt Eunhee?")
}

test "\"nobody else\" leaves a stated tie, and one can still be added by hand" {
  var party = party_of([(1, :essential), (1, :if_obliged), (1, :if_obliged), (1, :if_obliged)])
  party.ties = [tie(2, 1)]
  add_circle(edit party, :pick_and_choose, [(0, 0), (1, 0)])
  add_circle(edit party, :pick_and_choose, [(1, 0), (2, 0)])
  expect open_party(party).texts(css(".choice strong")).last() == "No, it doesn't"

  add_circle(edit party, :undecided, [(1, 0), (3, 0)])
  tab = open_party(party)
  answer(tab, "No, and nobody else does")
  tab.click(role(:tab, "Obligations"))
  expect tab.texts(css(".ties div")) == ["House 2 brings House 1"]
  expect tab.has_text(css(".panel"), "You've ruled out 2 ties.")

  choose_tie(tab, "House 0", "House 1")
  tab.click("Add tie")
  expect verdict(tab) == "Room for 10: 2 people, 10 seats"
  expect tab.has_text(css(".panel"), "You've ruled out 1 tie.")
}
