import test_tabs { css }
import ../rules/fixtures { add_circle, party_of }
import ./steps { open_party, open_sample }

with test_tabs

test "the plan has each seat, and a dot for each guest" {
  tab = open_sample()
  expect tab.count(css(".seat")) == 12 and tab.count(css(".guest")) == 10
  expect tab.count(css(`.guest[data-tip="Yuna (Aunt Eunsook)"]`)) == 1
}

test "essential guests who have no seat are still drawn" {
  tab = open_party(party_of([(23, :essential)]))
  expect tab.count(css(".seat")) == 20 and tab.count(css(".guest")) == 23
}

test "someone in two circles is one dot with both colors" {
  var party = party_of([(1, :essential)])
  add_circle(edit party, :all_or_none, [(0, 0)])
  add_circle(edit party, :all_or_none, [(0, 0)])
  tab = open_party(party)
  expect tab.count(css(".guest")) == 1
  expect tab.attribute(css(".guest .core"), "data-color") == "1"
  expect tab.attribute(css(".guest .ring"), "data-color") == "2"
}
