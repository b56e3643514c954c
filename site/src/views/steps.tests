// Steps that the page tests share.
import json
import test_tabs { BrowserTab, css, open_blank_tab, open_tab, wait }
import ../rules/party { Party }
import ./wording { people }

pub fn open_sample() -> BrowserTab {
  tab = open_tab("/")
  tab.click("Try a sample family")
  tab
}

pub fn open_party(party: Party) -> BrowserTab {
  tab = open_blank_tab()
  tab.store(:local, "dol", "\{\"party\":{json.encode(party)}}")
  tab.visit("/")
  tab
}

pub fn open_file(party: Party) -> BrowserTab {
  tab = open_tab("/")
  tab.add_file("dol.json", "application/json", json.encode(party).bytes)
  tab.drop_files(css("h1"), ["dol.json"])
  wait(1s)
  tab
}

// The room and its numbers, as in "Family meal: 10 people, 12 seats".
pub fn verdict(tab: BrowserTab) -> Text {
  tab.texts(css(".verdict h2, .verdict .count")).join(": ")
}

pub fn answer(tab: BrowserTab, label: Str) { tab.click(css(".choice strong", text: label)) }

// The households that the floor plan has given seats to.
pub fn seated(tab: BrowserTab, party: Party) -> Set<Text> {
  names = party.households.map((_, household) => copy household.name)
  Set.of(names.filter(name => tab.count(css(".guest[data-tip$=\"({name})\"]")) > 0))
}

// What a card or an answer has to say of these households, which is nothing if there are none.
pub fn tally(party: Party, names: Set<Text>, words: Str) -> List<Text> {
  size = party.households.values().filter(it => names.has(it.name)).sum(it => it.members.size)
  if size == 0 { [] } else { ["{people(size)} {words}"] }
}

// What the panel says of the cost, and of the budget if there's one.
pub fn spending(tab: BrowserTab) -> Text { tab.texts(css(".spending")).join("") }

pub fn set_budget(tab: BrowserTab, typed: Str) {
  tab.click(css("button.budget"))
  tab.type("Budget", typed)
  tab.click("Save")
}
