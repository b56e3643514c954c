// Steps that the page tests share.
import json
import test_tabs { BrowserTab, css, open_blank_tab, open_tab, role, wait }
import ../rules/party { Party }
import ./wording { people }

pub fn start_list(baby: Str = "") -> BrowserTab {
  tab = open_tab("/")
  tab.type("Baby's name", baby)
  tab.click("Start our list")
  tab
}

pub fn open_sample() -> BrowserTab {
  tab = open_tab("/")
  tab.click("Try a sample family")
  tab
}

pub fn open_party(party: Party) -> BrowserTab {
  tab = open_blank_tab()
  tab.store(:local, "dol", "\{\"party\":{json.encode(party)}}")
  tab.visit("/")
  tab
}

pub fn open_file(party: Party) -> BrowserTab {
  tab = open_tab("/")
  tab.add_file("dol.json", "application/json", json.encode(party).bytes)
  tab.drop_files(css("h1"), ["dol.json"])
  wait(1s)
  tab
}

// The room and its numbers, as in "Family meal: 10 people, 12 seats".
pub fn verdict(tab: BrowserTab) -> Text {
  tab.texts(css(".verdict h2, .verdict .count")).join(": ")
}

pub fn answer(tab: BrowserTab, label: Str) { tab.click(css(".choice strong", text: label)) }

// The households that the floor plan has given seats to.
pub fn seated(tab: BrowserTab, party: Party) -> Set<Text> {
  names = party.households.map((_, household) => copy household.name)
  Set.of(names.filter(name => tab.count(css(".guest[data-tip$=\"({name})\"]")) > 0))
}

// What a card or an answer has to say of these households, which is nothing if there are none.
pub fn tally(party: Party, names: Set<Text>, words: Str) -> List<Text> {
  size = party.households.values().filter(it => names.has(it.name)).sum(it => it.members.size)
  if size == 0 { [] } else { ["{people(size)} {words}"] }
}

// What the panel says of the cost, and of the budget if there's one.
pub fn spending(tab: BrowserTab) -> Text { tab.texts(css(".spending")).join("") }

pub fn set_budget(tab: BrowserTab, typed: Str) {
  tab.click(css("button.budget"))
  tab.type("Budget", typed)
  tab.click("Save")
}

// The Interview section has to be showing.
pub fn set_wish(tab: BrowserTab, household: Str, wish: Str) {
  tab.click("Move {household}")
  tab.click(role(:menuitemradio, wish))
}

// The panel's rooms are in order of size, and the smallest is in place 1.
pub fn room_button(place: Int) -> Text { css(".room:nth-child({place})") }

pub fn press_room(tab: BrowserTab, place: Int) { tab.click(room_button(place)) }

// The Obligations section has to be showing. This leaves "Add tie" to be pressed.
pub fn choose_tie(tab: BrowserTab, from: Str, to: Str) {
  tab.type("Inviting", from)
  tab.type("means inviting", to)
}

// The People section has to be showing. This leaves the form open.
pub fn type_circle(tab: BrowserTab, name: Str, lines: Str) {
  tab.click("Add a circle")
  tab.type("Name of the circle", name)
  tab.type(css("textarea"), lines)
}

// Reads a part of the card whose button invites `name`, whether or not it raises the budget too.
pub fn on_card(tab: BrowserTab, name: Str, part: Str) -> List<Text> {
  button = ":is([aria-label=\"Invite {name}\"], [aria-label$=\" and invite {name}\"])"
  tab.texts(css(".extra:has({button}) {part}"))
}

// The households on the guest list, in the order shown.
pub fn listed(tab: BrowserTab) -> List<Text> {
  tab.texts(css("[aria-label=\"Guest list\"] td:first-child"))
}
