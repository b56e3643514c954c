import test_tabs { BrowserTab, css, open_tab, role }
import ../rules/fixtures { Few, Sketch, party_of, tie }
import ../rules/party { Party, Prices, Wish }
import ./steps { answer, on_card, open_party, open_sample, seated, tally, verdict }

with test_tabs

fn open_extras(party: Party) -> BrowserTab {
  tab = open_party(party)
  tab.click(role(:tab, "One more?"))
  tab
}

// The sample family, after an interview in which nobody was worth a bigger room.
fn open_cautious_sample() -> BrowserTab {
  replies = ["Only if there's space", "No, it doesn't", "No, we can pick and choose"]
  tab = open_sample()
  while replies.first_where(it => tab.is_visible(css(".choice strong", text: it))) is some(reply) {
    answer(tab, reply)
  }

  tab.click(role(:tab, "One more?"))
  tab
}

test "each invitation shows whom it adds and the room that takes, and does just that" {
  var party = party_of([(6, :essential), (1, :undecided), (4, :if_obliged), (15, :undecided)])
  party.ties = [tie(1, 2), tie(1, 0)]
  tab = open_extras(party)
  expect tab.texts(css(".added")) == ["+4", "+5", "+15"]
  expect tab.texts(css(".effect")) == [
    "Makes 10, which still fits",
    "Makes 11, which needs Room for 20",
    "Makes 21, which no room holds",
  ]
  expect tab.texts(css(".chain small")) == ["Comes with House 1"]

  tab.hover("Invite House 1")
  expect tab.count(css(".maybe")) == 5
  tab.click("Invite House 1")
  expect verdict(tab) == "Room for 20: 11 people, 20 seats"
  expect tab.texts(css(".added")) == ["+15"]
}

test "a card's total counts those who would get the bigger room's spare seats" {
  tab = open_cautious_sample()
  expect verdict(tab) == "Family meal: 11 people, 12 seats"
  expect on_card(tab, "Hana and Kevin", ".added") == ["+2"]
  expect on_card(tab, "Hana and Kevin", ".effect") == ["Makes 23, which needs Private dining room"]
  expect on_card(tab, "Hana and Kevin", ".tally") == ["10 people would join through spare seats"]
  expect on_card(tab, "Hana and Kevin", ".joining li")
    == ["Sora's family", "Director Han", "Minseok and Yuri", "Jiwoo's family"]
  tab.click("Invite Hana and Kevin")
  expect verdict(tab) == "Private dining room: 23 people, 24 seats"
}

test "a card's total leaves out those who would lose their seats" {
  var party = party_of([(3, :essential), (3, :if_space), (2, :if_space), (3, :undecided)])
  party.ties = [tie(2, 3)]
  tab = open_extras(party)
  expect verdict(tab) == "Room for 10: 6 people, 10 seats"
  expect on_card(tab, "House 3", ".added") == ["+3"]
  expect on_card(tab, "House 3", ".effect") == ["Makes 8, which still fits"]
  expect on_card(tab, "House 3", ".seat-changes")
    == ["2 people would join through spare seats House 2", "3 people would lose a seat House 1"]
  tab.click("Invite House 3")
  expect verdict(tab) == "Room for 10: 8 people, 10 seats"
}

test "a card says nothing of spare or lost seats when there are none" {
  tab = open_sample()
  tab.click(role(:tab, "One more?"))
  parts = ":is(.added, .effect, .seat-changes)"
  expect on_card(tab, "Dongwook", parts) == ["+1", "Makes 11, which still fits"]
  expect on_card(tab, "Aunt Eunhee", parts) == ["+13", "Makes 23, which needs Private dining room"]
}

test "a card gives the cost that it leads to, and the change from today's" {
  var party = party_of(
    [
      (4, :essential), (1, :undecided), (3, :undecided), (7, :undecided), (17, :undecided),
      (27, :undecided),
    ],
    rooms: [10, 20, 30],
  )
  party.rooms[0].prices = Prices { adult: 1000, minimum_adults: 5 }
  party.rooms[1].prices = Prices { adult: 100 }
  tab = open_extras(party)
  expect tab.count(css(".extra")) == 5
  expect tab.texts(css(".money"))
    == ["₩5,000 Same as now", "₩7,000 ₩2,000 more than now", "₩1,100 ₩3,900 less than now"]
}

test "a card gives no change if today's room has no prices" {
  var party = party_of([(4, :essential), (7, :undecided)])
  party.rooms[1].prices = Prices { adult: 100 }
  expect open_extras(party).texts(css(".money")) == ["₩1,100"]
}

test "a long list of names is folded, and opens within a phone's screen" {
  party =
    party_of(List.filled_by(9, n => if n == 0 { (10, Wish.essential) } else { (1, Wish.if_space) }))
  tab = open_extras(party)
  tab.resize(360, 740)
  expect on_card(tab, "House 1", ".tally") == ["7 people would join through spare seats"]
  expect on_card(tab, "House 1", "li").is_empty()
  tab.click(css(".extra:first-child summary"))
  expect on_card(tab, "House 1", "li") == [2, 3, 4, 5, 6, 7, 8].map(n => "House {n}")
  expect not tab.overflows_horizontally(css("html"))
}

test "after Invite, the list is exactly what the card said" (
  sketch: Sketch,
  room_choice: Few,
  card_choice: Few,
) {
  set_time_limit(120s)
  var party = sketch.party()
  party.picked_room = party.rooms.get(room_choice)?.name
  tab = open_extras(party)
  before = seated(tab, party)
  room_before = tab.texts(css(".verdict h2"))

  offered = tab.count(css(".extra button"))
  if offered == 0 { return }
  card = ".extra:nth-child({card_choice % offered + 1})"
  for fold in [css("{card} .joining summary"), css("{card} .leaving summary")] {
    if tab.is_visible(fold) { tab.click(fold) }
  }

  chain = tab.texts(css("{card} .chain strong"))
  brought = Set.of(if chain.is_empty() { tab.texts(css("{card} h3")) } else { chain })
  joining = Set.of(tab.texts(css("{card} .joining li")))
  leaving = Set.of(tab.texts(css("{card} .leaving li")))
  expect tab.texts(css("{card} .tally"))
    == tally(party, joining, "would join through spare seats")
      + tally(party, leaving, "would lose a seat")
  promise = tab.texts(css("{card} .effect"))

  tab.click(css("{card} button"))
  room = tab.texts(css(".verdict h2"))
  fit = if room == room_before { "still fits" } else { "needs {room[0]}" }
  expect promise == ["Makes {tab.count(css(".guest"))}, which {fit}"]
  after = seated(tab, party)
  expect after.has_all(brought)
  expect after.difference(before).difference(brought) == joining
  expect before.difference(after) == leaving
}

test "the parents are told if an invitation costs someone else their seat" {
  var party = party_of([(6, :essential), (3, :if_space), (9, :wanted), (5, :undecided)])
  party.picked_room = "Room for 10"
  tab = open_extras(party)
  tab.click("Invite House 3")
  expect tab.has_text(css(".toast"), "20 people, Room for 20. That took 3 people off the list.")
}

test "an invitation that still fits the picked room leaves it picked" {
  var party = party_of([(8, :essential), (4, :if_obliged), (15, :undecided)], rooms: [10, 20, 40])
  party.picked_room = "Room for 20"
  tab = open_extras(party)
  expect on_card(tab, "House 1", ".effect") == ["Makes 12, which still fits"]
  tab.click("Invite House 1")
  tab.click(role(:tab, "Interview"))
  answer(tab, "We'd book a bigger room for them")
  expect verdict(tab) == "Room for 20: 12 people, 20 seats"
}

test "there's nobody to add when everyone's invited" {
  expect open_extras(party_of([(3, :essential)]))
    .is_visible("Everyone you've listed is already invited.")
}

test "a card's outlines don't come back to the floor plan after its section was left" {
  tab = open_extras(party_of([(3, :essential), (4, :undecided)]))
  tab.hover("Invite House 1")
  expect tab.count(css(".maybe")) == 4
  tab.press_in(role(:tab, "One more?"), "left")
  tab.click(role(:tab, "One more?"))
  expect tab.count(css(".maybe")) == 0
}

test "a card's outlines go with it, whatever takes it away" {
  tab = open_extras(party_of([(3, :essential), (4, :undecided)]))
  saved = tab.stored(:local, "dol")
  tab.hover("Invite House 1")
  other = open_tab("/")
  for target in each<List<Text>>(
    ["Move House 1", role(:menuitemradio, "Essential")],
    [role(:tab, "People"), "Edit House 1", "Remove"],
    ["More", "Start over", "Clear everything"],
  ) {
    other.click(target)
  }

  tab.hover(css("h1"))
  tab.store(:local, "dol", saved)
  expect tab.is_visible("Invite House 1") and tab.count(css(".maybe")) == 0
}
