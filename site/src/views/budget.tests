import test_tabs { BrowserTab, css, role }
import ../rules/fixtures { party_of }
import ../rules/party { HouseholdId, Party, Prices, Room, Seats }
import ../rules/starts
import ./steps {
  answer, on_card, open_party, open_sample, press_room, room_button, set_budget, set_wish, spending,
  verdict,
}
import ./wording { won }

with test_tabs

fn sample_with_budget(typed: Str) -> BrowserTab {
  tab = open_sample()
  set_budget(tab, typed)
  tab
}

test "one won less turns an answer that brings the cousins into one that costs an aunt her seat" {
  set_time_limit(120s)
  tab = sample_with_budget("1,290,000")
  expect tab.texts(css(".choice"))[0] == "Yes, it does → 23 people, Private dining room ₩1,290,000"
  set_budget(tab, "1,289,999")
  expect tab.texts(css(".choice"))[0]
    == "Yes, it does → 7 people, Family meal ₩360,000 3 people would lose a seat Aunt Eunsook"
  answer(tab, "Yes, it does")
  expect verdict(tab) == "Family meal: 7 people, 12 seats"
  expect spending(tab) == "₩360,000 ₩929,999 left of your ₩1,289,999 budget"
  expect tab.texts(css(".remedy"))
    == ["₩1,290,000 would bring everyone above the line, in Private dining room."]
}

test "essential guests who cost more than the budget all stay, and the page says how far over" {
  set_time_limit(120s)
  tab = sample_with_budget("300,000")
  for _ in 0..2 {
    expect verdict(tab) == "Family meal: 7 people, 12 seats"
    expect spending(tab) == "₩360,000 ₩60,000 over your ₩300,000 budget"
    tab.reload()
  }

  // A yes would make Aunt Eunhee and the cousins essential, in Private dining room.
  (yes, no) = ("₩1,155,000 ₩855,000 over budget", "₩360,000 ₩60,000 over budget")
  expect tab.texts(css(".choice .cost")) == [yes, yes, no, no]
  expect tab.texts(css(".room .over"))
    == ["₩60,000", "₩725,000", "₩1,125,000", "₩2,700,000"].map(over => "{over} over budget")
  set_budget(tab, "")
  expect (verdict(tab), spending(tab)) == ("Family meal: 10 people, 12 seats", "₩510,000")
  expect tab.count(css(".over")) == 0
}

test "free seats stay empty if they'd cost too much, and exactly the budget isn't over" {
  set_time_limit(120s)
  tab = sample_with_budget("600,000")
  set_wish(tab, "Hana and Kevin", "If there's space")
  expect verdict(tab) == "Family meal: 10 people, 12 seats"
  expect spending(tab) == "₩510,000 ₩90,000 left of your ₩600,000 budget"

  tab.click(role(:tab, "People"))
  tab.click("Edit Hana and Kevin")
  tab.type("Age of person 2", "child")
  tab.click("Save")
  expect verdict(tab) == "Family meal: 12 people, 12 seats"
  expect spending(tab) == "₩600,000 ₩0 left of your ₩600,000 budget"
  expect tab.texts(css(".room:first-child .cost")) == ["₩600,000"]
}

test "a pick that's over budget takes those whom its minimum already pays for, and nobody else" {
  set_time_limit(120s)
  tab = sample_with_budget("600,000")
  set_wish(tab, "Dongwook", "If there's space")
  press_room(tab, 3)
  expect tab.is_visible("Your choice") and verdict(tab) == "Small hall: 8 people, 40 seats"
  expect spending(tab) == "₩1,425,000 ₩825,000 over your ₩600,000 budget"
  expect tab.count(css(`.guest[data-tip="Dongwook (Dongwook)"]`)) == 1
  expect tab.texts(css(".why, .remedy")) == [
    "This is the list that fits here. We'd recommend Family meal. It's the smallest room that holds the 10 people above your line within your budget.",
    "₩510,000 would bring everyone above the line, in Family meal. That's within your budget.",
  ]

  tab.click("Follow the recommendation")
  expect verdict(tab) == "Family meal: 11 people, 12 seats"
  expect spending(tab) == "₩570,000 ₩30,000 left of your ₩600,000 budget"
}

test "a double click picks the room that it began on, though the panel then says more" {
  set_time_limit(120s)
  tab = sample_with_budget("600,000")
  tab.resize(1280, 1200)
  expect tab.bounding_box(room_button(4)).height > 0.0
  tab.double_click(room_button(4))
  expect verdict(tab) == "Banquet hall: 7 people, 80 seats"
}

test "the largest amounts fit a small phone, in every section and in the rooms' form" {
  set_time_limit(120s)
  var party = starts.sample()
  for edit it in party.rooms {
    it.prices = Prices { adult: 100_000_000, fee: 100_000_000, minimum_adults: it.seats }
  }

  party.budget = each(1, 1_000_000_000_000)
  tab = open_party(party)
  tab.resize(320, 568)
  for section in ["Interview", "One more?", "Guest list"] {
    tab.click(role(:tab, section))
    expect not tab.overflows_horizontally(css("html"))
      and not tab.overflows_horizontally(css(".gist"))
  }

  tab.click("Change the budget")
  expect not tab.overflows_horizontally(css("dialog .fields"))
}

test "a card that would go over budget offers to raise it, which is one step for Undo" {
  set_time_limit(120s)
  tab = sample_with_budget("600,000")
  tab.click(role(:tab, "One more?"))
  parts = ":is(.effect, .money, button)"
  expect on_card(tab, "Dongwook", parts)
    == ["Makes 11, which still fits", "₩570,000 ₩60,000 more than now", "Invite"]
  expect on_card(tab, "Hana and Kevin", parts) == [
    "Makes 12, which still fits",
    "₩630,000 ₩30,000 over budget ₩120,000 more than now",
    "Raise the budget to ₩630,000 and invite",
  ]
  expect on_card(tab, "Sora's family", parts) == [
    "Makes 13, which needs Private dining room",
    "₩1,075,000 ₩475,000 over budget ₩565,000 more than now",
    "Raise the budget to ₩1,075,000 and invite",
  ]

  tab.click("Raise the budget to ₩1,075,000 and invite Sora's family")
  expect verdict(tab) == "Private dining room: 13 people, 24 seats"
  expect spending(tab) == "₩1,075,000 ₩0 left of your ₩1,075,000 budget"
  expect tab.has_text(css(".toast"), "Your budget is now ₩1,075,000.")
  tab.click("Undo")
  expect verdict(tab) == "Family meal: 10 people, 12 seats"
  expect spending(tab) == "₩510,000 ₩90,000 left of your ₩600,000 budget"

  tab.click("Invite Dongwook")
  expect spending(tab) == "₩570,000 ₩30,000 left of your ₩600,000 budget"
}

// Presses a button, and compares the panel with the cost that was shown and the button's own words.
fn press_and_compare(tab: BrowserTab, holder: Str, budget: Str) {
  shown = tab.texts(css("{holder} .cost > :first-child"))
  label = tab.texts(css("{holder} button"))[0]
  promised = label.strip_prefix("Raise the budget to ")?.strip_suffix(" and invite") else budget
  tab.click(css("{holder} button"))
  expect tab.texts(css(".spending strong")) == shown
  expect spending(tab).ends_with(" your {promised} budget")
  tab.click("Undo")
}

test "after an answer or an invitation, the cost is the one shown, and the budget is as it said" {
  set_time_limit(120s)
  budget = each(300_000, 1_100_000)
  var party = Party { ..starts.sample(), budget }
  for _, edit household in party.households {
    if household.wish == :undecided and household.members.size == 2 { household.wish = :if_space }
  }

  tab = open_party(party)
  (answers, shown) = (tab.count(css(".choice")), won(budget))
  for place in 1..=answers { press_and_compare(tab, ".choice:nth-child({place})", shown) }
  tab.click(role(:tab, "One more?"))
  cards = tab.count(css(".extra"))
  for place in 1..=cards { press_and_compare(tab, ".extra:nth-child({place})", shown) }
  expect answers > 1 and cards > 10
}

fn room(name: Str, seats: Seats, adult: Int) -> Room {
  Room { name, seats, prices: Prices { adult } }
}

// Mom, Dad and the baby, and the Lees, who are four adults and worth a bigger room.
fn with_the_lees(rooms: List<Room>) -> Party {
  var party = Party { ..starts.blank(""), rooms }
  lees = HouseholdId(1)
  party.households[lees] = party_of([(1, :essential), (4, :wanted)]).household(lees)
  party
}

test "a budget can recommend a larger room that's cheaper, and the panel says why" {
  set_time_limit(120s)
  tab = open_party(with_the_lees([
    room("Hotel", 10, 100_000), room("Buffet", 30, 40_000), room("Garden", 30, 35_000),
  ]))
  expect (verdict(tab), spending(tab)) == ("Hotel: 7 people, 10 seats", "₩600,000")

  set_budget(tab, "500,000")
  expect verdict(tab) == "Garden: 7 people, 30 seats"
  expect spending(tab) == "₩210,000 ₩290,000 left of your ₩500,000 budget"
  expect tab.texts(css(".why, .remedy")) == [
    "It's the smallest room that holds the 7 people above your line within your budget. Of those of its size that do as well, it's the cheapest for everyone above your line.",
  ]

  set_budget(tab, "50,000")
  expect verdict(tab) == "Garden: 3 people, 30 seats"
  expect spending(tab) == "₩70,000 ₩20,000 over your ₩50,000 budget"
  expect tab.texts(css(".why, .remedy")) == [
    "It seats your essential guests for the least, and no room seats them within your budget.",
    "₩210,000 would bring everyone above the line, in Garden.",
  ]
  expect tab.texts(css(".result"))
    == ["It's a dol for 3 people. Garden leaves out 4 people above your line, on your budget."]
}

test "the panel says what broke a tie, and gives no least budget if no room seats everyone" {
  cuts = "It cuts the fewest people above your line, of the rooms that seat your essential guests within your budget."
  over = "It seats your essential guests for the least, and no room seats them within your budget."
  flat = Prices { adult: 0, fee: 50 }
  (rooms, budget, why) = each<(List<Room>, Int, Text)>(
    ([room("B", 2, 1), room("A", 6, 1)], 9, cuts),
    ([room("B", 6, 1), room("A", 5, 2)], 9, "{cuts} Of those that do as well, it's the smallest."),
    (
      [room("A", 6, 1), room("B", 6, 1)],
      9,
      "{cuts} Another does just as well, but is listed later.",
    ),
    (
      [Room { name: "B", seats: 6, prices: flat }, Room { name: "A", seats: 7, prices: flat }],
      0,
      "{over} Of those that cost the same, it cuts the fewest above your line.",
    ),
  )
  tab = open_party(Party { ..with_the_lees(rooms), budget })
  expect tab.texts(css(".verdict h2, .why, .remedy")) == ["A", why]
}

test "a list that no room holds says how far over budget it is too" {
  party = Party {
    ..party_of([(21, :essential), (1, :wanted)]),
    rooms: [room("Hanok", 20, 100)],
    budget: 2000,
  }

  tab = open_party(party)
  expect spending(tab) == "₩2,100 at Hanok's prices ₩100 over your ₩2,000 budget"
  expect tab.count(css(".guest")) == 21 and tab.count(css(".remedy")) == 0
}
