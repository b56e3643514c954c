import test_tabs { BrowserTab, css, role }
import ../rules/fixtures { Few, add_circle, party_of, tie }
import ../rules/party { CircleRule, HouseholdId, Party, Wish }
import ./steps {
  answer, open_party, open_sample, seated, set_wish, start_list, tally, type_circle, verdict,
}

with test_tabs

fn asked(tab: BrowserTab) -> Text { tab.texts(css(".stake, #question")).join(": ") }

test "the first question shows who's at stake, and what each answer would do" {
  tab = open_sample()
  expect asked(tab) == "13 people at stake: Does inviting Aunt Eunsook mean inviting Aunt Eunhee?"
  expect tab.texts(css(".arrivals strong"))
    == ["Aunt Eunhee", "Cousin Jiho", "Cousin Seoyeon", "Cousin Hyunwoo", "Cousin Mina"]
  expect tab.texts(css(".arrivals small"))[..2]
    == ["Comes with Aunt Eunhee", "Cousins: all or none"]
  expect tab.is_visible("Recommended so far")
  expect tab.count(css(".maybe")) == 13 and tab.is_visible("13 in question")
  expect tab.texts(css(".choice small")) == [
    "→ 23 people, Private dining room", "→ 23 people, Private dining room",
    "Still 10 people", "Still 10 people",
  ]
  expect tab.texts(css(".choice .cost")) == ["₩1,290,000", "₩1,290,000", "₩510,000", "₩510,000"]
  answer(tab, "Yes, it does")
  expect verdict(tab) == "Private dining room: 23 people, 24 seats"
}

// The Parks have a spare seat, and the Lees are being asked about.
fn parks_and_lees(our_size: Int, lees_size: Int) -> Party {
  var party = party_of([(our_size, :essential), (3, :if_space), (lees_size, :undecided)])
  party.household(HouseholdId(1)).name = "The Parks"
  party.household(HouseholdId(2)).name = "The Lees"
  party
}

test "an answer that swaps one family for another names them, and doesn't say Still" {
  tab = open_party(parks_and_lees(7, 3))
  swap = "→ 10 people, Room for 10 3 people would lose a seat The Parks"
  expect tab.texts(css(".choice")) == [
    "They're essential {swap}",
    "We'd book a bigger room for them {swap}",
    "Only if there's space Still 10 people",
    "Only if we have to Still 10 people",
  ]
}

test "an answer names who'd lose a seat even though the total grows" {
  offered = open_party(parks_and_lees(4, 5)).texts(css(".choice"))
  expect offered[0]
    == "They're essential → 9 people, Room for 10 3 people would lose a seat The Parks"
  expect offered[2] == "Only if there's space Still 7 people"
}

test "an obligation names whom it pushes out too" {
  var party = party_of([(7, :essential), (3, :if_space), (3, :undecided)])
  add_circle(edit party, :undecided, [(0, 0), (2, 0)])
  expect open_party(party).texts(css(".choice")) == [
    "Yes, it's all or none → 10 people, Room for 10 3 people would lose a seat House 1",
    "No, we can pick and choose Still 10 people",
  ]
}

test "a long list of lost seats is folded, and opens on a phone without giving the answer" {
  tab = open_party(
    party_of([(4, :essential), (6, :undecided)] + List.filled(6, (1, Wish.if_space)))
  )
  tab.resize(360, 740)
  first = ".choice:first-child"
  expect tab.texts(css(first))
    == ["They're essential → 10 people, Room for 10 6 people would lose a seat"]
  tab.click(css("{first} summary"))
  expect tab.texts(css("{first} li")) == [2, 3, 4, 5, 6, 7].map(n => "House {n}")
  expect asked(tab) == "6 people at stake: How much do you want House 1 there?"
  expect tab.is_disabled("Undo") and not tab.overflows_horizontally(css("html"))
}

// Gives the answer in this place, and compares the floor plan with what the answer said.
fn give_and_compare(tab: BrowserTab, party: Party, place: Int) {
  choice = ".choice:nth-child({place})"
  if tab.is_visible(css("{choice} summary")) { tab.click(css("{choice} summary")) }
  named = Set.of(tab.texts(css("{choice} li")))
  expect tab.texts(css("{choice} .tally")) == tally(party, named, "would lose a seat")
  promise = tab.texts(css("{choice} small"))
  (before, room_before) = (seated(tab, party), tab.texts(css(".verdict h2"))[0])

  tab.click(css("{choice} strong"))
  (after, room) = (seated(tab, party), tab.texts(css(".verdict h2"))[0])
  total = people(tab.count(css(".guest")))
  expect before.difference(after) == named
  if (after, room) == (before, room_before) {
    expect promise == ["Still {total}"]
  } else {
    expect promise == ["→ {total}, {room.replace("No room", "no room")}"]
  }
}

// The rooms are tight, so that an answer often has to take someone's seat.
test "after any answer, the total, the room and who has lost a seat are what it said" (
  sizes: [Few; 7],
  rule: CircleRule,
  room_choice: Few,
  path: [u8; 3],
) {
  set_time_limit(120s)
  wishes = [Wish.essential, :wanted, :if_space, :if_space, :undecided, :undecided, :if_obliged]
  var party = party_of(List.filled_by(7, n => (sizes[n] % 4 + 1, wishes[n])), rooms: [5, 8, 12])
  party.ties = [tie(5, 6)]
  add_circle(edit party, rule, [(1, 0), (4, 0)])
  party.picked_room = party.rooms.get(room_choice)?.name
  tab = open_party(party)

  for turn in path {
    offered = tab.count(css(".choice"))
    if offered == 0 { return }
    for place in 1..=offered {
      give_and_compare(tab, party, place)
      tab.click("Undo")
    }

    tab.click(css(".choice:nth-child({Int(turn) % offered + 1}) strong"))
  }
}

test "a whole interview goes from the largest stakes to the smallest" {
  tab = open_sample()
  for (question, reply) in [
    ("13 people at stake: Does inviting Aunt Eunsook", "Yes, and the other way too"),
    ("10 people at stake: If you invite anyone from Mom's coworkers,", "Yes, it's all or none"),
    ("12 people at stake: If you invite anyone from College friends,", "Yes, it's all or none"),
    (
      "12 people at stake: How much do you want Mom's coworkers and College",
      "Only if there's space",
    ),
    ("10 people at stake: If you invite anyone from Baby class,", "No, we can pick and choose"),
    ("10 people at stake: How much do you want Baby class there?", "Only if we have to"),
    ("6 people at stake: If you invite anyone from Mom's side,", "Yes, it's all or none"),
  ] {
    expect asked(tab).starts_with(question)
    answer(tab, reply)
  }

  // The twelve coworkers and friends are one too many for the eleven spare seats.
  expect asked(tab) == "2 people at stake: How much do you want Director Han there?"
  answer(tab, "We'd book a bigger room for them")
  expect asked(tab) == "You've drawn your line"
  expect verdict(tab) == "Small hall: 31 people, 40 seats"
  expect tab.is_visible("It's a dol for 31 people. Small hall has a seat for everyone.")
  tab.click("See the guest list")
  expect tab.is_visible("13 invitations, 31 people, Small hall")
}

test "\"nobody else\" covers a household that joins the list later, and \"No\" covers one pair" {
  (reply, last) = each(
    ("No, and nobody else does", "You've drawn your line"),
    ("No, it doesn't", "1 person at stake: Does inviting Chan mean inviting Bo?"),
  )
  var party = party_of([(3, :essential), (1, :wanted), (1, :if_obliged), (1, :undecided)])
  for index, name in ["Ara", "Bo", "Chan"] { party.household(HouseholdId(index + 1)).name = name }
  add_circle(edit party, :pick_and_choose, [(1, 0), (2, 0), (3, 0)])
  tab = open_party(party)
  expect asked(tab) == "1 person at stake: Does inviting Ara mean inviting Bo?"
  answer(tab, reply)
  tab.reload()
  expect asked(tab) == "1 person at stake: Does inviting Ara mean inviting Chan?"
  answer(tab, "No, it doesn't")
  expect asked(tab) == "1 person at stake: How much do you want Chan there?"
  answer(tab, "We'd book a bigger room for them")
  expect asked(tab) == last
}

test "wanting every second coworker takes two questions each" {
  set_time_limit(120s)
  count = each(10, 20)
  tab = start_list()
  type_circle(tab, "Office", List.filled_by(count, n => "Coworker {n + 1}").join("\n"))
  tab.type("If you invite one of them", "pick_and_choose")
  tab.click("Save")
  tab.click(role(:tab, "Interview"))
  answer(tab, "It depends on the household")

  var given = 1
  while tab.count(css(".choice")) > 0 {
    if any n in 0..count / 2 { asked(tab).ends_with("want Coworker {2 * n + 1} there?") } {
      answer(tab, "We'd book a bigger room for them")
    } else {
      // The last answer is "Only if we have to", or the widest no.
      tab.click(css(".choice:last-child strong"))
    }

    given += 1
  }

  expect given <= 2 * count
  expect tab.count(css(".guest")) == 3 + count / 2
}

test "a question that's put off comes back after the others" {
  tab = open_sample()
  first = asked(tab)
  var seen = List<Text>()
  while not seen.has(asked(tab)) {
    seen.push(asked(tab))
    tab.click("Ask me later")
  }

  expect asked(tab) == first
  expect tab.texts(css(".question footer small"))[0].starts_with("{seen.size} open questions.")
}

test "a double click answers one question" {
  tab = open_sample()
  answer(tab, "Yes, it does")
  tab.double_click(css(".choice strong", text: "Yes, it's all or none"))
  expect asked(tab).contains("College friends, must you")
}

test "a tie only goes both ways if the answer says so" {
  (reply, group_count) = each(("Yes, it does", 2), ("Yes, and the other way too", 3))
  tab = open_sample()
  answer(tab, reply)
  tab.click(role(:tab, "Obligations"))
  expect tab.count(css(".group")) == group_count
}

test "each wish puts a household in its own band" {
  (reply, band) = each(
    ("They're essential", "essential"),
    ("We'd book a bigger room for them", "wanted"),
    ("Only if there's space", "if_space"),
    ("Only if we have to", "if_obliged"),
  )
  tab = open_sample()
  answer(tab, "No, it doesn't")
  answer(tab, reply)
  expect tab.texts(css("[data-wish={band}] .name")).has("Aunt Eunhee")
}

test "the interview doesn't end with a seat for everyone when the room cuts a wanted family" {
  tab = open_party(party_of([(18, :essential), (6, :wanted)]))
  expect tab.texts(css(".result"))
    == ["It's a dol for 18 people. Room for 20 leaves out 6 people above your line."]
}

test "a picked room's last word counts a cut family and whom it brings" {
  var party = party_of([(2, :essential), (5, :wanted), (1, :if_obliged)], rooms: [7, 12])
  (party.ties, party.picked_room) = ([tie(1, 2)], "Room for 7")
  expect open_party(party).texts(css(".result"))
    == ["It's a dol for 2 people. Room for 7 leaves out 6 people above your line."]
}

test "the last word counts those above the line who have no seat, in any room" (
  sizes: [Few; 5],
  room_choice: Few,
) {
  set_time_limit(120s)
  wishes = [Wish.essential, :wanted, :wanted, :if_obliged, :if_space]
  var party = party_of(List.filled_by(5, n => (sizes[n] + 1, wishes[n])), rooms: [7, 12, 18])
  party.ties = [tie(2, 3)]
  party.picked_room = party.rooms.get(room_choice)?.name
  tab = open_party(party)

  unseated =
    [0, 1, 2, 3].sum(n => sizes[n] + 1 - tab.count(css(".guest[data-tip$=\"(House {n})\"]")))
  ending = if unseated == 0 {
    "has a seat for everyone."
  } else {
    "leaves out {people(unseated)} above your line."
  }

  expect tab.has_text(css(".result"), ending)
}

test "an answer about the rest of a circle leaves a wish that was already given" {
  set_time_limit(120s)
  tab = start_list()
  type_circle(tab, "Friends", "Ara\nBo\nChan\nDami")
  tab.type("If you invite one of them", "pick_and_choose")
  tab.click("Save")
  tab.click(role(:tab, "Interview"))
  expect asked(tab) == "4 people at stake: How much do you want Friends there?"
  set_wish(tab, "Ara", "Only if we have to")
  expect asked(tab) == "3 people at stake: How much do you want the rest of Friends there?"
  answer(tab, "We'd book a bigger room for them")
  expect verdict(tab) == "Family meal: 6 people, 12 seats"
  expect tab.texts(css("[data-wish=if_obliged] .name")) == ["Ara"]
  expect asked(tab) == "1 person at stake: Does inviting Bo mean inviting Ara?"
}
