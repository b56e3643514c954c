// Harder use than the page is likely to get.
import test_tabs { css, role }
import ./rules/fixtures { add_circle, party_of, tie }
import ./rules/party { CircleRule, HouseholdId, Party, Prices, Wish }
import ./views/steps { open_party, open_sample, set_budget, spending, verdict }

with test_tabs

// It has 450 people in ten circles. The first 45 households are a ring, of which one is essential.
fn large_party() -> Party {
  wishes = [Wish.if_space, :undecided, :if_obliged]
  var party = party_of(
    List.filled_by(150, n => (3, if n == 0 { Wish.essential } else { wishes[n % 3] })),
    rooms: [20, 135, 250, 500],
  )
  party.ties = List.filled_by(45, n => tie(n, (n + 1) % 45))
  for circle in 0..10 {
    add_circle(
      edit party,
      CircleRule.all[circle % 3],
      List.filled_by(15, n => (circle * 15 + n, 0)),
    )
  }

  party
}

test "a very large party can be interviewed" {
  set_time_limit(120s)
  tab = open_party(large_party())
  for _ in 0..5 { tab.click(css(".choice:last-child button")) }
  tab.click(role(:tab, "One more?"))
  expect verdict(tab) == "Room for 135: 135 people, 135 seats"
}

test "a very large party can be interviewed on a budget" {
  set_time_limit(120s)
  var party = large_party()
  for edit room in party.rooms {
    room.prices = Prices { adult: 50_000, fee: room.seats * 1000 }
  }

  party.budget = 9_000_000
  tab = open_party(party)
  for _ in 0..5 { tab.click(css(".choice:last-child button")) }
  tab.click(role(:tab, "One more?"))
  expect verdict(tab) == "Room for 135: 135 people, 135 seats"
  expect spending(tab) == "₩6,885,000 ₩2,115,000 left of your ₩9,000,000 budget"
}

test "a ring of 45 households comes off a very large party together" {
  set_time_limit(120s)
  var party = large_party()
  party.ties = List.filled_by(45, n => tie(n + 1, (n + 1) % 45 + 1))
  party.circles.retain((_, circle) => circle.rule != :all_or_none)
  party.household(HouseholdId(1)).wish = :essential
  tab = open_party(party)
  tab.click(role(:tab, "Guest list"))
  tab.click("Take off House 1")
  expect tab.texts(css(".result, .leaving .tally"))
    == ["→ 18 people, Room for 20", "219 people would lose a seat"]
  tab.click(css("dialog .primary"))
  expect verdict(tab) == "Room for 20: 18 people, 20 seats"
}

test "clicking and typing at random breaks nothing" {
  set_time_limit(120s)
  tab = open_sample()
  if each(false, true) { set_budget(tab, "600,000") }
  tab.click(role(:tab, each("People", "Interview", "Obligations", "One more?", "Guest list")))
  tab.run_random_steps(60)
}
