// The page with a budget, in the sample.
import test_tabs { BrowserTab, css, role }
import ./steps { answer, open_sample, set_budget, spending, verdict }

with test_tabs

fn sample_with_budget(typed: Str) -> BrowserTab {
  tab = open_sample()
  set_budget(tab, typed)
  tab
}

fn hope_for(tab: BrowserTab, household: Str) {
  tab.click("Move {household}")
  tab.click(role(:menuitemradio, "If there's space"))
}

test "one won less turns an answer that brings the cousins into one that costs an aunt her seat" {
  set_time_limit(120s)
  tab = sample_with_budget("1,290,000")
  expect tab.texts(css(".choice"))[0] == "Yes, it does → 23 people, Private dining room ₩1,290,000"
  set_budget(tab, "1,289,999")
  expect tab.texts(css(".choice"))[0]
    == "Yes, it does → 7 people, Family meal ₩360,000 3 people would lose a seat Aunt Eunsook"
  answer(tab, "Yes, it does")
  expect verdict(tab) == "Family meal: 7 people, 12 seats"
  expect spending(tab) == "₩360,000 ₩929,999 left of your ₩1,289,999 budget"
}

test "essential guests who cost more than the budget all stay, and the page says how far over" {
  set_time_limit(120s)
  tab = sample_with_budget("300,000")
  for _ in 0..2 {
    expect verdict(tab) == "Family meal: 7 people, 12 seats"
    expect spending(tab) == "₩360,000 ₩60,000 over your ₩300,000 budget"
    tab.reload()
  }

  // A yes would make Aunt Eunhee and the cousins essential, in Private dining room.
  (yes, no) = ("₩1,155,000 ₩855,000 over budget", "₩360,000 ₩60,000 over budget")
  expect tab.texts(css(".choice .cost")) == [yes, yes, no]
  expect tab.texts(css(".room .over"))
    == ["₩60,000", "₩725,000", "₩1,125,000", "₩2,700,000"].map(over => "{over} over budget")
  set_budget(tab, "")
  expect (verdict(tab), spending(tab)) == ("Family meal: 10 people, 12 seats", "₩510,000")
  expect tab.count(css(".over")) == 0
}

test "free seats stay empty if they'd cost too much, and exactly the budget isn't over" {
  set_time_limit(120s)
  tab = sample_with_budget("600,000")
  hope_for(tab, "Hana and Kevin")
  expect verdict(tab) == "Family meal: 10 people, 12 seats"
  expect spending(tab) == "₩510,000 ₩90,000 left of your ₩600,000 budget"

  tab.click(role(:tab, "People"))
  tab.click("Edit Hana and Kevin")
  tab.type("Age of person 2", "child")
  tab.click("Save")
  expect verdict(tab) == "Family meal: 12 people, 12 seats"
  expect spending(tab) == "₩600,000 ₩0 left of your ₩600,000 budget"
  expect tab.texts(css(".room:first-child .cost")) == ["₩600,000"]
}

test "a pick that's over budget takes those whom its minimum already pays for, and nobody else" {
  set_time_limit(120s)
  tab = sample_with_budget("600,000")
  hope_for(tab, "Dongwook")
  tab.click(css(".room:nth-child(3)"))
  expect tab.is_visible("Your choice") and verdict(tab) == "Small hall: 8 people, 40 seats"
  expect spending(tab) == "₩1,425,000 ₩825,000 over your ₩600,000 budget"
  expect tab.count(css(`.guest[data-tip="Dongwook (Dongwook)"]`)) == 1

  tab.click("Follow the recommendation")
  expect verdict(tab) == "Family meal: 11 people, 12 seats"
  expect spending(tab) == "₩570,000 ₩30,000 left of your ₩600,000 budget"
}
