import test_tabs { css, role, wait }
import ./steps { answer, open_sample, set_wish, verdict }

with test_tabs

test "households that are obliged rise to the band of the one that brings them" {
  tab = open_sample()
  expect tab.texts(css(".band small")) == ["7 people", "3 people", "41 people"]
  answer(tab, "Yes, it does")
  expect tab.texts(css(".band small")) == ["7 people", "16 people", "28 people"]
  expect tab.is_visible("23 people above the line")
  expect tab.texts(css("[data-wish=wanted] .name"))[..3]
    == ["Aunt Eunsook", "Aunt Eunhee", "Cousin Jiho"]
  expect tab.count(css(".obliged")) == 5
}

test "moving one household of a ring across the line moves the ring" {
  tab = open_sample()
  set_wish(tab, "Great-aunt Okja", "Essential")
  expect tab.texts(css("[data-wish=essential] .name"))[3..]
    == ["Aunt Misook", "Uncle Sangmin", "Great-aunt Okja"]
  expect verdict(tab) == "Private dining room: 16 people, 24 seats"
  expect tab.is_focused("Move Great-aunt Okja")
}

test "the keyboard can find out what a household's link means, as the pointer can" {
  tab = open_sample()
  answer(tab, "Yes, it does")
  tab.press_in("Move Aunt Eunsook", "tab")
  wait(1s)
  expect tab.is_focused("Move Aunt Eunhee")
  expect tab.texts(role(:tooltip)) == ["Here because of an obligation"]
  tab.press("shift+tab")
  wait(1s)
  expect tab.texts(role(:tooltip)).is_empty()
}
