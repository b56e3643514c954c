import test_tabs { css, open_tab, role }
import ./views/steps { answer, open_sample, verdict }

with test_tabs

test "a tab whose save once failed doesn't erase what another has saved since" {
  first = open_sample()
  first.set_storage_full(true)
  answer(first, "Yes, it does")
  first.set_storage_full(false)

  second = open_tab("/")
  second.click("Move Dongwook")
  second.click(role(:menuitemradio, "Essential"))
  answer(first, "No, we can pick and choose")
  expect verdict(second) == "Family meal: 11 people, 12 seats"
  expect first.has_text(role(:alert), "Your changes couldn't be saved on this device.")
}
