import json
import test_tabs { css, open_tab, role }
import ./rules/fixtures { party_of }
import ./views/controls { Control, reach }
import ./views/steps { answer, open_sample, set_wish, verdict }

with test_tabs

test "a tab whose save once failed doesn't erase what another has saved since" {
  first = open_sample()
  first.set_storage_full(true)
  answer(first, "Yes, it does")
  first.set_storage_full(false)

  second = open_tab("/")
  set_wish(second, "Dongwook", "Essential")
  answer(first, "No, we can pick and choose")
  expect verdict(second) == "Family meal: 11 people, 12 seats"
  expect first.has_text(role(:alert), "Your changes couldn't be saved on this device.")
}

test "an answer that couldn't be saved is saved with the next" {
  tab = open_sample()
  tab.set_storage_full(true)
  answer(tab, "Yes, it does")
  tab.set_storage_full(false)
  answer(tab, "No, we can pick and choose")
  tab.reload()
  expect verdict(tab) == "Private dining room: 23 people, 24 seats"
}

test "a tab that has missed another's save shows that list, and doesn't save over it" {
  set_time_limit(120s)
  control = Control.all[each(0..Control.all.size)]
  tab = open_sample()
  answer(tab, "No, it doesn't")
  target = reach(tab, control)
  newer = json.encode(Saved { party: party_of([(17, :essential)]) })
  tab.store(:local, "dol", newer, is_heard: false)
  tab.click(target)

  expect tab.stored(:local, "dol") == newer
  expect verdict(tab) == "Room for 20: 17 people, 20 seats"
  expect tab.count(css(".toast")) == 1
  expect tab.has_text(css(".toast"), "The list has changed in another tab, so that wasn't done.")
  expect tab.count(css("dialog")) == Int(control == :save_form)
  expect tab.count(css(".toolbar button:disabled")) == 2
}
