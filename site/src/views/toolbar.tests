import test_tabs { css, open_tab, wait }
import ./steps { answer, open_sample, verdict }

with test_tabs

const at_first = "Family meal: 10 people, 12 seats"
const with_cousins = "Private dining room: 23 people, 24 seats"

test "an answer can be undone and redone" {
  tab = open_sample()
  expect tab.is_disabled("Undo")
  answer(tab, "Yes, it does")
  tab.click("Undo")
  expect verdict(tab) == at_first
  tab.click("Redo")
  tab.reload()
  expect verdict(tab) == with_cousins
}

test "two tabs take turns at one interview, and neither can undo the other's answer" {
  first = open_sample()
  second = open_tab("/")
  answer(first, "Yes, it does")
  answer(second, "Yes, it's all or none")
  expect first.is_disabled("Undo") and second.is_enabled("Undo")
  expect verdict(second) == with_cousins and first.has_text(css("#question"), "College friends")
}

test "starting over asks first" {
  tab = open_sample()
  for reply in ["Cancel", "Clear everything"] {
    expect verdict(tab) == at_first
    tab.click("More")
    tab.click("Start over")
    tab.click(reply)
  }

  expect tab.is_visible("Start our list")
}

test "a saved file opens in another browser, and any other file is refused" {
  tab = open_sample()
  answer(tab, "Yes, it does")
  tab.click("More")
  tab.click("Save to a file")

  phone = open_tab("/", browser: "phone")
  phone.add_file("other.json", "application/json", `{"name":"x"}`.bytes)
  phone.add_file("dol.json", "application/json", tab.downloads()[0].body)
  phone.drop_files(css("h1"), ["other.json"])
  wait(1s)
  expect phone.has_text(css(".toast"), "That file isn't a list that was saved from this page.")
  phone.drop_files(css("h1"), ["dol.json"])
  expect verdict(phone) == with_cousins
}

test "leaving the sample forgets which of its questions were put off" {
  tab = open_sample()
  tab.click("Ask me later")
  tab.click("Start your own list")
  tab.click("Clear everything")
  tab.click("Try a sample family")
  expect tab.is_visible("Does inviting Aunt Eunsook mean inviting Aunt Eunhee?")
}

test "the baby's name can be corrected" {
  tab = open_sample()
  tab.click("More")
  tab.click("Change the baby's name")
  tab.type("Baby's name", "하늘")
  tab.click("Save")
  expect tab.texts(css("h1")) == ["Who comes to 하늘's dol"]
}
