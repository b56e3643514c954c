import test_tabs { css, open_tab, role }
import ./views/steps { open_sample, start_list, verdict }

with test_tabs

test "a new list has the parents and the baby, and is still there after a reload" {
  tab = start_list(baby: " Bom ")
  tab.reload()
  expect tab.texts(css("h1")) == ["Who comes to Bom's dol"]
  expect verdict(tab) == "Family meal: 3 people, 12 seats"
}

test "the sample starts as a family meal" {
  expect verdict(open_sample()) == "Family meal: 10 people, 12 seats"
}

test "a saved list that's damaged is reported" {
  tab = open_tab("/")
  tab.store(:local, "dol", `{"party":{"rooms":[]}}`)
  tab.reload()
  expect tab.is_visible("The list that was saved in this browser couldn't be read.")
  tab.click("Start our list")
  expect verdict(tab) == "Family meal: 3 people, 12 seats"
  expect tab.stored(:local, "dol.unread") == `{"party":{"rooms":[]}}`
}

test "every section fits a phone, which always shows the count, the room and the cost" {
  tab = open_sample()
  tab.resize(360, 740)
  for section in Section.all {
    tab.click(role(:tab, section.label))
    expect not tab.overflows_horizontally(css("html"))
  }

  expect not tab.overflows_horizontally(css("[role=tablist]"))
  expect tab.texts(css(".gist")) == ["10 people, Family meal ₩510,000"]
}
