import test_tabs { css, open_tab, role }
import ./views/steps { answer, open_sample, start_list, type_circle, verdict }

with test_tabs

test "a new list has the parents and the baby, and is still there after a reload" {
  tab = start_list(baby: " Bom ")
  tab.reload()
  expect tab.texts(css("h1")) == ["Who comes to Bom's dol"]
  expect verdict(tab) == "Family meal: 3 people, 12 seats"
}

test "the sample starts as a family meal" {
  expect verdict(open_sample()) == "Family meal: 10 people, 12 seats"
}

test "a saved list that's damaged is reported" {
  tab = open_tab("/")
  tab.store(:local, "dol", `{"party":{"rooms":[]}}`)
  tab.reload()
  expect tab.is_visible("The list that was saved in this browser couldn't be read.")
  tab.click("Start our list")
  expect verdict(tab) == "Family meal: 3 people, 12 seats"
  expect tab.stored(:local, "dol.unread") == `{"party":{"rooms":[]}}`
}

test "every section fits a phone, which always shows the count, the room and the cost" {
  tab = open_sample()
  tab.resize(360, 740)
  for section in Section.all {
    tab.click(role(:tab, section.label))
    expect not tab.overflows_horizontally(css("html"))
  }

  expect not tab.overflows_horizontally(css("[role=tablist]"))
  expect tab.texts(css(".gist")) == ["10 people, Family meal ₩510,000"]
}

test "README.md's example runs as shown" {
  set_time_limit(120s)
  tab = start_list(baby: "Bom")
  lines = """
    Grandparents: Soonja, Youngsoo
    Aunt Eunsook: Eunsook, Daeho, Yuna (child)
    Aunt Eunhee: Eunhee, Jaesuk, Jiho, Nari, Doyun (child)
    """
  type_circle(tab, "Dad's side", lines)
  tab.click("Save")
  tab.click(role(:tab, "Interview"))
  for (question, reply, panel) in [
    (
      "If you invite anyone from Dad's side, must you invite them all?",
      "No, we can pick and choose",
      "Family meal: 3 people",
    ),
    (
      "How much do you want Dad's side there?",
      "It depends on the household",
      "Family meal: 3 people",
    ),
    ("How much do you want Aunt Eunhee there?", "Only if we have to", "Family meal: 3 people"),
    (
      "How much do you want Aunt Eunsook there?",
      "We'd book a bigger room for them",
      "Family meal: 6 people",
    ),
    (
      "Does inviting Aunt Eunsook mean inviting Aunt Eunhee?",
      "Yes, it does",
      "Family meal: 11 people",
    ),
    (
      "Does inviting Aunt Eunsook mean inviting Grandparents?",
      "Yes, it does",
      "Private dining room: 13 people",
    ),
  ] {
    expect tab.texts(css("#question")) == [question]
    answer(tab, reply)
    expect verdict(tab).starts_with(panel)
  }

  expect tab.is_visible("It's a dol for 13 people. Private dining room has a seat for everyone.")
  tab.click("See the guest list")
  expect tab.has_text(css(`tr:has([aria-label="Take off Aunt Eunhee"])`), "Comes with Aunt Eunsook")
}
