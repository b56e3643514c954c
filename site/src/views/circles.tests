import test_tabs { css, open_tab, role }
import ./steps { open_sample, verdict }

with test_tabs

test "each circle counts its members' whole households" {
  tab = open_sample()
  tab.click(role(:tab, "People"))
  expect tab.texts(css(".circle small"))
    == [7, 8, 11, 8, 5, 10].map(n => "{n} people with their households")
  expect tab.texts(css(".circle .names"))[4] == "Sora and Minseok"
}

test "a circle is made from typed lines and someone who's listed, who still has one seat" {
  tab = open_sample()
  tab.click(role(:tab, "People"))
  tab.click("Add a circle")
  tab.type(css("textarea"), "The Parks: Insook, Chulsoo\nBoksoon")
  tab.type("People you've already listed", "soonja")
  tab.click(role(:option, "Soonja (Dad's parents)"))
  tab.type("If you invite one of them", "all_or_none")
  tab.click("Save")
  expect tab.is_visible("Give the circle a name.")
  tab.type("Name of the circle", "Hiking club")
  tab.click("Save")
  expect verdict(tab) == "Private dining room: 13 people, 24 seats"

  tab.click(css(".circle strong", text: "Hiking club"))
  tab.click("Remove")
  expect verdict(tab) == "Family meal: 10 people, 12 seats"
  expect tab.is_visible("54 people in 23 households")
}

test "a circle that another tab removes while it's being edited stays removed" {
  first = open_sample()
  second = open_tab("/")
  for tab in [first, second] {
    tab.click(role(:tab, "People"))
    tab.click(css(".circle strong", text: "Cousins"))
  }

  second.click("Remove")
  first.click("Save")
  expect first.has_text(css("dialog"), "The list has changed in another tab.")
  expect second.count(css(".circle")) == 5 and not first.is_visible("Remove")
}
