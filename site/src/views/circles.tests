import test_tabs { BrowserTab, css, open_tab, role }
import ./steps { open_sample, verdict }

with test_tabs

test "each circle counts its members' whole households" {
  tab = open_sample()
  tab.click(role(:tab, "People"))
  expect tab.texts(css(".circle small"))
    == [7, 8, 11, 8, 5, 10].map(n => "{n} people with their households")
  expect tab.texts(css(".circle .names"))[4] == "Sora and Minseok"
}

test "a circle is made from typed lines and someone who's listed, who still has one seat" {
  tab = open_sample()
  tab.click(role(:tab, "People"))
  tab.click("Add a circle")
  tab.type(css("textarea"), "The Parks: Insook, Chulsoo\nBoksoon")
  tab.type("People you've already listed", "soonja")
  tab.click(role(:option, "Soonja (Dad's parents)"))
  tab.type("If you invite one of them", "all_or_none")
  tab.click("Save")
  expect tab.is_visible("Give the circle a name.")
  tab.type("Name of the circle", "Hiking club")
  tab.click("Save")
  expect verdict(tab) == "Private dining room: 13 people, 24 seats"

  tab.click(css(".circle strong", text: "Hiking club"))
  tab.click("Remove")
  expect verdict(tab) == "Family meal: 10 people, 12 seats"
  expect tab.is_visible("54 people in 23 households")
}

test "a name that's typed among a circle's people, but not picked, isn't dropped by Save" {
  tab = open_sample()
  tab.click(role(:tab, "People"))
  tab.click(css(".circle strong", text: "Cousins"))
  tab.type("People you've already listed", "Yuna")
  tab.press_in("Name of the circle", "enter")
  expect tab.texts(css("dialog .alert"))
    == [`"Yuna" hasn't been added. Pick someone from the list, or clear that search.`]

  tab.type("People you've already listed", "Yuna")
  tab.click(role(:option, "Yuna (Aunt Eunsook)"))
  tab.press_in("Name of the circle", "enter")
  expect verdict(tab) == "Private dining room: 21 people, 24 seats"
}

// Starts a new list, and tries to save a circle with these new households.
fn add_friends(lines: Str) -> BrowserTab {
  tab = open_tab("/")
  tab.click("Start our list")
  tab.click("Add a circle")
  tab.type("Name of the circle", "Friends")
  tab.type(css("textarea"), lines)
  tab.click("Save")
  tab
}

test "a comma, an ampersand or the word and separates people" {
  tab = add_friends(
    "Hana and Kevin\nJiho & Nari, AND Doyun\nSandy, Andrew\nKim and Lee: Insook, Child 1"
  )
  expect tab.texts(css(".households .members"))[1..]
    == ["Hana, Kevin", "Jiho, Nari, Doyun", "Sandy, Andrew", "Insook, Child 1"]
  expect tab.is_visible("12 people in 5 households") and tab.is_visible("Edit Kim and Lee")
  tab.click(css(".circle strong", text: "Friends"))
  for member in [
    "Hana (Hana and Kevin)",
    "Jiho (Jiho's family)",
    "Sandy (Sandy and Andrew)",
    "Insook (Kim and Lee)",
  ] {
    expect tab.has_text(css("dialog"), member)
  }
}

test "a line with East Asian punctuation has the same people as any other" {
  tab = add_friends("Kim and Lee：Insook, Chulsoo\n하나、케빈")
  expect tab.texts(css(".households .members"))[1..] == ["Insook, Chulsoo", "하나, 케빈"]
}

test "a line that counts people without naming them is refused, and stays in the form" {
  line = each("Minsu +1", "The Parks (4)", "박씨네 (4명)")
  tab = add_friends("Sora, Woojin\n{line}")
  expect tab.texts(css("dialog .alert"))
    == ["In \"{line}\", give each person a name, even one such as \"Minsu's guest\"."]
  expect tab.value(css("textarea")) == "Sora, Woojin\n{line}"
  expect tab.has_text(css("textarea + small"), `Separate people with a comma, "&" or "and"`)
  tab.click("Cancel")
  expect tab.is_visible("3 people in 1 household") and tab.count(css(".circle")) == 0
}

test "someone who's pasted in again is noticed, though the space in their name differs" {
  tab = add_friends("Choi Yejin, Junho\nThe boss: Choi{each("  ", "\u{A0}")}Yejin")
  expect tab.texts(css(".namesakes strong")) == ["Listed more than once: Choi Yejin."]
}

test "a pasted line that only looks blank gets no seat" {
  tab = add_friends("Sora\n{each("\u{3164}", "\u{200B}")}\nMina")
  expect tab.texts(css(".households hgroup p")) == ["5 people in 3 households"]
}

test "a circle that another tab removes while it's being edited stays removed" {
  first = open_sample()
  second = open_tab("/")
  for tab in [first, second] {
    tab.click(role(:tab, "People"))
    tab.click(css(".circle strong", text: "Cousins"))
  }

  second.click("Remove")
  first.click("Save")
  expect first.has_text(css("dialog"), "The list has changed in another tab.")
  expect second.count(css(".circle")) == 5 and not first.is_visible("Remove")
}
