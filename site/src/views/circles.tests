import test_tabs { BrowserTab, css, open_tab, role }
import ./controls { reach }
import ./steps { answer, open_sample, spending, start_list, type_circle, verdict }

with test_tabs

test "each circle counts its members' whole households" {
  tab = open_sample()
  tab.click(role(:tab, "People"))
  expect tab.texts(css(".circle small"))
    == [7, 8, 11, 8, 5, 10].map(n => "{n} people with their households")
  expect tab.texts(css(".circle .names"))[4] == "Sora and Minseok"
}

test "a circle is made from typed lines and someone who's listed, who still has one seat" {
  tab = open_sample()
  tab.click(role(:tab, "People"))
  tab.click("Add a circle")
  tab.type(css("textarea"), "The Parks: Insook, Chulsoo\nBoksoon")
  tab.type("People you've already listed", "soonja")
  tab.click(role(:option, "Soonja (Dad's parents)"))
  tab.type("If you invite one of them", "all_or_none")
  tab.click("Save")
  expect tab.is_visible("Give the circle a name.")
  tab.type("Name of the circle", "Hiking club")
  tab.click("Save")
  expect verdict(tab) == "Private dining room: 13 people, 24 seats"

  tab.click(css(".circle strong", text: "Hiking club"))
  tab.click("Remove")
  expect verdict(tab) == "Family meal: 10 people, 12 seats"
  expect tab.is_visible("54 people in 23 households")
}

test "a name that's typed among a circle's people, but not picked, isn't dropped by Save" {
  tab = open_sample()
  tab.click(role(:tab, "People"))
  tab.click(css(".circle strong", text: "Cousins"))
  tab.type("People you've already listed", "Yuna")
  tab.press_in("Name of the circle", "enter")
  expect tab.texts(css("dialog .alert"))
    == [`"Yuna" hasn't been added. Pick someone from the list, or clear that search.`]

  tab.type("People you've already listed", "Yuna")
  tab.click(role(:option, "Yuna (Aunt Eunsook)"))
  tab.press_in("Name of the circle", "enter")
  expect verdict(tab) == "Private dining room: 21 people, 24 seats"
}

// Starts a new list, and fills in a circle with these new households.
fn type_friends(lines: Str) -> BrowserTab {
  tab = start_list()
  type_circle(tab, "Friends", lines)
  tab
}

fn add_friends(lines: Str) -> BrowserTab {
  tab = type_friends(lines)
  tab.click("Save")
  tab
}

fn previewed(tab: BrowserTab, part: Str) -> List<Text> { tab.texts(css(".line-preview {part}")) }

test "the form shows what each line will make, and marks one that can't be read" {
  lines = "The Parks: 4\nHana; Kevin\n \nJiho and Nari\nKim and Lee: Insook, Child 1"
  tab = type_friends("\n")
  expect tab.count(css(".line-preview")) == 0
  tab.type(css("textarea"), lines)
  names: List<Text> = ["The Parks", "Hana; Kevin", "Jiho and Nari", "Kim and Lee"]
  expect previewed(tab, "strong") == names
  expect previewed(tab, ".size") == ["1 person", "1 person", "2 people", "2 people"]
  expect previewed(tab, ".person") == ["4", "Hana; Kevin", "Jiho", "Nari", "Insook", "Child 1"]
  expect previewed(tab, ".total") == ["4 households, 6 people in all"]

  tab.type(css("textarea"), "{lines}\nMinsu +1")
  refusal = `In "Minsu +1", give each person a name, even one such as "Minsu's guest".`
  expect previewed(tab, ".unreadable") == ["Minsu +1 Can't be read {refusal}"]
  expect previewed(tab, ".total") == ["4 households, 6 people in all 1 line can't be read"]
  tab.click("Save")
  expect tab.texts(css("dialog .alert")) == [refusal]

  tab.type(css("textarea"), lines)
  tab.click("Save")
  expect tab.is_visible("9 people in 5 households")
  expect names.all(name => tab.is_visible("Edit {name}"))
  expect tab.texts(css(".households .members"))[1..]
    == ["4", "Hana; Kevin", "Jiho, Nari", "Insook, Child 1"]
}

test "an age after a name shows in the preview, and isn't part of the name" {
  tab = type_friends("Jiho, Nari, Doyun (Child), Bom (baby)")
  expect previewed(tab, "li") == ["Jiho's family Jiho Nari Doyun (child) Bom (baby) 4 people"]
  tab.click("Save")
  tab.click("Edit Jiho's family")
  expect [1, 2, 3, 4].map(n => "{tab.value("Person {n}")}: {tab.value("Age of person {n}")}")
    == ["Jiho: adult", "Nari: adult", "Doyun: child", "Bom: baby"]
}

test "lines are shown before the circle has a name, and after one with nobody on it" {
  tab = type_friends("The Kims:\nSora, Woojin, Arin")
  tab.type("Name of the circle", "")
  expect previewed(tab, "li") == [
    "The Kims: Can't be read A household needs at least one person.",
    "Sora's family Sora Woojin Arin 3 people",
  ]
  expect previewed(tab, ".total") == ["1 household, 3 people in all 1 line can't be read"]
}

test "a line whose name is taken is counted, and Save gives the first line's refusal" {
  tab = add_friends("Our family: Bo\nMinsu +1")
  expect previewed(tab, ".total") == ["1 household, 1 person in all 1 line can't be read"]
  expect tab.texts(css("dialog .alert")) == ["There's already a household called Our family."]
}

fn is_in_sight(tab: BrowserTab, target: Str, frame: Str) -> Bool {
  (inner, outer) = (tab.bounding_box(target), tab.bounding_box(css(frame)))
  outer.y <= inner.y and inner.y + inner.height <= outer.y + outer.height
}

test "with 30 lines, Save, Cancel and whatever stops a save stay in sight, on a phone too" {
  set_time_limit(120s)
  (width, height) = each((1280, 800), (360, 740), (320, 568), (740, 360))
  tab = type_friends("")
  tab.resize(width, height)
  tab.type(css("textarea"), List.filled_by(30, n => "Guest {n}, Mom").join("\n"))
  expect previewed(tab, ".total") == ["30 households, 60 people in all"]
  frame = tab.bounding_box(css("dialog"))
  expect frame.y >= 0.0 and frame.y + frame.height <= F64(height)
  expect ["Save", "Cancel"].all(button => is_in_sight(tab, button, "dialog"))
  expect not tab.overflows_horizontally(css("dialog .fields"))

  tab.click("Save")
  expect ["Save", "Cancel", css("dialog .alert")].all(it => is_in_sight(tab, it, "dialog"))
  expect is_in_sight(tab, "They're different people", "dialog .fields")
  tab.click("They're different people")
  tab.click("Save")
  expect tab.is_visible("63 people in 31 households")
}

test "a comma, an ampersand or the word and separates people" {
  tab = add_friends(
    "Hana and Kevin\nJiho & Nari, AND Doyun\nSandy, Andrew\nKim and Lee: Insook, Child 1"
  )
  expect tab.texts(css(".households .members"))[1..]
    == ["Hana, Kevin", "Jiho, Nari, Doyun", "Sandy, Andrew", "Insook, Child 1"]
  expect tab.is_visible("12 people in 5 households") and tab.is_visible("Edit Kim and Lee")
  tab.click(css(".circle strong", text: "Friends"))
  for member in [
    "Hana (Hana and Kevin)",
    "Jiho (Jiho's family)",
    "Sandy (Sandy and Andrew)",
    "Insook (Kim and Lee)",
  ] {
    expect tab.has_text(css("dialog"), member)
  }
}

test "a line with East Asian punctuation has the same people as any other" {
  tab = add_friends("Kim and Lee：Insook, Chulsoo\n하나、케빈")
  expect tab.texts(css(".households .members"))[1..] == ["Insook, Chulsoo", "하나, 케빈"]
}

test "a line that counts people without naming them is refused, and stays in the form" {
  line = each("Minsu +1", "The Parks (4)", "박씨네 (4명)")
  tab = add_friends("Sora, Woojin\n{line}")
  expect tab.texts(css("dialog .alert"))
    == ["In \"{line}\", give each person a name, even one such as \"Minsu's guest\"."]
  expect tab.value(css("textarea")) == "Sora, Woojin\n{line}"
  expect tab.has_text(css("textarea + small"), `Separate people with a comma, "&" or "and"`)
  tab.click("Cancel")
  expect tab.is_visible("3 people in 1 household") and tab.count(css(".circle")) == 0
}

test "someone who's pasted in again is noticed, though the space in their name differs" {
  tab = add_friends("Choi Yejin, Junho\nThe boss: Choi{each("  ", "\u{A0}")}Yejin")
  expect tab.texts(css(".namesakes strong")) == ["Listed more than once: Choi Yejin."]
}

test "a pasted line that only looks blank gets no seat" {
  tab = add_friends("Sora\n{each("\u{3164}", "\u{200B}")}\nMina")
  expect tab.texts(css(".households hgroup p")) == ["5 people in 3 households"]
}

test "a circle that another tab removes while it's being edited stays removed" {
  first = open_sample()
  second = open_tab("/")
  for tab in [first, second] {
    tab.click(role(:tab, "People"))
    tab.click(css(".circle strong", text: "Cousins"))
  }

  second.click("Remove")
  first.click("Save")
  expect first.has_text(css("dialog"), "The list has changed in another tab.")
  expect second.count(css(".circle")) == 5 and not first.is_visible("Remove")
}

test "a circle that's removed leaves its people, who no longer bring each other" {
  set_time_limit(120s)
  tab = open_sample()
  answer(tab, "Yes, it does")
  with_cousins: (Text, Text) = ("Private dining room: 23 people, 24 seats", "₩1,290,000")
  expect (verdict(tab), spending(tab)) == with_cousins
  tab.click(reach(tab, :remove_circle))
  expect tab.is_visible("Removed the circle, but not its people. Undo brings it back.")
  expect tab.is_visible("51 people in 21 households")
  expect (verdict(tab), spending(tab)) == ("Private dining room: 15 people, 24 seats", "₩1,075,000")
  tab.click("Undo")
  expect (verdict(tab), spending(tab)) == with_cousins
}

// README.md gives each of these among its known limits.
test "a line is read by its punctuation, and not by what its words mean" {
  set_time_limit(120s)
  tab = start_list()
  tab.click(role(:tab, "Interview"))
  expect tab.is_visible("Who might come?")
  tab.click("List your people")
  lines = "Jiho, Nari, Doyun (child, nut allergy)\nHana, Kevin, 2 kids\nPark 외 2명\nIo (아기)"
  type_circle(tab, "Friends", lines)
  expect previewed(tab, ".size") == ["4 people", "3 people", "1 person", "1 person"]
  expect previewed(tab, ".person").size == 9 and previewed(tab, ".young").is_empty()
  expect previewed(tab, ".total") == ["4 households, 9 people in all"]
  tab.click("Save")
  expect tab.is_visible("12 people in 5 households")
  expect verdict(tab) == "Family meal: 3 people, 12 seats"
}
