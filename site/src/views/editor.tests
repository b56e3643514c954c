import test_tabs { BrowserTab, css, role }
import ../rules/fixtures { add_circle, party_of }
import ./steps { open_party, open_sample }

with test_tabs

// Every field that takes a name.
type Field = person | circles | household | circle | lines | members | room | baby

fn Field.target(self) -> Text {
  match self {
    :person => "Person 1"
    :circles => "Circles of person 1"
    :household => "What you call them"
    :circle => "Name of the circle"
    :lines => css("textarea")
    :members => "People you've already listed"
    :room => "Room 1"
    :baby => "Baby's name"
  }
}

// Each form, as it opens for something new and for something that's there.
type Form = new_household | household | new_circle | circle | rooms | baby

fn open_form(form: Form) -> BrowserTab {
  var party = party_of([(2, :essential)])
  add_circle(edit party, :undecided, [(0, 0)])
  tab = open_party(party)
  tab.click(role(:tab, "People"))
  match form {
    :new_household => tab.click("Add a household")
    :household => tab.click("Edit House 0")
    :new_circle => tab.click("Add a circle")
    :circle => tab.click(css(".circle"))
    :rooms => tab.click("Edit rooms")
    :baby => for item in ["More", "Change the baby's name"] { tab.click(item) }
  }

  tab
}

fn open_form_with(field: Field) -> BrowserTab {
  open_form(match field {
    :person | :circles | :household => :household
    :circle | :lines | :members => :circle
    :room => :rooms
    :baby => :baby
  })
}

// The first press may only close a field's suggestions.
fn press_escape_until_heard(tab: BrowserTab) {
  if tab.is_visible(css("[role=listbox]")) { tab.press("escape") }
  tab.press("escape")
}

test "Save keeps what's typed in any field, or else stays open and quotes it" {
  set_time_limit(120s)
  field = Field.all[each(0..Field.all.size)]
  tab = open_form_with(field)
  tab.type(field.target(), "Boksoon")
  tab.press_in("Save", "enter")
  if field == :members {
    expect tab.texts(css("dialog .alert")).any(message => message.contains("Boksoon"))
    tab.type(field.target(), "")
    tab.press_in("Save", "enter")
  } else {
    expect tab.stored(:local, "dol") is some(saved) and saved.contains("Boksoon")
  }

  expect tab.count(css("dialog")) == 0
}

test "no field saves a name that has nothing to see" {
  set_time_limit(120s)
  field = Field.all[each(0..Field.all.size)]
  tab = open_form_with(field)
  tab.type(field.target(), "\u{3164}")
  tab.press_in("Save", "enter")
  expect tab.stored(:local, "dol") is some(saved) and not saved.contains("\u{3164}")
}

test "Escape doesn't throw away a household while one of its circles is being typed" {
  tab = open_form_with(:person)
  tab.type("Person 1", "Boksoon")
  tab.type("Circles of person 1", "Hiking")
  tab.press("escape")
  expect tab.count(css("dialog.editor")) == 1
}

test "Escape and a reload both ask before they lose what's typed in any field" {
  set_time_limit(120s)
  field = Field.all[each(0..Field.all.size)]
  tab = open_form_with(field)
  tab.type(field.target(), "Bo")

  // Of three presses, one may close some suggestions, and one the question.
  for _ in 0..3 { tab.press("escape") }
  if tab.is_visible("Keep editing") { tab.click("Keep editing") }
  expect tab.value(field.target()) == "Bo" or tab.has_text(css("dialog.editor"), "Bo")
  tab.reload()
  expect tab.browser_messages() == ["Leave site?"]
}

test "Escape asks about a change that wasn't typed too, and can then discard it" {
  tab = open_form_with(:person)
  tab.click("Remove person 2")
  tab.press_in("Person 1", "escape")
  tab.click("Discard")
  expect tab.count(css("dialog")) == 0 and tab.is_visible("2 people in 1 household")
}

test "Escape and a reload ask about someone who's been picked for a circle that has no name yet" {
  tab = open_sample()
  for target in [role(:tab, "People"), "Add a circle", "People you've already listed"] {
    tab.click(target)
  }

  tab.click(role(:option, "Soonja (Dad's parents)"))
  press_escape_until_heard(tab)
  expect tab.is_visible("Discard your changes?")
  tab.click("Keep editing")
  expect tab.has_text(css("dialog.editor"), "Soonja")
  tab.reload()
  expect tab.browser_messages() == ["Leave site?"]
}

test "any change that's made by clicks alone is asked about, whatever Save would make of it" {
  set_time_limit(120s)
  picks: List<Text> = ["People you've already listed", role(:option, "Person 0.1 (House 0)")]
  (form, clicks) = each<(Form, List<Text>)>(
    (:new_household, ["Add a person"]),
    (:new_household, ["Circles of person 1", role(:option, "Circle 0")]),
    (:household, ["Add a person"]),
    (:household, ["Remove person 1"]),
    (:household, ["Circles of person 2", role(:option, "Circle 0")]),
    (:new_circle, picks),
    (:circle, picks),
    (:circle, ["Remove: Person 0.0 (House 0)"]),
    (:rooms, ["Add a room"]),
    (:rooms, ["Remove room 1"]),
  )
  tab = open_form(form)
  for target in clicks { tab.click(target) }
  press_escape_until_heard(tab)
  expect tab.is_visible("Discard your changes?")
  tab.click("Keep editing")
  tab.reload()
  expect tab.browser_messages() == ["Leave site?"]
}

test "Escape closes any form that's untouched, without asking" {
  set_time_limit(120s)
  tab = open_form(Form.all[each(0..Form.all.size)])
  expect tab.count(css("dialog")) == 1
  press_escape_until_heard(tab)
  expect tab.count(css("dialog")) == 0
}

test "nothing is asked about a form that's untouched, saved or canceled" {
  tab = open_form_with(:room)
  tab.press("escape")
  for button in ["Save", "Cancel"] {
    expect tab.count(css("dialog")) == 0
    tab.click("Edit rooms")
    tab.type("Room 1", "Hanok")
    tab.click(button)
  }

  tab.reload()
  expect tab.browser_messages().is_empty()
}

test "a row that's added has the focus, and the others keep their text when one is removed" {
  set_time_limit(120s)
  (form, noun, field) = each((Form.household, "person", "Person"), (Form.rooms, "room", "Room"))
  tab = open_form(form)
  second = tab.value("{field} 2")
  tab.click("Add a {noun}")
  expect tab.is_focused("{field} 3")
  tab.type("{field} 3", "Bo")
  tab.click("Remove {noun} 1")
  expect [1, 2].map(place => tab.value("{field} {place}")) == [second, "Bo"]
}
