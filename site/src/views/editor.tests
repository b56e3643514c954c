import test_tabs { BrowserTab, css, role }
import ../rules/fixtures { add_circle, party_of }
import ./steps { open_party }

with test_tabs

// Every field that takes a name.
type Field = person | circles | household | circle | lines | members | room | baby

fn Field.target(self) -> Text {
  match self {
    :person => "Person 1"
    :circles => "Circles of person 1"
    :household => "What you call them"
    :circle => "Name of the circle"
    :lines => css("textarea")
    :members => "People you've already listed"
    :room => "Room 1"
    :baby => "Baby's name"
  }
}

fn open_form_with(field: Field) -> BrowserTab {
  var party = party_of([(2, :essential)])
  add_circle(edit party, :undecided, [])
  tab = open_party(party)
  tab.click(role(:tab, "People"))
  match field {
    :person | :circles | :household => tab.click("Edit House 0")
    :circle | :lines | :members => tab.click(css(".circle"))
    :room => tab.click("Edit rooms")
    :baby => for item in ["More", "Change the baby's name"] { tab.click(item) }
  }

  tab
}

test "Save keeps what's typed in any field, or else stays open and quotes it" {
  set_time_limit(120s)
  field = Field.all[each(0..Field.all.size)]
  tab = open_form_with(field)
  tab.type(field.target(), "Boksoon")
  tab.press_in("Save", "enter")
  if field == :members {
    expect tab.texts(css("dialog .alert")).any(message => message.contains("Boksoon"))
    tab.type(field.target(), "")
    tab.press_in("Save", "enter")
  } else {
    expect tab.stored(:local, "dol") is some(saved) and saved.contains("Boksoon")
  }

  expect tab.count(css("dialog")) == 0
}

test "Escape doesn't throw away a household while one of its circles is being typed" {
  tab = open_form_with(:person)
  tab.type("Person 1", "Boksoon")
  tab.type("Circles of person 1", "Hiking")
  tab.press("escape")
  expect tab.count(css("dialog.editor")) == 1
}
