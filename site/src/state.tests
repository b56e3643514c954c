import json
import test_tabs { BrowserTab, css, open_tab, role }
import ./rules/fixtures { party_of }
import ./views/steps { answer, open_sample, verdict }

with test_tabs

test "a tab whose save once failed doesn't erase what another has saved since" {
  first = open_sample()
  first.set_storage_full(true)
  answer(first, "Yes, it does")
  first.set_storage_full(false)

  second = open_tab("/")
  second.click("Move Dongwook")
  second.click(role(:menuitemradio, "Essential"))
  answer(first, "No, we can pick and choose")
  expect verdict(second) == "Family meal: 11 people, 12 seats"
  expect first.has_text(role(:alert), "Your changes couldn't be saved on this device.")
}

test "an answer that couldn't be saved is saved with the next" {
  tab = open_sample()
  tab.set_storage_full(true)
  answer(tab, "Yes, it does")
  tab.set_storage_full(false)
  answer(tab, "No, we can pick and choose")
  tab.reload()
  expect verdict(tab) == "Private dining room: 23 people, 24 seats"
}

// Every control that saves.
type Control =
  | answer
  | move
  | room
  | follow
  | invite
  | take_off
  | add_tie
  | remove_tie
  | ask_again
  | save_form
  | remove_household
  | remove_circle
  | undo
  | redo
  | start_over
  | start

// Takes the steps that lead up to a control, and returns its target.
fn reach(tab: BrowserTab, control: Control) -> Text {
  answer(tab, "No, it doesn't")
  clicks: List<Text> = match control {
    :answer => [css(".choice:first-child button")]
    :move => ["Move Dongwook", role(:menuitemradio, "Essential")]
    :room => [css(".room:last-child")]
    :follow => [css(".room:last-child"), "Follow the recommendation"]
    :invite => [role(:tab, "One more?"), "Invite Dongwook"]
    :take_off => [role(:tab, "Guest list"), "Take off Aunt Eunsook", css("dialog .primary")]
    :add_tie => [role(:tab, "Obligations"), "Add tie"]
    :remove_tie => [role(:tab, "Obligations"), css(".ties li:first-child button")]
    :ask_again => [role(:tab, "Obligations"), "Ask me again"]
    :save_form => ["Edit rooms", "Remove room 4", "Save"]
    :remove_household => [role(:tab, "People"), "Edit Dongwook", "Remove"]
    :remove_circle => [role(:tab, "People"), css(".circle strong", text: "Cousins"), "Remove"]
    :undo => ["Undo"]
    :redo => ["Undo", "Redo"]
    :start_over => ["Start your own list", "Clear everything"]
    :start => ["Start your own list", "Clear everything", "Start our list"]
  }

  for target in clicks[..clicks.size - 1] { tab.click(target) }
  if control == :add_tie {
    tab.type("Inviting", "Our family")
    tab.type("means inviting", "Dongwook")
  }

  clicks[clicks.size - 1]
}

test "a tab that has missed another's save shows that list, and doesn't save over it" {
  set_time_limit(120s)
  control = Control.all[each(0..Control.all.size)]
  tab = open_sample()
  target = reach(tab, control)
  newer = json.encode(Saved { party: party_of([(17, :essential)]) })
  tab.store(:local, "dol", newer, is_heard: false)
  tab.click(target)

  expect tab.stored(:local, "dol") == newer
  expect verdict(tab) == "Room for 20: 17 people, 20 seats"
  expect tab.count(css(".toast")) == 1
  expect tab.has_text(css(".toast"), "The list has changed in another tab, so that wasn't done.")
  expect tab.count(css("dialog")) == Int(control == :save_form)
  expect tab.count(css(".toolbar button:disabled")) == 2
}
