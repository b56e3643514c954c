// Every control that saves, and how to get to it in the sample.
import test_tabs { BrowserTab, css, role }
import ./steps { choose_tie, room_button }

pub type Control =
  | answer
  | move
  | room
  | follow
  | invite
  | take_off
  | add_tie
  | remove_tie
  | ask_again
  | save_form
  | remove_household
  | remove_circle
  | undo
  | redo
  | start_over
  | start

// Takes the steps that lead up to a control, and returns its target. Undo and Redo need an earlier
// change, and "Ask me again" needs a tie that's had a no.
pub fn reach(tab: BrowserTab, control: Control) -> Text {
  clicks: List<Text> = match control {
    :answer => [css(".choice:first-child button")]
    :move => ["Move Dongwook", role(:menuitemradio, "Essential")]
    :room => [room_button(4)]
    :follow => [room_button(4), "Follow the recommendation"]
    :invite => [role(:tab, "One more?"), "Invite Dongwook"]
    :take_off => [role(:tab, "Guest list"), "Take off Aunt Eunsook", css("dialog .primary")]
    :add_tie => [role(:tab, "Obligations"), "Add tie"]
    :remove_tie => [role(:tab, "Obligations"), css(".ties li:first-child button")]
    :ask_again => [role(:tab, "Obligations"), "Ask me again"]
    :save_form => ["Edit rooms", "Remove room 4", "Save"]
    :remove_household => [role(:tab, "People"), "Edit Dongwook", "Remove"]
    :remove_circle => [role(:tab, "People"), css(".circle strong", text: "Cousins"), "Remove"]
    :undo => ["Undo"]
    :redo => ["Undo", "Redo"]
    :start_over => ["Start your own list", "Clear everything"]
    :start => ["Start your own list", "Clear everything", "Start our list"]
  }

  for target in clicks[..clicks.size - 1] { tab.click(target) }
  if control == :add_tie { choose_tie(tab, "Our family", "Dongwook") }
  clicks[clicks.size - 1]
}
