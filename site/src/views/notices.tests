import test_tabs { BrowserTab, css, open_tab, role, wait }
import ./controls { Control, reach }
import ./steps { open_sample, press_room, set_budget }

with test_tabs

type Change = undo | undo_and_redo | budget | other_tab | start_over

fn make(tab: BrowserTab, change: Change) {
  match change {
    :undo => tab.click("Undo")
    :undo_and_redo => for button in ["Undo", "Redo"] { tab.click(button) }
    :budget => set_budget(tab, "400,000")
    :other_tab => press_room(open_tab("/"), 2)
    :start_over => tab.click(reach(tab, :start_over))
  }
}

test "a notice of what was done to the list stays until the list next changes" {
  set_time_limit(120s)
  tab = open_sample()

  // These are all the controls that are followed by a notice of what they did to the list.
  announced = each(Control.take_off, :invite, :remove_household, :remove_circle)
  tab.click(reach(tab, announced))
  tab.click(role(:tab, "Obligations"))
  wait(1s)
  expect tab.count(css(".toast")) == 1
  make(tab, Change.all[each(0..Change.all.size)])
  expect tab.texts(css(".toast")) == []
}
