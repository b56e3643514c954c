import test_tabs { BrowserTab, css, open_tab, role, wait }
import ./steps { open_sample, set_budget }

with test_tabs

// Everything that's followed by a notice of what it did to the list.
type Announced = take_off | invite | remove_household | remove_circle

fn Announced.clicks(self) -> List<Text> {
  match self {
    :take_off => [role(:tab, "Guest list"), "Take off Aunt Eunsook", css("dialog .primary")]
    :invite => [role(:tab, "One more?"), "Invite Dongwook"]
    :remove_household => [role(:tab, "People"), "Edit Dongwook", "Remove"]
    :remove_circle => [role(:tab, "People"), css(".circle strong", text: "Cousins"), "Remove"]
  }
}

type Change = undo | undo_and_redo | budget | other_tab | start_over

fn make(tab: BrowserTab, change: Change) {
  match change {
    :undo => tab.click("Undo")
    :undo_and_redo => for button in ["Undo", "Redo"] { tab.click(button) }
    :budget => set_budget(tab, "400,000")
    :other_tab => open_tab("/").click(css(".room:nth-child(2)"))
    :start_over => for button in ["Start your own list", "Clear everything"] { tab.click(button) }
  }
}

test "a notice of what was done to the list stays until the list next changes" {
  set_time_limit(120s)
  tab = open_sample()
  for target in Announced.all[each(0..Announced.all.size)].clicks() { tab.click(target) }
  tab.click(role(:tab, "Obligations"))
  wait(1s)
  expect tab.count(css(".toast")) == 1
  make(tab, Change.all[each(0..Change.all.size)])
  expect tab.texts(css(".toast")) == []
}
