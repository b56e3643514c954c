// The guest list on paper. A test's printout isn't split into sheets, so the window is made the
// size of one. Whatever is pinned to the window is then where it would be on a sheet.
import test_tabs { BrowserTab, css, role }
import ./steps { open_sample }

with test_tabs

// In pixels, inside the margins.
table Paper | width: Int | height: Int {
  a4        | 680        | 1009
  letter    | 702        | 942
}

const rows = "#guest-list tbody tr:has(td + td)"

fn print(tab: BrowserTab, paper: Paper) {
  tab.resize(paper.width, paper.height)
  tab.set_printing(true)
}

test "the whole sample is printed, without the phone's bar over Director Han" {
  set_time_limit(120s)
  tab = open_sample()
  tab.click(role(:tab, "One more?"))
  while tab.count(css(".extra")) > 0 { tab.click(css(".extra:first-child > button")) }
  tab.click(role(:tab, "Guest list"))
  print(tab, each(Paper.a4, :letter))

  names = tab.texts(css("{rows} td:first-child"))
  expect names.size == 21 and names.has("Director Han") and names.has("Dongwook")
  expect tab.texts(css("{rows} td:nth-child(4)")).sum(it => it.to_int() else panic("no seats"))
    == 51
  expect not tab.is_visible(css(".gist"))
  tab.set_printing(false)
  expect tab.is_visible(css(".gist"))
}
