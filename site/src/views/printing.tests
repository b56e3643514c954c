// The guest list on paper. A test's printout isn't split into sheets, so the window is made the
// size of one. Whatever is pinned to the window is then where it would be on a sheet.
import test_tabs { BrowserTab, css, role, wait }
import ../rules/fixtures { party_of }
import ../rules/party { HouseholdId, Wish }
import ./steps { open_party, open_sample }

with test_tabs

// In pixels, inside the margins.
table Paper | width: Int | height: Int {
  a4        | 680        | 1009
  letter    | 702        | 942
}

const rows = "#guest-list tbody tr:has(td + td)"

fn print(tab: BrowserTab, paper: Paper) {
  tab.resize(paper.width, paper.height)
  tab.set_printing(true)
}

test "the whole sample is printed, without the phone's bar over Director Han" {
  set_time_limit(120s)
  tab = open_sample()
  tab.click(role(:tab, "One more?"))
  while tab.count(css(".extra")) > 0 { tab.click(css(".extra:first-child > button")) }
  tab.click(role(:tab, "Guest list"))
  print(tab, each(Paper.a4, :letter))

  names = tab.texts(css("{rows} td:first-child"))
  expect names.size == 21 and names.has("Director Han") and names.has("Dongwook")
  expect tab.texts(css("{rows} td:nth-child(4)")).sum(it => it.to_int() else panic("no seats"))
    == 51
  expect not tab.is_visible(css(".gist"))
  tab.set_printing(false)
  expect tab.is_visible(css(".gist"))
}

// This leaves out the table, what it's in, and the clear layer that's behind a tooltip.
const everything_else =
  `body :not(#guest-list .data-table *, :has(table[aria-label="Guest list"]), .floating-backdrop)`

fn expect_nothing_over_the_rows(tab: BrowserTab) {
  list = tab.bounding_box(css("#guest-list tbody"))
  expect tab.bounding_boxes(css(everything_else)).filter(box => box.overlaps(list)) == []
}

// What the screen may have over the list when it's printed.
type Overlay = nothing | notice | failed_save | menu | tooltip

test "every row is printed with nothing over it, whatever else is showing" {
  set_time_limit(120s)
  tab = open_party(party_of(List.filled(41, (1, Wish.essential)), rooms: [50]))
  tab.click(role(:tab, "Guest list"))
  overlay = Overlay.all[each(0..Overlay.all.size)]
  tab.set_storage_full(overlay == :failed_save)
  tab.click("Take off House 1")
  tab.click(css("dialog .primary"))
  if overlay != :notice { tab.click("OK") }
  if overlay == :menu { tab.click("More") }
  if overlay == :tooltip {
    tab.hover(css(".guest[data-tip$=\"(House 2)\"]"))
    wait(2s)
    expect tab.is_visible(role(:tooltip))
  }

  print(tab, each(Paper.a4, :letter))
  expect tab.texts(css("{rows} td:first-child"))
    == ["House 0"] + List.filled_by(39, n => "House {n + 2}")
  expect_nothing_over_the_rows(tab)
}

test "no row is cut off, however long the list or its names" {
  set_time_limit(120s)
  (count, length) = each((300, 1), (3, 200))
  var party = party_of(List.filled(count, (3, Wish.essential)), rooms: [1000])
  edit long = party.household(HouseholdId(1))
  (long.name, long.members[1].name) = ("W".repeat(length), "M".repeat(length))
  tab = open_party(party)
  tab.click(role(:tab, "Guest list"))
  paper = each(Paper.a4, :letter)
  print(tab, paper)

  cells = tab.bounding_boxes(css("{rows} td:nth-child(-n + 4)"))
  expect cells.size == count * 4
  expect cells.all(cell => cell.x >= 0.0 and cell.x + cell.width <= F64(paper.width))
  for column in 1..=4 {
    expect not tab.overflows_horizontally(css("{rows}[aria-rowindex=\"3\"] td:nth-child({column})"))
  }

  expect_nothing_over_the_rows(tab)
}
