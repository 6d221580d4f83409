// The button in the scene where the keys turn out to be theirs.
import test_tabs { BrowserTab, css, open_tab }
import ../player {
  expect_in_sight, finish, open_what_is_solid, retrace, row_of, set_up, tell, time_on,
}

with test_tabs

const way_on = ".leaf .press"
const warning = "Their trail needn’t begin where the keys were."

fn expect_row_in_sight(tab: BrowserTab, thing: Str, height: Int) {
  expect tab.texts(css("[role=tab][aria-selected=true]")) == ["Workings"]
  row = css("[data-row={thing}]")
  expect_in_sight(tab, row, height)
  expect not tab.bounding_box(row).overlaps(tab.bounding_box(css(".pinned")))
}

test "one press or two opens the workings at a row of theirs, and changes nothing" {
  set_time_limit(240s)
  tab = open_tab("/")
  tab.resize(each(1280, 390), 800)
  set_up(tab)
  open_what_is_solid(tab)
  tab.click("Search the record")
  saved = tab.stored(:local, "you-came-in")
  for is_double in [false, true] {
    tab.click("The keys")
    if is_double { tab.double_click(css(way_on)) } else { tab.click(css(way_on)) }
    expect_row_in_sight(tab, "fire", 800)
    expect tab.stored(:local, "you-came-in") == saved and time_on(tab) == "8:00"
  }

  tab.click("The keys")
  expect tab.texts(css(way_on)) == ["Work out their trail"] and tab.has_text(css(".leaf"), warning)
  finish(tab, "8:00, early.")
}

test "it's the same when their trail does begin where the keys were" {
  set_time_limit(120s)
  denied = ["record", "tap", "chair", "fire"]
  tab = open_tab("/")
  tab.resize(1280, 800)
  tell(tab, 14, denying: denied)
  tab.click("Search the record")
  expect tab.has_text(css(".leaf"), warning)
  tab.click("Work out their trail")
  expect_row_in_sight(tab, "record", 800)
  retrace(tab, denied)
  tab.click("Ask them for the keys")
  expect tab.texts(css("h2")) == ["Still Warm"] and time_on(tab) == "8:00"
}
