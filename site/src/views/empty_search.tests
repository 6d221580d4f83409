// An empty search takes five minutes, so it must never seem to have done nothing.
import test_tabs { BrowserTab, css, open_tab }
import ../player {
  expect_in_sight, expect_in_sight_below_clues, muddled_order, reach_the_search, row_of, say,
  time_on,
}

with test_tabs

const windows = [(390, 800), (390, 664), (844, 340), (1280, 800)]

fn expect_searched_in_vain(tab: BrowserTab, thing: Str, height: Int) {
  result = row_of(thing, ".look")
  expect tab.texts(result) == ["Searched in vain"]
  expect_in_sight_below_clues(tab, result, height)
}

test "what it found is in sight, from a close-up, from the keys and from the workings" {
  set_time_limit(240s)
  (width, height) = each(windows)
  tab = open_tab("/")
  tab.resize(width, height)
  reach_the_search(tab, order: muddled_order)
  say(tab, "window", "Look for the keys here")
  expect_in_sight(tab, css("p", text: "You look behind the bedroom curtain. Nothing."), height)
  expect time_on(tab) == "8:05"
  tab.click("Search the coat")
  expect_in_sight(tab, css("p", text: "You look in the lining of the coat. Nothing."), height)
  expect time_on(tab) == "8:10"
  tab.click("Workings")
  tab.click("Search the mirror")
  expect_searched_in_vain(tab, "mirror", height)
}

test "that holds in any window, however far it has been scrolled from the button" {
  set_time_limit(240s)
  (width, height) = each(windows[..] + [(360, 640), (720, 780), (1024, 620)])
  tab = open_tab("/")
  reach_the_search(tab)
  tab.resize(width, height)
  for (leaf, thing, scroll) in [
    ("Close up", "coat", -2000.0), ("Close up", "mirror", 2000.0),
    ("The keys", "tap", -2000.0), ("The keys", "stairs", 2000.0),
    ("Workings", "window", -2000.0), ("Workings", "post", 2000.0),
  ] {
    tab.click(if leaf == "Close up" { "Look at the {thing}" } else { leaf })
    button = if leaf == "Close up" { "Look for the keys here" } else { "Search the {thing}" }
    tab.focus(button)
    tab.scroll_by(button, 0.0, scroll)
    tab.press("enter")
    if leaf == "Workings" {
      expect_searched_in_vain(tab, thing, height)
    } else {
      expect_in_sight(tab, css(".report", showing: "Nothing."), height)
    }
  }

  expect time_on(tab) == "8:30"
}

test "a row that's in sight doesn't move when it's searched, even just under the clues" {
  set_time_limit(120s)
  tab = open_tab("/")
  reach_the_search(tab, opens_drawers: each(true, false))
  tab.resize(each(390, 1280), 664)
  tab.click("Workings")
  tab.focus("Search the fern")
  (row, clues) = (tab.bounding_box(row_of("fern")), tab.bounding_box(css(".pinned")))
  tab.scroll_by(row_of("fern"), 0.0, row.y - (clues.y + clues.height) - 12.0)
  before = tab.bounding_box(row_of("fern")).y
  tab.press("enter")
  expect_searched_in_vain(tab, "fern", 664)
  expect tab.bounding_box(row_of("fern")).y == before
}

test "a double click searches once, though the result scrolls another place under the pointer" {
  set_time_limit(120s)
  (width, height) = each(windows)
  tab = open_tab("/")
  reach_the_search(tab)
  tab.resize(width, height)
  tab.click("The keys")
  tab.double_click("Search the coat")
  expect time_on(tab) == "8:05"
  tab.click("Look at the window")
  tab.double_click("Look for the keys here")
  expect time_on(tab) == "8:10"
}
