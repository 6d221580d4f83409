// An empty search takes five minutes, so it must never seem to have done nothing.
import test_tabs { BrowserTab, css, open_tab }
import ../player { expect_in_sight, open_what_is_solid, row_of, say, set_up, time_on }

with test_tabs

const windows = [(390, 800), (390, 664), (844, 340), (1280, 800)]

fn expect_searched_in_vain(tab: BrowserTab, thing: Str, height: Int) {
  result = row_of(thing, ".look")
  expect tab.texts(result) == ["Searched in vain"]
  expect_in_sight(tab, result, height)
  expect not tab.bounding_box(result).overlaps(tab.bounding_box(css(".pinned")))
}

test "what it found is in sight, from a close-up, from the keys and from the workings" {
  set_time_limit(240s)
  (width, height) = each(windows)
  tab = open_tab("/")
  tab.resize(width, height)
  set_up(tab)
  open_what_is_solid(tab)
  say(tab, "window", "Look for the keys here")
  expect_in_sight(tab, css("p", text: "You look behind the bedroom curtain. Nothing."), height)
  expect time_on(tab) == "8:05"
  tab.click("Search the coat")
  expect_in_sight(tab, css("p", text: "You look in the lining of the coat. Nothing."), height)
  expect time_on(tab) == "8:10"
  tab.click("Workings")
  tab.click("Search the mirror")
  expect_searched_in_vain(tab, "mirror", height)
}
