import test_tabs { css, open_tab }
import ../player { say, tell }

with test_tabs

test "finding the keys ends the morning, and even then a recollection can be taken back" {
  set_time_limit(120s)
  tab = open_tab("/")
  tell(tab, 14, denying: ["cup", "fire", "bath"])
  tab.click("Search the cup")
  tab.click("Search the record")
  expect tab.texts(css("h2")) == ["Where You Left Them"]
  expect tab.is_visible("You look inside a record sleeve. There they are.")
  expect tab.is_visible("You kept 21 minutes, gave away 12, and looked in 2 places.")
  expect tab.is_visible("1 of 6 endings found")
  say(tab, "record", "Take it back")
  expect tab.count(css(".car.in-register")) == 0
  tab.click("That wasn’t me")
  expect tab.has_text(css(".caption"), "They have your keys.")
}
