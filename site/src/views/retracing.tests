// Following the other figure, once they turn out to have the keys.
import test_tabs { css, open_tab }
import ../player { lose_the_keys_to_them, muddled_order, reach_the_search, retrace, say, time_on }

with test_tabs

test "keys that were disowned have to be followed" {
  set_time_limit(120s)
  tab = open_tab("/")
  reach_the_search(tab)
  tab.click("Search the record")
  say(tab, "record", "They played a record out loud")
  expect tab.has_text(css(".verdict"), "they went somewhere else first")
  say(tab, "cup", "They made tea for two")
  expect tab.has_text(css(".verdict"), "that would have left it some other way")
  tab.double_click("They made tea and forgot it")
  expect tab.is_visible("They made tea and forgot it. And then?")
  expect tab.attribute(css(".picture .yellow.in-register > g"), "data-act") == "cup first"
  say(tab, "record", "They played a record out loud")
  expect not tab.is_visible("Ask them for the keys")
  say(tab, "fire", "They got the fire going")
  expect tab.attribute(css(".picture .you .figure"), "transform") == "translate(894 612) scale(1 1)"
  expect tab.count(css(".car.in-register")) == 0
  expect tab.has_text(css(".leaf"), "in the front room")
    and tab.has_text(css(".leaf"), "of 11 minutes")
  tab.click(each("Ask them for the keys", "“Have you seen my keys?”"))
  expect tab.count(css(".car.in-register")) == 1
  expect tab.texts(css("h2")) == ["Still Warm"]
}

test "the retracing waits while your story is out of order, and then goes on from where it was" {
  set_time_limit(120s)
  tab = open_tab("/")
  lose_the_keys_to_them(tab)
  retrace(tab, ["cup"])
  say(tab, "window", "← Earlier")
  tab.click("Look at the record")
  expect not tab.is_visible("They played a record out loud")
  say(tab, "window", "Later →")
  expect tab.is_visible("They made tea and forgot it. And then?")
  retrace(tab, ["record"])
  expect tab.is_visible("They played a record out loud. And then?")
}

test "a change of denials starts the retracing over, even if it's undone" {
  set_time_limit(120s)
  tab = open_tab("/")
  lose_the_keys_to_them(tab)
  retrace(tab, ["cup", "record"])
  say(tab, "fire", "Take it back")
  tab.click("That wasn’t me")
  retrace(tab, ["fire"])
  expect tab.has_text(css(".verdict"), "they went somewhere else first")
  expect tab.has_text(css(".caption"), "which came first?") and tab.count(css(".strip .step")) == 0
  retrace(tab, ["cup"])
  expect tab.is_visible("They made tea and forgot it. And then?")
}

test "a retraced step keeps its verdict, and a wrong guess's goes when you look away" {
  set_time_limit(120s)
  tab = open_tab("/")
  reach_the_search(tab, order: muddled_order)
  tab.click("Search the record")
  retrace(tab, ["cup"])
  say(tab, "record", "They hunted for one song")
  expect tab.texts(css(".verdict"))
    == ["They were here next, but that would have left it some other way."]
  expect time_on(tab) == "8:01"
  tab.click("Look at the cup")
  expect tab.texts(css(".verdict")) == ["Yes. It’s just how you would have done it."]
  expect tab.texts(css(".choice:disabled"))
    == ["They made tea for two", "They tried to tell the future"]
  tab.click("Look at the record")
  expect tab.texts(css(".verdict")).join("") == "" and tab.count(css(".choice:enabled")) == 3
  expect time_on(tab) == "8:01"
}
