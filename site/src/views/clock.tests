import test_tabs { css, open_tab }
import ../player {
  begin_again, finish, first_night, lose_the_keys_to_them, muddled_order, reach_the_search, retrace,
  say, time_on,
}

with test_tabs

test "the clock starts at 8:00 on every leaf, and the opening says when you must leave" {
  tab = open_tab("/")
  expect tab.has_text(css(".leaf"), "You must leave by 8:05.")
  for leaf in tab.texts(css("[role=tab]")) {
    tab.click(leaf)
    expect time_on(tab) == "8:00"
  }
}

test "each price is given beside the choices that cost it" {
  set_time_limit(120s)
  (search, guess) = ("An empty search takes 5 minutes.", "Each wrong guess takes 1 minute.")
  tab = open_tab("/")
  reach_the_search(tab, order: muddled_order, opens_drawers: false)
  for leaf in ["Close up", "The keys", "Workings"] {
    tab.click(leaf)
    expect tab.is_visible(search) and not tab.is_visible(guess)
  }

  tab.click("Search the record")
  tab.click("Look at the cup")
  expect tab.is_visible(guess) and not tab.is_visible(search)
}

test "empty searches and wrong guesses make you late, until you begin again" {
  set_time_limit(120s)
  tab = open_tab("/")
  reach_the_search(tab, order: muddled_order, opens_drawers: false)
  expect time_on(tab) == "8:00"
  for (thing, words, time) in [
    ("fern", "Look for the keys here", "8:05"),
    ("record", "Look for the keys here", "8:05"),
    ("fire", "They got the fire going", "8:06"),
    ("fire", "They got the fire going", "8:07"),
    ("cup", "They made tea for two", "8:08"),
    ("cup", "They made tea and forgot it", "8:08"),
    ("cup", "They made tea and forgot it", "8:08"),
    ("fire", "Take it back", "8:08"),
    ("fire", "That wasn’t me", "8:08"),
  ] {
    say(tab, thing, words)
    expect time_on(tab) == time
  }

  tab.reload()
  expect time_on(tab) == "8:08"
  finish(tab, "8:08, 3 minutes late.")
  tab.visit("/?night=6")
  expect time_on(tab) == "8:00"
  tab.visit("/?night=1")
  expect time_on(tab) == "8:08"
  begin_again(tab)
  tab.click("Workings")
  expect time_on(tab) == "8:00" and tab.count(css(".entry")) == 0
}

test "the clock stops at noon, and the ending is the same" {
  set_time_limit(240s)
  tab = open_tab("/")
  reach_the_search(tab, order: muddled_order, opens_drawers: false)
  tab.click("The keys")
  for (thing, _) in first_night {
    if thing != "record" { tab.click("Search the {thing}") }
  }

  tab.click("Search the record")
  expect time_on(tab) == "9:05"
  tab.click("Look at the fire")
  for (guesses, time) in [(174, "11:59"), (2, "12:00 noon")] {
    for _ in 0..guesses { tab.click("They burned a letter") }
    expect time_on(tab) == time
  }

  finish(tab, "12:00 noon, 235 minutes late.")
}

test "a double click on a choice is two guesses" {
  set_time_limit(120s)
  tab = open_tab("/")
  tab.resize(1280, 800)
  lose_the_keys_to_them(tab)
  tab.click("Look at the record")
  tab.double_click("They hunted for one song")
  expect time_on(tab) == "8:02"
}

test "the clock is marked late from 8:06, and the title is in register only once you've asked" {
  set_time_limit(120s)
  tab = open_tab("/")
  reach_the_search(tab, order: muddled_order)
  tab.click("Search the coat")
  expect time_on(tab) == "8:05" and tab.count(css(".clock.late")) == 0
  tab.click("Search the record")
  say(tab, "fire", "They got the fire going")
  expect time_on(tab) == "8:06" and tab.count(css(".clock.late")) == 1
  retrace(tab, ["cup", "record", "fire"])
  expect tab.texts(css("h2")) == ["Oh. Hello."] and tab.count(css("h1.in-register")) == 0
  expect tab.texts(css(".caption p")) == ["The footprints stop here. Someone is standing in them."]
  tab.click("Ask them for the keys")
  expect tab.count(css("h1.in-register")) == 1
  expect tab.has_text(css(".setting-off"), "You leave at 8:06, 1 minute late.")
  expect tab.is_visible("You kept 22 minutes, gave away 11, and looked in 2 places.")
}
