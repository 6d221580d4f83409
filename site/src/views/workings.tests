import test_tabs { BrowserTab, css, open_blank_tab, open_tab }
import ../player {
  crossed_on, expect_in_sight, expect_in_sight_below_clues, finish, first_night, muddled_order,
  reach_the_search, retrace, row_of, rows_on, say, time_on, true_order, upstairs,
}

with test_tabs

fn carry(tab: BrowserTab, thing: Str, direction: Str, places: Int) {
  tab.press_in(row_of(thing, ".sortable-handle"), "space")
  for _ in 0..places { tab.press(direction) }
  tab.press("space")
}

test "there's a row for each thing that's told or disowned, with what you've read of it" {
  set_time_limit(120s)
  tab = open_tab("/")
  expect rows_on(tab) == "" and time_on(tab) == "8:00"
  reach_the_search(tab, order: muddled_order, opens_drawers: false)
  expect rows_on(tab) == muddled_order and time_on(tab) == "8:00"
  expect tab.texts(row_of("cup", "p"))
    == ["cup Theirs kitchen, 4 minutes", "soil on it, sugar on the hands"]
  expect tab.texts(row_of("coat", "p"))
    == ["coat Yours hall, 1 minute", "rain on it, wool on the hands"]
  expect tab.count(css(".pinned li")) == 0
  tab.click("Pull open the washstand drawer")
  tab.click("Workings")
  expect tab.texts(css(".pinned li")) == ["They aren’t in the kitchen."]
}

test "their rows are moved here, and yours follow your story" {
  set_time_limit(120s)
  tab = open_tab("/")
  reach_the_search(tab, order: muddled_order, opens_drawers: false)
  tab.click("Workings")
  expect tab.is_visible("Move the cup’s row") and not tab.is_visible("Move the coat’s row")
  words = css(".caption, .leaf :is(.hint, .entry)")
  before = tab.texts(words).sorted()
  for (thing, places) in [("fire", 5), ("record", 2), ("cup", 1)] {
    carry(tab, thing, "down", places)
  }

  // That's the true order, and nothing says so.
  for _ in 0..2 {
    expect rows_on(tab) == true_order and tab.texts(words).sorted() == before
    expect tab.texts(css(".lane.theirs b")) == ["fire", "record", "cup"]
    tab.reload()
  }

  for (direction, middle) in [("left", "tap cup record fern"), ("right", "fern cup record tap")] {
    tab.press_in("Move the tap", "space")
    for key in [direction, "space"] { tab.press(key) }
    expect rows_on(tab) == "coat post {middle} chair fire {upstairs}"
  }

  say(tab, "chair", "That wasn’t me")
  say(tab, "cup", "I made tea and forgot it")
  say(tab, "post", "Take it back")
  expect rows_on(tab) == "coat fern record tap chair fire {upstairs} cup"
}

test "their rows can be dragged past yours, and yours can't be dragged" {
  set_time_limit(120s)
  tab = open_tab("/")
  tab.resize(1280, 800)
  reach_the_search(tab, order: muddled_order, opens_drawers: false)
  tab.click("Workings")
  tab.drag(row_of("post", "b"), row_of("coat", "b"))
  expect rows_on(tab) == muddled_order
  tab.drag("Move the cup’s row", row_of("coat", "b"))
  expect rows_on(tab).starts_with("cup coat post fire record fern")
}

test "on a phone, a row is moved by tapping its handle and then its new place" {
  set_time_limit(120s)
  tab = open_blank_tab()
  tab.add_touch_screen()
  tab.resize(390, 800)
  tab.visit("/")
  say(tab, "coat", "I hung up the coat")
  say(tab, "post", "That wasn’t me")
  tab.tap("Workings")
  tab.tap("Move the post’s row")
  tab.tap(row_of("coat", "b"))
  expect rows_on(tab) == "post coat"
}

test "the four clues are in sight with the first row, and with the last" {
  set_time_limit(120s)
  tab = open_tab("/")
  tab.resize(each(1280, 390), 800)
  tab.set_reduced_motion(true)
  reach_the_search(tab, order: muddled_order)
  tab.click("Workings")
  for thing in ["coat", "window"] {
    expect_in_sight_below_clues(tab, row_of(thing), 800)
    for clue in 1..=4 {
      expect_in_sight(tab, css(".pinned li:nth-child({clue})"), 800)
    }

    for part in ["html", "[role=tablist]", ".workings"] {
      expect not tab.overflows_horizontally(css(part))
    }

    tab.scroll_by(row_of(thing), 0.0, 2000.0)
  }
}

test "a crossed-out place can't be searched from anywhere, and pencilling changes nothing else" {
  set_time_limit(240s)
  tab = open_tab("/")
  reach_the_search(tab, order: muddled_order, opens_drawers: false)
  tab.click("Workings")
  caption = tab.texts(css(".caption"))
  tab.click("Cross out the record")
  expect tab.is_visible("Search the cup") and not tab.is_visible("Search the record")
  expect tab.texts(css(".caption")) == caption and tab.is_focused("Restore the record")
  tab.click("Look at the record")
  expect tab.texts(css(".look-here")) == ["Crossed out in your workings."]
  tab.click("The keys")
  expect tab.is_disabled("Search the record")
  tab.click("Workings")
  for (thing, _) in first_night {
    if thing != "record" { tab.click("Cross out the {thing}") }
  }

  expect tab.has_text(css(".caption"), "Restore something")
  say(tab, "record", "Take it back")
  tab.click("That wasn’t me")
  tab.click("Go over your workings")
  expect crossed_on(tab) == "coat post fire cup fern tap chair {upstairs} record"
  tab.click("Restore the record")
  tab.click("Search the record")
  expect tab.texts(css("h2")) == ["The keys were here."]
  retrace(tab, ["cup"])
  tab.click("Workings")
  tab.click("Cross out the record")
  carry(tab, "cup", "up", 1)
  expect rows_on(tab) == "coat post cup fire fern tap chair {upstairs} record"
  expect tab.texts(css(".look")).join("") == ""
  retrace(tab, ["record"])
  expect tab.is_visible("They played a record out loud. And then?")
  finish(tab, "8:00, early.")
}

test "a place that was searched in vain says so, and doesn't look like one that's crossed out" {
  set_time_limit(120s)
  tab = open_tab("/")
  reach_the_search(tab, order: muddled_order, opens_drawers: false)
  tab.click("Workings")
  tab.click("Cross out the cat")
  tab.click("Search the fern")
  expect tab.texts(row_of("fern", ".look")) == ["Searched in vain"] and time_on(tab) == "8:05"
  expect tab.is_focused(row_of("fern", ".look"))
  tab.click("The keys")
  expect tab.texts(css(".places .searched > *")) == ["fern", "searched"]
  expect tab.texts(css(".places .crossed-out > *")) == ["cat", "crossed out"]
}

test "in a small window, a row that you carry or tab to stays clear of the clues" {
  set_time_limit(240s)
  (width, height) = each((360, 640), (844, 390), (1024, 620))
  tab = open_tab("/")
  tab.resize(width, height)
  tab.set_reduced_motion(true)
  reach_the_search(tab, order: muddled_order)
  for thing in ["fern", "record"] { tab.click("Search the {thing}") }
  finish(tab, "8:05, just in time.")
  tab.click("Workings")
  expect not tab.overflows_horizontally(css("html"))
  expect not tab.overflows_horizontally(css("[role=tablist]"))
  carry(tab, "cup", "down", 9)
  expect tab.texts(css(".entry b")).last() == "cup"
  for (key, presses) in [("space", 1), ("up", 10), ("space", 1), ("shift+tab", 4)] {
    for _ in 0..presses { tab.press(key) }
    expect_in_sight_below_clues(tab, css(".rows :focus"), height)
  }
}

test "putting a row down on another row's buttons doesn't press them" {
  set_time_limit(120s)
  tab = open_blank_tab()
  tab.add_touch_screen()
  tab.resize(1280, 800)
  tab.visit("/")
  reach_the_search(tab, order: muddled_order, opens_drawers: false)
  tab.click("Workings")
  tab.drag("Move the cup’s row", "Search the coat")
  tab.tap("Move the record’s row")
  tab.tap("Search the post")
  expect rows_on(tab).starts_with("cup coat record post fire") and time_on(tab) == "8:00"
}
