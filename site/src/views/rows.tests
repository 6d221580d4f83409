import test_tabs { BrowserTab, css, open_blank_tab, open_tab }
import ../player { expect_in_sight, open_what_is_solid, say, set_up, time_on }

with test_tabs

const upstairs = "stairs cat bath book mirror window"
const as_set_up = "coat post fire record cup fern tap chair {upstairs}"
const true_order = "coat post fern cup record tap chair fire {upstairs}"

fn rows_on(tab: BrowserTab) -> Text {
  tab.click("Workings")
  tab.texts(css(".entry b")).join(" ")
}

fn row_of(thing: Str, part: Str = "") -> Text { css("li:has([data-row={thing}]) {part}") }

fn carry(tab: BrowserTab, thing: Str, direction: Str, places: Int) {
  tab.press_in(row_of(thing, ".sortable-handle"), "space")
  for _ in 0..places { tab.press(direction) }
  tab.press("space")
}

test "there's a row for each thing that's told or disowned, with what you've read of it" {
  set_time_limit(120s)
  tab = open_tab("/")
  expect rows_on(tab) == "" and time_on(tab) == "8:00"
  set_up(tab)
  expect rows_on(tab) == as_set_up and time_on(tab) == "8:00"
  expect tab.texts(row_of("cup", "p"))
    == ["cup Theirs kitchen, 4 minutes", "soil on it, sugar on the hands"]
  expect tab.texts(row_of("coat", "p"))
    == ["coat Yours hall, 1 minute", "rain on it, wool on the hands"]
  expect tab.count(css(".pinned li")) == 0
  tab.click("Pull open the washstand drawer")
  tab.click("Workings")
  expect tab.texts(css(".pinned li")) == ["They aren’t in the kitchen."]
}

test "their rows are moved here, and yours follow your story" {
  set_time_limit(120s)
  tab = open_tab("/")
  set_up(tab)
  tab.click("Workings")
  expect tab.is_visible("Move the cup’s row") and not tab.is_visible("Move the coat’s row")
  words = css(".caption, .leaf :is(.hint, .entry)")
  before = tab.texts(words).sorted()
  for (thing, places) in [("fire", 5), ("record", 2), ("cup", 1)] {
    carry(tab, thing, "down", places)
  }

  // That's the true order, and nothing says so.
  for _ in 0..2 {
    expect rows_on(tab) == true_order and tab.texts(words).sorted() == before
    expect tab.texts(css(".lane.theirs b")) == ["fire", "record", "cup"]
    tab.reload()
  }

  for (direction, middle) in [("left", "tap cup record fern"), ("right", "fern cup record tap")] {
    tab.press_in("Move the tap", "space")
    for key in [direction, "space"] { tab.press(key) }
    expect rows_on(tab) == "coat post {middle} chair fire {upstairs}"
  }

  say(tab, "chair", "That wasn’t me")
  say(tab, "cup", "I made tea and forgot it")
  say(tab, "post", "Take it back")
  expect rows_on(tab) == "coat fern record tap chair fire {upstairs} cup"
}

test "their rows can be dragged past yours, and yours can't be dragged" {
  set_time_limit(120s)
  tab = open_tab("/")
  tab.resize(1280, 800)
  set_up(tab)
  tab.click("Workings")
  tab.drag(row_of("post", "b"), row_of("coat", "b"))
  expect rows_on(tab) == as_set_up
  tab.drag("Move the cup’s row", row_of("coat", "b"))
  expect rows_on(tab).starts_with("cup coat post fire record fern")
}

test "on a phone, a row is moved by tapping its handle and then its new place" {
  set_time_limit(120s)
  tab = open_blank_tab()
  tab.add_touch_screen()
  tab.resize(390, 800)
  tab.visit("/")
  say(tab, "coat", "I hung up the coat")
  say(tab, "post", "That wasn’t me")
  tab.tap("Workings")
  tab.tap("Move the post’s row")
  tab.tap(row_of("coat", "b"))
  expect rows_on(tab) == "post coat"
}

test "the four clues are in sight with the first row, and with the last" {
  set_time_limit(120s)
  tab = open_tab("/")
  tab.resize(each(1280, 390), 800)
  tab.set_reduced_motion(true)
  set_up(tab)
  open_what_is_solid(tab)
  tab.click("Workings")
  for thing in ["coat", "window"] {
    expect_in_sight(tab, row_of(thing), 800)
    for clue in 1..=4 {
      expect_in_sight(tab, css(".pinned li:nth-child({clue})"), 800)
    }

    expect not tab.bounding_box(row_of(thing)).overlaps(tab.bounding_box(css(".pinned")))
    for part in ["html", "[role=tablist]", ".workings"] {
      expect not tab.overflows_horizontally(css(part))
    }

    tab.scroll_by(row_of(thing), 0.0, 2000.0)
  }
}
