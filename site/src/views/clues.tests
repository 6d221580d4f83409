import test_tabs { css, open_tab }
import ../player { expect_in_sight, lose_the_keys_to_them, reach_the_search, retrace, say, tell }

with test_tabs

test "a drawer gives up its clue only once it's open" {
  set_time_limit(120s)
  tab = open_tab("/")
  tab.click("The keys")
  expect tab.count(css(".clues b")) == 0
  tell(tab, 7)
  expect tab.texts(css(".clues b")) == ["They’re with a thing that took 3 or 4 minutes."]
  reach_the_search(tab, denying: ["bath", "book", "mirror", "window"])
  expect tab.texts(css(".clues b")) == [
    "They’re with a thing that took 3 or 4 minutes.",
    "They’re still jingling after the coat.",
    "They aren’t in the kitchen.",
    "They were put down before anyone got to the fire.",
  ]

  for (drawer, found) in [
    ("kitchen", "egg timer"), ("sideboard", "cassette"), ("washstand", "note"),
    ("bedside", "diary"),
  ] {
    expect tab.has_text(css(".clues li", showing: "{drawer} drawer"), found)
  }
}

test "a wrong place is crossed off, and the search waits while the account is incomplete" {
  set_time_limit(120s)
  tab = open_tab("/")
  reach_the_search(tab, denying: ["bath", "book", "mirror", "window"])
  say(tab, "cat", "Look for the keys here")
  expect tab.is_visible("You look under the cat. Nothing.") and tab.is_disabled("Search the cat")
  say(tab, "book", "Take it back")
  expect not tab.is_visible("Look for the keys here")
  tab.click("That wasn’t me")
  tab.click("Go over the clues")
  expect tab.count(css(".places button:disabled")) == 1
}

test "keys that were disowned have to be followed" {
  set_time_limit(120s)
  tab = open_tab("/")
  reach_the_search(tab)
  tab.click("Search the record")
  say(tab, "record", "They played a record out loud")
  expect tab.has_text(css(".verdict"), "they went somewhere else first")
  say(tab, "cup", "They made tea for two")
  expect tab.has_text(css(".verdict"), "that would have left it some other way")
  tab.double_click("They made tea and forgot it")
  expect tab.is_visible("They made tea and forgot it. And then?")
  expect tab.attribute(css(".picture .yellow.in-register > g"), "data-act") == "cup first"
  say(tab, "record", "They played a record out loud")
  expect not tab.is_visible("Ask them for the keys")
  say(tab, "fire", "They got the fire going")
  expect tab.attribute(css(".picture .you .figure"), "transform") == "translate(894 612) scale(1 1)"
  expect tab.count(css(".car.in-register")) == 0
  expect tab.has_text(css(".leaf"), "in the front room")
    and tab.has_text(css(".leaf"), "of 11 minutes")
  tab.click(each("Ask them for the keys", "“Have you seen my keys?”"))
  expect tab.count(css(".car.in-register")) == 1
  expect tab.texts(css("h2")) == ["Still Warm"]
}

test "the retracing waits while your story is out of order, and then goes on from where it was" {
  set_time_limit(120s)
  tab = open_tab("/")
  lose_the_keys_to_them(tab)
  retrace(tab, ["cup"])
  say(tab, "window", "← Earlier")
  tab.click("Look at the record")
  expect not tab.is_visible("They played a record out loud")
  say(tab, "window", "Later →")
  expect tab.is_visible("They made tea and forgot it. And then?")
  retrace(tab, ["record"])
  expect tab.is_visible("They played a record out loud. And then?")
}

test "a change of denials starts the retracing over, even if it's undone" {
  set_time_limit(120s)
  tab = open_tab("/")
  lose_the_keys_to_them(tab)
  retrace(tab, ["cup", "record"])
  say(tab, "fire", "Take it back")
  tab.click("That wasn’t me")
  retrace(tab, ["fire"])
  expect tab.has_text(css(".verdict"), "they went somewhere else first")
  expect tab.has_text(css(".caption"), "which came first?") and tab.count(css(".strip .step")) == 0
  retrace(tab, ["cup"])
  expect tab.is_visible("They made tea and forgot it. And then?")
}

test "a drawer that's opened after the keys' place is found still gives its clue" {
  set_time_limit(120s)
  tab = open_tab("/")
  lose_the_keys_to_them(tab)
  tab.click("Pull open the kitchen drawer")
  expect tab.texts(css(".clues b")) == ["They’re with a thing that took 3 or 4 minutes."]
  expect tab.count(css(".clues li"), showing: "Still shut.") == 3
  retrace(tab, ["cup", "record", "fire"])
  tab.click("Ask them for the keys")
  tab.click("Pull open the bedside drawer")
  expect tab.is_visible("They were put down before anyone got to the fire.")
  expect tab.texts(css(".leaf h2")) == ["Still Warm"]
}

test "at every stage the four drawers are listed, and the one that you open is in sight" {
  set_time_limit(120s)
  (width, height) = each((1280, 800), (390, 800), (844, 390))
  tab = open_tab("/")
  tab.resize(width, height)
  tab.set_reduced_motion(true)
  lose_the_keys_to_them(tab)
  for drawer in ["kitchen", "washstand", "bedside", "sideboard"] {
    tab.click("Pull open the {drawer} drawer")
    expect tab.count(css(".clues li")) == 4
    expect_in_sight(tab, css(".clues .known", showing: "{drawer} drawer"), height)
    list = tab.bounding_box(css(".clues"))
    expect tab.bounding_boxes(css(".leaf :is(h2, p, button)")).all(box => box.y < list.y)

    // On to the meeting, then the ending, and then back to remembering.
    match drawer {
      "kitchen" => retrace(tab, ["cup", "record", "fire"])
      "washstand" => tab.click("Ask them for the keys")
      "bedside" => say(tab, "window", "Take it back")
      else => {}
    }
  }
}

test "the scene that a search leads to is in sight, though you had scrolled past the drawers" {
  set_time_limit(120s)
  (width, height, denied) = each((360, 640, "record"), (1024, 620, "bath"), (844, 390, "bath"))
  tab = open_tab("/")
  tab.resize(width, height)
  tab.set_reduced_motion(true)
  reach_the_search(tab, denying: ["cup", "fire", denied])
  tab.scroll_by(css(".places"), 0.0, 1000.0)
  tab.click("Search the record")
  expect_in_sight(tab, css(".leaf h2"), height)
}
