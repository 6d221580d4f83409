import test_tabs { css, open_tab }
import ../player {
  diary, expect_in_sight, lose_the_keys_to_them, note, reach_the_search, retrace, say, tell, timer,
}

with test_tabs

test "a drawer gives up its clue only once it's open" {
  set_time_limit(120s)
  tab = open_tab("/")
  tab.click("The keys")
  expect tab.count(css(".clues b")) == 0
  tell(tab, 7)
  expect tab.texts(css(".clues b")) == ["They’re with a thing that took 3 or 4 minutes."]
  reach_the_search(tab, denying: ["bath", "book", "mirror", "window"])
  expect tab.texts(css(".clues b")) == [
    "They’re with a thing that took 3 or 4 minutes.",
    "They’re still jingling after the coat.",
    "They aren’t in the kitchen.",
    "They were put down before anyone got to the fire.",
  ]

  for (drawer, found) in [
    ("kitchen", "egg timer"), ("sideboard", "cassette"), ("washstand", "note"),
    ("bedside", "diary"),
  ] {
    expect tab.has_text(css(".clues li", showing: "{drawer} drawer"), found)
  }
}

test "a wrong place is crossed off, and the search waits while the account is incomplete" {
  set_time_limit(120s)
  tab = open_tab("/")
  reach_the_search(tab, denying: ["bath", "book", "mirror", "window"])
  say(tab, "cat", "Look for the keys here")
  expect tab.is_visible("You look under the cat. Nothing.") and tab.is_disabled("Search the cat")
  say(tab, "book", "Take it back")
  expect not tab.is_visible("Look for the keys here")
  tab.click("That wasn’t me")
  tab.click("Go over the clues")
  expect tab.count(css(".places button:disabled")) == 1
}

test "a drawer that's opened after the keys' place is found still gives its clue" {
  set_time_limit(120s)
  tab = open_tab("/")
  lose_the_keys_to_them(tab)
  tab.click("Pull open the kitchen drawer")
  expect tab.texts(css(".clues b")) == ["They’re with a thing that took 3 or 4 minutes."]
  expect tab.count(css(".clues li"), showing: "Still shut.") == 3
  retrace(tab, ["cup", "record", "fire"])
  tab.click("Ask them for the keys")
  tab.click("Pull open the bedside drawer")
  expect tab.is_visible("They were put down before anyone got to the fire.")
  expect tab.texts(css(".leaf h2")) == ["Still Warm"]
}

test "at every stage the four drawers are listed, and the one that you open is in sight" {
  set_time_limit(120s)
  (width, height) = each((1280, 800), (390, 800), (844, 390))
  tab = open_tab("/")
  tab.resize(width, height)
  tab.set_reduced_motion(true)
  lose_the_keys_to_them(tab)
  for drawer in ["kitchen", "washstand", "bedside", "sideboard"] {
    tab.click("Pull open the {drawer} drawer")
    expect tab.count(css(".clues li")) == 4
    expect_in_sight(tab, css(".clues .known", showing: "{drawer} drawer"), height)
    list = tab.bounding_box(css(".clues"))
    expect tab.bounding_boxes(css(".leaf :is(h2, p, button)")).all(box => box.y < list.y)

    // On to the meeting, then the ending, and then back to remembering.
    match drawer {
      "kitchen" => retrace(tab, ["cup", "record", "fire"])
      "washstand" => tab.click("Ask them for the keys")
      "bedside" => say(tab, "window", "Take it back")
      else => {}
    }
  }
}

test "the scene that a search leads to is in sight, though you had scrolled past the drawers" {
  set_time_limit(120s)
  (width, height, denied) = each((360, 640, "record"), (1024, 620, "bath"), (844, 390, "bath"))
  tab = open_tab("/")
  tab.resize(width, height)
  tab.set_reduced_motion(true)
  reach_the_search(tab, denying: ["cup", "fire", denied])
  tab.scroll_by(css(".places"), 0.0, 1000.0)
  tab.click("Search the record")
  expect_in_sight(tab, css(".leaf h2"), height)
}
