import test_tabs { css, open_tab }
import ../player { lose_the_keys_to_them, retrace, say, tell }

with test_tabs

test "the strip starts when you came in, and doesn't name what's behind a shut door" {
  tab = open_tab("/")
  expect tab.count(css(".tick")) == 22
  expect tab.texts(css(".tick time")) == ["11:38", "11:40", "11:45", "11:50", "11:55"]
  expect tab.texts(css(".unexplained b")).join("") == "coatpost????????????"
  expect tab.is_visible("0 of 22 minutes")
}

test "disowning gives the minutes back, and taking that back spends nothing" {
  tab = open_tab("/")
  tell(tab, 11)
  expect tab.is_visible("26 of 22 minutes, which is 4 too many")
  expect tab.texts(css(".story .is-past_midnight b")) == ["bath"]
  say(tab, "cup", "That wasn’t me")
  expect tab.texts(css(".totals span")) == ["You", "22 of 22 minutes", "Not you", "4 minutes"]
  expect tab.count(css(".story .is-in_register")) == 10
  expect tab.texts(css(".lane.theirs b")) == ["cup"]
  tab.click("Take it back")
  expect tab.texts(css(".totals span")) == ["You", "22 of 22 minutes", "Not you", "0 minutes"]
  expect tab.texts(css(".unexplained b")) == ["cup", "mirror", "window", "book"]
}

test "a recollection can be moved earlier and later" {
  tab = open_tab("/")
  say(tab, "post", "I tore open a letter")
  say(tab, "coat", "I went through the pockets")
  expect tab.is_disabled("Later →")
  tab.click("← Earlier")
  expect tab.texts(css(".story .is-in_register b")) == ["coat", "post"]
  tab.click("Later →")
  expect tab.texts(css(".story b")) == ["post", "coat"]
}

test "a block can be dragged, and 22 minutes of blocks end at midnight" {
  set_time_limit(120s)
  tab = open_tab("/")
  tab.resize(1440, 900)
  tell(tab, 10)
  (story, asleep) = (tab.bounding_box(css(".story")), tab.bounding_box(css(".asleep")))
  expect (story.x + story.width - asleep.x).abs() < 1.0
  tab.drag(css(".story b", text: "fern"), css(".story b", text: "coat"))
  expect tab.texts(css(".story b"))[..4] == ["fern", "coat", "post", "cup"]
}

test "a block can be carried later by the keys alone" {
  set_time_limit(120s)
  tab = open_tab("/")
  tell(tab, 4)
  tab.press_in(css(".story li:first-child .sortable-handle"), "space")
  for key in ["right", "right", "space"] { tab.press(key) }
  expect tab.texts(css(".story b")) == ["post", "fern", "coat", "cup"]
}

test "you're told that their trail is only in the order of your denials, and it straightens" {
  set_time_limit(120s)
  tab = open_tab("/")
  lose_the_keys_to_them(tab)
  expect tab.texts(css(".lane.theirs b")) == ["fire", "record", "cup"]
  expect tab.count(css(".strip .step")) == 0
  expect tab.is_visible(
    "The yellow trail is only in the order that you disowned things. It straightens as you follow it."
  )

  retrace(tab, ["cup"])
  expect tab.texts(css(".lane.theirs b")) == ["cup", "fire", "record"]
  expect tab.texts(css(".strip .step")) == ["1"]
  expect tab.name_of(css(".lane.theirs li:first-child .block")).starts_with("Step 1: cup")
}

test "a lifted block stays on the strip when the page is scrolled" {
  set_time_limit(120s)
  tab = open_tab("/")
  tab.resize(390, 800)
  tab.set_reduced_motion(true)
  tell(tab, 2)
  tab.press_in("Move the post", "space")
  expect (tab.bounding_box("Move the post").y - tab.bounding_box("Move the coat").y).abs() < 8.0
}
