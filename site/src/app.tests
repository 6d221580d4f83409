import test_tabs { css, open_blank_tab, open_tab }
import ./player { say, tell }

with test_tabs

test "the house has six rooms" {
  tab = open_tab("/")
  expect tab.texts(css(".room-name"))
    == ["hall", "kitchen", "front room", "landing", "bathroom", "bedroom"]
}

test "the blue plate shows the true night" {
  tab = open_tab("/")
  expect tab.count(css(".picture .blue [data-act]")) == 14
  for act in ["coat third", "post second", "cup first", "window first"] {
    expect tab.count(css(".picture .blue [data-act='{act}']")) == 1
  }
}

test "the README's example goes as it's shown" {
  tab = open_tab("/?night=1")
  tab.click("Look around the hall")
  expect tab.has_text(css(".evidence"), "Two linings stick out like ears.")
  expect tab.texts(css(".evidence"))[0].ends_with("On the collar, a handprint of plain rain.")
  tab.click("I hung up the coat")
  expect tab.is_visible("No. That would have left it some other way.")
  tab.click("I went through the pockets")
  expect tab.count(css(".picture .pink.in-register > [data-act^=coat]")) == 1
  expect tab.texts(css(".strip .totals .yours span")) == ["You", "1 of 22 minutes"]
  tab.click("Look at the post")
  expect tab.is_visible("On the top envelope, a tuft of wool.")
  tab.click("That wasn’t me")
  expect tab.texts(css(".verdict"))
    == ["Somebody else, then. You have 2 minutes back, and they have a little more ink."]
  tab.click("Open the kitchen door")
  expect tab.texts(css(".thing")) == ["coat", "post", "tap", "cup", "chair"]
}

test "it fits a phone, and can be played by touch" {
  set_time_limit(120s)
  tab = open_blank_tab()
  tab.add_touch_screen()
  tab.resize(360, 740)
  tab.visit("/")
  tab.tap("Look at the coat")
  tab.tap("I went through the pockets")
  expect tab.is_visible("1 of 22 minutes")
  expect not tab.overflows_horizontally(css("html"))
}

test "clicking about at random never breaks the page" {
  set_time_limit(120s)
  tab = open_tab("/")
  tell(tab, each(0, 14), denying: ["cup", "record", "fire"])
  tab.run_random_steps(40)
}

test "in a narrow window, a button that you tab back to comes out from under the picture" {
  set_time_limit(120s)
  tab = open_tab("/")
  tab.resize(880, 900)
  for thing in ["coat", "post"] { say(tab, thing, "That wasn’t me") }
  tab.focus(css(".lane.theirs li:first-child .block"))
  for _ in 0..8 { tab.press("shift+tab") }
  expect tab.is_focused("Open the kitchen door")
  expect not tab.bounding_box("Open the kitchen door").overlaps(tab.bounding_box(css(".frame")))
}

test "whatever the window, each control that you tab to is in sight" {
  set_time_limit(120s)
  (width, height) = each((360, 640), (640, 720), (880, 900), (844, 390), (1024, 600))
  tab = open_tab("/")
  tab.resize(width, height)
  tab.set_reduced_motion(true)
  tell(tab, 1)
  say(tab, "post", "That wasn’t me")

  // From the strip up to the picture, and down again. The leaf itself may be taller than the
  // window.
  tab.focus(css(".lane.theirs .block"))
  for (key, goal) in [("shift+tab", ".picture :focus"), ("tab", ".lane.theirs :focus")] {
    while tab.count(css(goal)) == 0 {
      tab.press(key)
      if tab.count(css(".leaf:focus, .picture :focus")) > 0 { continue }
      control = tab.bounding_box(css(":focus"))
      expect 0.0 < control.y + control.height / 2.0 < F64(height)
      expect not control.overlaps(tab.bounding_box(css(".frame")))
    }
  }
}
