import test_tabs { css, open_tab }
import ../player { say }

with test_tabs

test "a door is solid only while its room is in register, and opening it lets you in" {
  tab = open_tab("/")
  say(tab, "coat", "I went through the pockets")
  say(tab, "post", "I sorted the post")
  expect tab.count(css(".picture .ghostly")) == 9 and tab.count(css(".latch")) == 0
  tab.click("I tore open a letter")
  expect tab.count(css(".picture .ghostly")) == 7 and tab.count(css(".latch")) == 2
  expect tab.texts(css(".thing")) == ["coat", "post"]
  tab.click("Pull open the kitchen door")
  tab.click("Take it back")
  expect tab.count(css(".picture .ghostly")) == 8 and tab.count(css(".latch")) == 0
  expect tab.attribute(css(".picture .opened"), "data-latch") == "kitchen_door"
  expect tab.texts(css(".thing")) == ["coat", "post", "tap", "cup", "chair"]
  expect tab.count(css(".shut")) == 4
}

test "the caption offers each solid door in turn" {
  tab = open_tab("/")
  for thing in ["coat", "post"] { say(tab, thing, "That wasn’t me") }
  tab.click("Open the kitchen door")
  tab.click("Open the front room door")
  expect tab.count(css(".caption button")) == 0 and tab.count(css(".thing")) == 8
}
