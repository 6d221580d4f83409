// Going from night to night.
import test_tabs { css, open_tab }
import ./player { leaf_on, say, tell }

with test_tabs

test "each night has its own address and its own story" {
  tab = open_tab("/")
  tell(tab, 4)
  tab.type("Night no.", "2")
  tab.click("Go")
  expect tab.address() == "/?night=2" and tab.is_visible("0 of 19 minutes")
  expect tab.has_text(css(".leaf"), "You came in at 11:41")
  tab.click("Close up")
  expect tab.texts(css("h2")) == ["The coat"]
  tab.back()
  expect tab.value("Night no.") == "1" and tab.is_visible("8 of 22 minutes")
  tab.click("Another night")
  expect tab.value("Night no.") != "1" and tab.count(css(".story b")) == 0
}

test "a night that doesn't exist gives way to the one that was last played" {
  tab = open_tab("/?night=7")
  say(tab, "coat", "That wasn’t me")
  wrong = each("0", "10000", "soon", "")
  tab.visit("/?night={wrong}")
  expect tab.address() == "/?night=7"
  tab.type("Night no.", wrong)
  tab.press("enter")
  tab.click("Look at the post")
  expect tab.is_visible("Choose from 1 to 9999.") and tab.value("Night no.") == wrong
  expect tab.address() == "/?night=7"
}

test "a typed night may have spaces and zeros, opens at its story, and isn't saved by a visit" {
  tab = open_tab("/?night=1")
  tab.click("Workings")
  expect tab.is_visible("Nothing yet. Each thing that you tell or disown gets a row here.")
  tab.type("Night no.", " 007 ")
  tab.click("Go")
  expect tab.address() == "/?night=7" and tab.value("Night no.") == "7"
  expect leaf_on(tab) == "Your story" and tab.is_visible("0 of 21 minutes")
  expect tab.stored_keys(:local).is_empty()
  tab.visit("/")
  expect tab.address() == "/?night=1"
}
