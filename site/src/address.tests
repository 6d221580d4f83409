// Going from night to night.
import test_tabs { css, open_tab }
import ./player { say, tell }

with test_tabs

test "each night has its own address and its own story" {
  tab = open_tab("/")
  tell(tab, 4)
  tab.type("Night no.", "2")
  tab.click("Go")
  expect tab.address() == "/?night=2" and tab.is_visible("0 of 19 minutes")
  expect tab.has_text(css(".leaf"), "You came in at 11:41")
  tab.click("Close up")
  expect tab.texts(css("h2")) == ["The coat"]
  tab.back()
  expect tab.value("Night no.") == "1" and tab.is_visible("8 of 22 minutes")
  tab.click("Another night")
  expect tab.value("Night no.") != "1" and tab.count(css(".story b")) == 0
}

test "a night that doesn't exist gives way to the one that was last played" {
  tab = open_tab("/?night=7")
  say(tab, "coat", "That wasn’t me")
  wrong = each("0", "10000", "soon", "")
  tab.visit("/?night={wrong}")
  expect tab.address() == "/?night=7"
  tab.type("Night no.", wrong)
  tab.press("enter")
  tab.click("Look at the post")
  expect tab.is_visible("Choose from 1 to 9999.") and tab.value("Night no.") == wrong
  expect tab.address() == "/?night=7"
}
