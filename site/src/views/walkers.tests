import test_tabs { BrowserTab, css, open_tab }
import ../player { say }

with test_tabs

fn dot_radius(tab: BrowserTab, screen: Str) -> Text {
  radius = tab.attribute(css("#{screen} circle"), "r")?.to_float() else panic("no such screen")
  radius.to_fixed(2)
}

test "the other figure has footprints and ink only for what's disowned" {
  tab = open_tab("/")
  say(tab, "coat", "I hung up the coat")
  expect tab.count(css(".you .footprint")) == 2 and tab.count(css(".them *")) == 0
  tab.click("That wasn’t me")
  expect tab.count(css(".you .footprint")) == 0 and tab.count(css(".them .footprint")) == 2
  expect tab.attribute(css(".them .figure"), "transform") == "translate(466 612) scale(-1 1)"
  expect dot_radius(tab, "their-ink") == "1.28"
  say(tab, "post", "That wasn’t me")
  expect dot_radius(tab, "their-ink") == "1.44" and dot_radius(tab, "your-ink") == "3.56"
  for thing in ["coat", "post"] { say(tab, thing, "Take it back") }
  expect tab.count(css(".them *")) == 0
}

test "their trail goes in the order of your denials, and they stand at its end" {
  tab = open_tab("/")
  for thing in ["post", "coat"] { say(tab, thing, "That wasn’t me") }
  expect tab.texts(css(".lane.theirs b")) == ["post", "coat"]
  expect tab.attribute(css(".them .figure"), "transform") == "translate(466 612) scale(-1 1)"
}
