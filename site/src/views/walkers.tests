import test_tabs { BrowserTab, css, open_tab }
import ../player { lose_the_keys_to_them, retrace, say }

with test_tabs

fn dot_radius(tab: BrowserTab, screen: Str) -> Text {
  radius = tab.attribute(css("#{screen} circle"), "r")?.to_float() else panic("no such screen")
  radius.to_fixed(2)
}

test "the other figure has footprints and ink only for what's disowned" {
  tab = open_tab("/")
  say(tab, "coat", "I hung up the coat")
  expect tab.count(css(".you .footprint")) == 2 and tab.count(css(".them *")) == 0
  tab.click("That wasn’t me")
  expect tab.count(css(".you .footprint")) == 0 and tab.count(css(".them .footprint")) == 2
  expect tab.attribute(css(".them .figure"), "transform") == "translate(466 612) scale(-1 1)"
  expect dot_radius(tab, "their-ink") == "1.28"
  say(tab, "post", "That wasn’t me")
  expect dot_radius(tab, "their-ink") == "1.44" and dot_radius(tab, "your-ink") == "3.56"
  for thing in ["coat", "post"] { say(tab, thing, "Take it back") }
  expect tab.count(css(".them *")) == 0
}

test "their trail goes in the order of your denials, and they stand at its end" {
  tab = open_tab("/")
  for thing in ["post", "coat"] { say(tab, thing, "That wasn’t me") }
  expect tab.texts(css(".lane.theirs b")) == ["post", "coat"]
  expect tab.attribute(css(".them .figure"), "transform") == "translate(466 612) scale(-1 1)"
}

// Just these steps are numbered on the strip, aloud too, and marked out among the footprints.
fn expect_marked(tab: BrowserTab, steps: [Thing]) {
  expect tab.texts(css(".strip .step")) == List.filled_by(steps.size, i => "{i + 1}")
  for i in 0..tab.count(css(".lane.theirs li")) {
    name = tab.name_of(css(".lane.theirs li:nth-child({i + 1}) .block"))
    match steps.get(i) {
      some(thing) => expect name.starts_with("Step {i + 1}: {thing.name}")
      none => expect not name.contains("Step")
    }
  }

  expect tab.count(css(".picture .them .footprint.retraced")) == footprints(steps).size
  expect tab.count(css(".picture .retraced[transform$='scale(1.5)']")) == footprints(steps).size
  expect tab.count(css(".footprint:not(.retraced):not([transform$='scale(1.15)'])")) == 0
  expect tab.count(css(".you .footprint.retraced")) == 0
}

test "all through the retracing, the true part of the trail is marked, and the rest is explained" {
  set_time_limit(120s)
  steps = [Thing.post, :cup, :record, :fire, :cat]
  tab = open_tab("/")
  lose_the_keys_to_them(tab)
  for thing in each(["cat", "post"], ["post", "cat"]) { say(tab, thing, "That wasn’t me") }
  for done, thing in steps {
    expect_marked(tab, steps[..done])
    expect tab.has_text(css(".caption"), "only in the order that you disowned things")
    retrace(tab, [thing.name])
  }

  expect_marked(tab, steps)
  expect not tab.has_text(css(".caption"), "only in the order that you disowned things")
  say(tab, "window", "Take it back")
  expect_marked(tab, steps)
  tab.click("That wasn’t me")
  expect_marked(tab, [])
}
