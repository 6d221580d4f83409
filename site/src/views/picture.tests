import test_tabs { BrowserTab, css, open_tab, wait }
import ../player { open_what_is_solid, say }

with test_tabs

// How many pixels the post's pink is from its blue, once it has come to rest.
fn drift(tab: BrowserTab) -> F64 {
  wait(2s)
  blue = tab.bounding_box(css(".picture .blue > [data-act^='post']"))
  pink = tab.bounding_box(css(".picture .pink > [data-act^='post']"))
  (pink.x - blue.x).abs() + (pink.y - blue.y).abs()
}

test "the pink really does slide onto the blue" {
  set_time_limit(120s)
  tab = open_tab("/")
  tab.resize(1440, 900)
  say(tab, "post", "I tore open a letter")
  expect drift(tab) > 10.0
  say(tab, "coat", "That wasn’t me")
  expect drift(tab) < 3.0
}

test "each thing's button lies over its own drawing" {
  set_time_limit(120s)
  tab = open_tab("/")
  for thing in Thing.all {
    button = tab.bounding_box("Look at the {thing.name}")
    drawing = tab.bounding_box(css(".picture .blue > [data-act^='{thing.name} ']"))
    expect 0.0 < drawing.x + drawing.width / 2.0 - button.x < button.width
    expect 0.0 < drawing.y + drawing.height / 2.0 - button.y < button.height
    say(tab, thing.name, "That wasn’t me")
    open_what_is_solid(tab)
  }
}
