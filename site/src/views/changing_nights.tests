// Nothing that's begun on one night may change another.
import test_tabs { BrowserTab, css, open_tab }
import ../player { open_what_is_solid, say, set_up }

with test_tabs

fn story_on(tab: BrowserTab) -> List<Text> { tab.texts(css(".story b")) }

test "a block that's lifted on night 2 is put back by Back, and reorders neither night" {
  set_time_limit(240s)
  tab = open_tab("/")
  tab.resize(1280, 800)
  set_up(tab)
  open_what_is_solid(tab)
  tab.type("Night no.", "2")
  tab.click("Go")
  for thing in ["post", "coat"] {
    tab.click("Look at the {thing}")
    tab.click(css(".choice:first-child"))
  }

  for lifted_by in ["space", "a tap", "dragging"] {
    match lifted_by {
      "space" => tab.press_in("Move the post", "space")
      "a tap" => tab.tap("Move the post")
      else => {
        tab.point_at("Move the post", 5.0, 5.0)
        tab.pointer_down()
        tab.point_at("Move the post", 15.0, 5.0)
      }
    }

    expect tab.count(css(":popover-open")) == 1
    tab.back()
    expect tab.count(css(":popover-open")) == 0
    if lifted_by == "dragging" { tab.pointer_up() } else { tab.press("space") }
    expect story_on(tab)[..2] == ["coat", "post"] and tab.is_visible("Go over the clues")
    tab.forward()
    expect story_on(tab) == ["post", "coat"]
  }
}
