// Nothing that's begun on one night may change another.
import test_tabs { BrowserTab, css, open_tab, wait }
import ../player { muddled_order, reach_the_search }
import ../save_helpers { moves_telling, open_with_save, save_in, save_of }
import ../rules/house { Thing }
import ../rules/night { Seed }

with test_tabs

fn story_on(tab: BrowserTab) -> List<Text> { tab.texts(css(".story b")) }

test "a block that's lifted on night 2 is put back by Back, and reorders neither night" {
  set_time_limit(240s)
  tab = open_tab("/")
  tab.resize(1280, 800)
  reach_the_search(tab, order: muddled_order)
  tab.type("Night no.", "2")
  tab.click("Go")
  for thing in ["post", "coat"] {
    tab.click("Look at the {thing}")
    tab.click(css(".choice:first-child"))
  }

  for lifted_by in ["space", "a tap", "dragging"] {
    match lifted_by {
      "space" => tab.press_in("Move the post", "space")
      "a tap" => tab.tap("Move the post")
      else => {
        tab.point_at("Move the post", 5.0, 5.0)
        tab.pointer_down()
        tab.point_at("Move the post", 15.0, 5.0)
      }
    }

    expect tab.count(css(":popover-open")) == 1
    tab.back()
    expect tab.count(css(":popover-open")) == 0
    if lifted_by == "dragging" { tab.pointer_up() } else { tab.press("space") }
    expect story_on(tab)[..2] == ["coat", "post"] and tab.is_visible("Go over the clues")
    tab.forward()
    expect story_on(tab) == ["post", "coat"]
  }
}

// It's on night 2, with night 1 both behind it and ahead. The two have the same controls.
fn open_between_nights() -> BrowserTab {
  nights = [Seed(2), 1].map(seed => {
    moves = moves_telling(seed, Thing.all.filter(thing => thing.room != :hall))
    (seed, moves.filter(move => move != :open(:kitchen_drawer)))
  })

  tab = open_with_save(save_of(nights))
  tab.resize(1280, 800)
  for night in ["2", "1"] {
    tab.type("Night no.", night)
    tab.click("Go")
  }

  tab.back()
  tab
}

type Grip = keys | tap | mouse | finger

test "whatever is lifted or dragged is put back, however the night changes" {
  set_time_limit(240s)
  (handle, other) =
    each(("Move the post", "Move the coat"), ("Move the cup’s row", "Move the tap’s row"))
  grip = each(Grip.all)
  tab = open_between_nights()
  saved = save_in(tab)
  for exit in ["Back", "Forward", "Another night"] {
    tab.click("Workings")
    match grip {
      :keys => {
        tab.press_in(handle, "space")
        for key in ["left", "up"] { tab.press(key) }
      }
      :tap => tab.tap(handle)
      :mouse => {
        tab.point_at(handle, 5.0, 5.0)
        tab.pointer_down()
        tab.point_at(other, 2.0, 2.0)
      }
      :finger => {
        tab.finger_down(handle, 5.0, 5.0)
        wait(1s)
        tab.finger_move(other, 2.0, 2.0)
      }
    }

    expect tab.count(css(":popover-open")) == 1
    match exit {
      "Back" => tab.back()
      "Forward" => tab.forward()
      else => tab.press_in(exit, "enter")
    }

    expect tab.address() != "/?night=2" and tab.count(css(":popover-open")) == 0
    match grip {
      :keys | :tap => if exit != "Another night" { tab.press("space") }
      :mouse => tab.pointer_up()
      :finger => tab.finger_up()
    }

    if exit == "Back" { tab.forward() } else { tab.back() }
    expect tab.address() == "/?night=2" and tab.count(css(":popover-open")) == 0
    expect save_in(tab) == saved
  }
}

test "a button that's held down while the night changes isn't pressed on the other night" {
  set_time_limit(240s)
  tab = open_between_nights()
  saved = save_in(tab)
  for (leaf, button) in [
    ("Your story", "Open the kitchen drawer"),
    ("Your story", "Pull open the kitchen drawer"),
    ("Close up", "That wasn’t me"),
    ("Workings", "Cross out the coat"),
  ] {
    tab.click(leaf)
    tab.point_at(button, 5.0, 5.0)
    tab.pointer_down()
    tab.back()
    tab.pointer_up()
    expect save_in(tab) == saved
    tab.forward()
  }
}

test "Back withdraws the question of forgetting a night, and forgets neither" {
  set_time_limit(120s)
  tab = open_between_nights()
  saved = save_in(tab)
  tab.click("Begin again")
  expect tab.is_visible("Forget it")
  tab.back()
  expect tab.address() == "/?night=1" and not tab.is_visible("Forget it")
  expect save_in(tab) == saved
}
