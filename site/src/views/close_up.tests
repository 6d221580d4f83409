import test_tabs { BrowserTab, css, open_blank_tab, open_tab }
import ../player { expect_in_sight, muddled_order, open_what_is_solid, reach_the_search, say, tell }
import ../reader { varied_nights }
import ../rules/mystery { Mystery }

with test_tabs

test "a close-up gives the description, the evidence, the mark and the minutes" {
  tab = open_tab("/")
  tab.click("Look at the post")
  expect tab.texts(css(".cost")) == ["2 minutes"]
  expect tab.has_text(css(".evidence"), "cling to any finger. One envelope has a ragged mouth")
  expect tab.texts(css(".evidence b")) == ["On the top envelope, a tuft of wool."]
}

test "the pink shows what you said, and is in register only when that's right" {
  tab = open_tab("/")
  tab.click("Look around the hall")
  tab.click("I hung up the coat")
  expect tab.count(css(".picture .pink:not(.in-register) > [data-act='coat first']")) == 1
  expect tab.is_visible("No. That would have left it some other way.")
  tab.click("I went through the pockets")
  expect tab.count(css(".picture .pink > [data-act]")) == 1
  expect tab.count(css(".picture .pink.in-register > [data-act='coat third']")) == 1
  expect tab.has_text(css(".verdict"), "Short stay, the ticket said.")
  tab.click("Take it back")
  expect tab.count(css(".picture .pink > [data-act]")) == 0
}

test "disowning prints a thing in yellow, and lets what followed it into register" {
  tab = open_tab("/")
  tab.click("Look at the post")
  tab.click("I tore open a letter")
  expect tab.is_visible("Yes, but not yet. Where would the wool have come from?")
  tab.click("Your story")
  expect tab.texts(css(".doubtful")) == ["and then you tore open a letter,"]
  tab.click("Look at the coat")
  tab.click("That wasn’t me")
  expect tab.count(css(".picture .yellow > [data-act='coat third']")) == 1
  expect tab.count(css(".picture .pink.in-register > [data-act='post second']")) == 1
  tab.click("Your story")
  expect tab.texts(css(".recital")) == ["You came in, and then you tore open a letter, and then"]
  expect tab.count(css(".doubtful")) == 0
  expect tab.texts(css(".denial")) == ["It wasn’t you at the coat."]
}

test "in a short window the choices hold still, and taking back is in sight" {
  set_time_limit(120s)
  tab = open_tab("/")
  tab.resize(1366, 650)
  tab.click("Look at the coat")
  before = tab.bounding_box("I let the coat fall")
  tab.click("That wasn’t me")
  expect (tab.bounding_box("I let the coat fall").y - before.y).abs() < 1.0
  take_back = tab.bounding_box("Take it back")
  expect take_back.y + take_back.height < tab.bounding_box(css(".strip")).y
}

test "the chair is in the middle of its close-up" {
  set_time_limit(120s)
  tab = open_tab("/")
  tell(tab, 2)
  tab.click("Look at the chair")
  frame = tab.bounding_box(css(".detail"))
  chair = tab.bounding_box(css(".detail [data-act='chair second']"))
  expect (chair.x + chair.width / 2.0 - (frame.x + frame.width / 2.0)).abs() < 8.0
}

fn expect_caption_in_sight(tab: BrowserTab) {
  (caption, house) = (tab.bounding_box(css(".caption")), tab.bounding_box(css(".frame")))
  expect caption.y >= house.y + house.height and caption.y + caption.height <= 800.0
}

test "on a phone, a look brings the caption, evidence, choices and your minutes into sight" {
  set_time_limit(120s)
  tab = open_blank_tab()
  if each(false, true) { tab.add_touch_screen() }
  tab.resize(390, 800)
  tab.set_reduced_motion(true)
  tab.visit("/")
  reach_the_search(tab, order: muddled_order, opens_drawers: false)

  // From the top of the page, and from the bottom. The chair has the longest evidence.
  for (thing, scroll) in [("cup", -2000.0), ("chair", -2000.0), ("cup", 2000.0)] {
    tab.click("The keys")
    tab.scroll_by(css(".clock"), 0.0, scroll)
    tab.click("Look at the {thing}")
    expect tab.count(css(".choice")) == 4
    for part in [".evidence", ".choices", ".look-here"] { expect_in_sight(tab, css(part), 800) }
    expect_caption_in_sight(tab)
    expect_in_sight(tab, css(".tally span", text: "22 of 22 minutes"), 800)
  }
}

fn look_on_a_phone(tab: BrowserTab, thing: Thing) {
  tab.click("Look at the {thing.name}")
  expect_caption_in_sight(tab)
  for part in [".evidence", ".tally", ".choices", ".verdict"] {
    expect_in_sight(tab, css(part), 800)
  }
}

test "on a phone, that holds for all 42 acts, and under the longer caption of the retracing" {
  set_time_limit(480s)
  seed = each(varied_nights)
  tab = open_blank_tab()
  tab.add_touch_screen()
  tab.resize(390, 800)
  tab.set_reduced_motion(true)
  tab.visit("/?night={seed}")
  for thing in Thing.all {
    look_on_a_phone(tab, thing)
    before = tab.bounding_box(css(".choices")).y
    tab.click("That wasn’t me")
    expect (tab.bounding_box(css(".choices")).y - before).abs() < 1.0
    open_what_is_solid(tab)
  }

  say(tab, Mystery(seed).hiding_place.name, "Look for the keys here")
  expect tab.has_text(css(".caption"), "The yellow trail")
  for thing in Thing.all { look_on_a_phone(tab, thing) }
}

test "the search and its price are in sight, and never cover the close-up's picture" {
  set_time_limit(480s)
  tab = open_tab("/")
  tab.set_reduced_motion(true)
  reach_the_search(tab, order: muddled_order, opens_drawers: false)
  for (width, height) in [(1280, 800), (390, 800), (1366, 650), (768, 1024), (1920, 1080)] {
    tab.resize(width, height)
    for thing in ["chair", "tap", "fern", "window"] {
      tab.click("Look at the {thing}")
      for part in ["Look for the keys here", css(".look-here .price")] {
        expect_in_sight(tab, part, height)
        for covered in [".detail", ".cost"] {
          expect not tab.bounding_box(part).overlaps(tab.bounding_box(css(covered)))
        }
      }
    }
  }
}

test "the choices hold still when the search comes and goes" {
  set_time_limit(120s)
  tab = open_tab("/")
  tab.resize(1280, 800)
  reach_the_search(tab, order: muddled_order, opens_drawers: false)
  before = tab.bounding_box(css(".choices")).y
  expect tab.is_visible("Look for the keys here")
  tab.click("Take it back")
  expect not tab.is_visible("Look for the keys here")
  expect (tab.bounding_box(css(".choices")).y - before).abs() < 1.0
}
