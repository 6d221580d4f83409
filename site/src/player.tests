// Steps for page tests. Most of them play the first night, which is written out here by hand.
import test_tabs { BrowserTab, css }

pub const first_night = [
  ("coat", "went through the pockets"),
  ("post", "tore open a letter"),
  ("fern", "walked into the fern"),
  ("cup", "made tea and forgot it"),
  ("record", "played a record out loud"),
  ("tap", "put the flowers in water"),
  ("chair", "stood on the chair"),
  ("fire", "got the fire going"),
  ("stairs", "went up and left the light on"),
  ("cat", "dried the cat"),
  ("bath", "lay in the empty bath"),
  ("book", "put the book to bed"),
  ("mirror", "covered the mirror"),
  ("window", "opened the window"),
]

// Gives a true account of the night's first `count` acts, and opens whatever turns solid.
pub fn tell(tab: BrowserTab, count: Int, denying: [Str] = []) {
  for (thing, deed) in first_night[..count] {
    say(tab, thing, if denying.has(thing) { "That wasn’t me" } else { "I {deed}" })
    open_what_is_solid(tab)
  }
}

pub fn open_what_is_solid(tab: BrowserTab) {
  while tab.count(css(".latch")) > 0 { tab.click(css(".latch:last-child")) }
}

pub fn say(tab: BrowserTab, thing: Str, words: Str) {
  tab.click("Look at the {thing}")
  tab.click(words)
}

pub fn retrace(tab: BrowserTab, denied: [Str]) {
  for (thing, deed) in first_night {
    if denied.has(thing) { say(tab, thing, "They {deed}") }
  }
}

// Disowns three acts against the night's order, and tells the rest truly. The drawers stay shut.
pub fn set_up(tab: BrowserTab) {
  denied = ["fire", "record", "cup"]
  tell(tab, 2)
  for thing in denied { say(tab, thing, "That wasn’t me") }
  for (thing, deed) in first_night[2..] {
    if thing == "stairs" { tab.click("Pull open the stair gate") }
    if thing == "bath" { tab.click("Pull open the bathroom door") }
    if thing == "book" { tab.click("Pull open the bedroom door") }
    if not denied.has(thing) { say(tab, thing, "I {deed}") }
  }
}

pub fn lose_the_keys_to_them(tab: BrowserTab) {
  set_up(tab)
  say(tab, "record", "Look for the keys here")
}

// Goes on from the gap to the ending without a slip.
pub fn finish(tab: BrowserTab, leaving: Str) {
  retrace(tab, ["cup", "record", "fire"])
  tab.click("Ask them for the keys")
  expect tab.texts(css("h2")) == ["Still Warm"]
  expect tab.has_text(css(".setting-off"), "You leave at {leaving}")
}

pub fn begin_again(tab: BrowserTab) {
  tab.click("Begin again")
  tab.click("Forget it")
}

pub fn row_of(thing: Str, part: Str = "") -> Text { css("li:has([data-row={thing}]) {part}") }

pub fn time_on(tab: BrowserTab) -> Text { tab.texts(css(".clock time"))[0] }

// It's wholly inside the window and the part of the leaf that shows, and clear of the picture and
// the clock.
pub fn expect_in_sight(tab: BrowserTab, target: Str, window_height: Int) {
  (box, leaf) = (tab.bounding_box(target), tab.bounding_box(css(".leaf")))
  expect box.y.round() >= max(0.0, leaf.y).floor()
  expect (box.y + box.height).round() <= min(F64(window_height), leaf.y + leaf.height).ceil()
  for cover in [".frame", ".clock"] { expect not box.overlaps(tab.bounding_box(css(cover))) }
}
