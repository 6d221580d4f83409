// Steps for page tests. Most of them play the first night, which is written out here by hand.
import test_tabs { BrowserTab, css }

pub const first_night = [
  ("coat", "went through the pockets"),
  ("post", "tore open a letter"),
  ("fern", "walked into the fern"),
  ("cup", "made tea and forgot it"),
  ("record", "played a record out loud"),
  ("tap", "put the flowers in water"),
  ("chair", "stood on the chair"),
  ("fire", "got the fire going"),
  ("stairs", "went up and left the light on"),
  ("cat", "dried the cat"),
  ("bath", "lay in the empty bath"),
  ("book", "put the book to bed"),
  ("mirror", "covered the mirror"),
  ("window", "opened the window"),
]

// The first night's clues.
pub const timer = "They’re with a thing that took 3 or 4 minutes."
pub const tape = "They’re still jingling after the coat."
pub const note = "They aren’t in the kitchen."
pub const diary = "They were put down before anyone got to the fire."

pub const upstairs = "stairs cat bath book mirror window"
pub const true_order = "coat post fern cup record tap chair fire {upstairs}"

// The fire, the record and the cup are out of turn here, and the rest are in the true order.
pub const muddled_order = "coat post fire record cup fern tap chair {upstairs}"

// Gives a true account of the night's first `count` acts, and opens whatever turns solid.
pub fn tell(tab: BrowserTab, count: Int, denying: [Str] = []) {
  for (thing, _) in first_night[..count] {
    account_for(tab, thing, denying)
    open_what_is_solid(tab)
  }
}

// Accounts for the whole night, so that the search is on. The things are told or disowned in
// `order`, which is then the order of the rows. The keys are with the record.
pub fn reach_the_search(
  tab: BrowserTab,
  order: Str = true_order,
  denying: [Str] = ["cup", "record", "fire"],
  opens_drawers: Bool = true,
) {
  for thing in order.words() {
    account_for(tab, thing, denying)
    if opens_drawers { open_what_is_solid(tab) } else { open_solid_doors(tab) }
  }
}

fn account_for(tab: BrowserTab, thing: Str, denying: [Str]) {
  (_, deed) = first_night.first_where(((name, _)) => name == thing) else panic("no such thing")
  say(tab, thing, if denying.has(thing) { "That wasn’t me" } else { "I {deed}" })
}

fn open_solid_doors(tab: BrowserTab) {
  for door in ["kitchen door", "front room door", "stair gate", "bathroom door", "bedroom door"] {
    if tab.is_visible("Pull open the {door}") { tab.click("Pull open the {door}") }
  }
}

pub fn open_what_is_solid(tab: BrowserTab) {
  while tab.count(css(".latch")) > 0 { tab.click(css(".latch:last-child")) }
}

pub fn say(tab: BrowserTab, thing: Str, words: Str) {
  tab.click("Look at the {thing}")
  tab.click(words)
}

pub fn retrace(tab: BrowserTab, denied: [Str]) {
  for (thing, deed) in first_night {
    if denied.has(thing) { say(tab, thing, "They {deed}") }
  }
}

// Goes as far as the gap where the keys were, with their rows muddled and the drawers shut.
pub fn lose_the_keys_to_them(tab: BrowserTab) {
  reach_the_search(tab, order: muddled_order, opens_drawers: false)
  say(tab, "record", "Look for the keys here")
}

// Goes on from the gap to the ending without a slip.
pub fn finish(tab: BrowserTab, leaving: Str) {
  retrace(tab, ["cup", "record", "fire"])
  tab.click("Ask them for the keys")
  expect tab.texts(css("h2")) == ["Still Warm"]
  expect tab.has_text(css(".setting-off"), "You leave at {leaving}")
}

pub fn begin_again(tab: BrowserTab) {
  tab.click("Begin again")
  tab.click("Forget it")
}

pub fn row_of(thing: Str, part: Str = "") -> Text { css("li:has([data-row={thing}]) {part}") }

// Turns to the workings, and reads the rows from the top.
pub fn rows_on(tab: BrowserTab) -> Text {
  tab.click("Workings")
  tab.texts(css(".entry b")).join(" ")
}

pub fn crossed_on(tab: BrowserTab) -> Text { tab.texts(css(".crossed-out b")).join(" ") }

pub fn report_on(tab: BrowserTab) -> Text { tab.texts(css(".pinned [role=status]"))[0] }

// Returns the line that says how many rows it crossed out.
pub fn press_clue(tab: BrowserTab, clue: Str) -> Text {
  tab.click(clue)
  report_on(tab)
}

pub fn leaf_on(tab: BrowserTab) -> Text {
  tab.texts(css("[role=tab][aria-selected=true]")).join(" ")
}

pub fn time_on(tab: BrowserTab) -> Text { tab.texts(css(".clock time"))[0] }

// It's wholly inside the window and the part of the leaf that shows, and clear of the picture and
// the clock.
pub fn expect_in_sight(tab: BrowserTab, target: Str, window_height: Int) {
  (box, leaf) = (tab.bounding_box(target), tab.bounding_box(css(".leaf")))
  expect box.y.round() >= max(0.0, leaf.y).floor()
  expect (box.y + box.height).round() <= min(F64(window_height), leaf.y + leaf.height).ceil()
  for cover in [".frame", ".clock"] { expect not box.overlaps(tab.bounding_box(css(cover))) }
}

// In the workings, the pinned clues can cover a row too.
pub fn expect_in_sight_below_clues(tab: BrowserTab, target: Str, window_height: Int) {
  expect_in_sight(tab, target, window_height)
  expect not tab.bounding_box(target).overlaps(tab.bounding_box(css(".pinned")))
}
