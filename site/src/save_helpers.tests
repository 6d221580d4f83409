// Helpers for page tests that write a save, or read one back.
import json
import test_tabs { BrowserTab, css, open_blank_tab }
import ./rules/game { Move }
import ./rules/house { Thing }
import ./rules/latch { Latch }
import ./rules/night { Night, Seed }
import ./rules/shelf { Shelf }

// The address names no night, so the page opens at the save's latest.
pub fn open_with_save(text: Str) -> BrowserTab {
  tab = open_blank_tab()
  replace_save(tab, text)
  tab.visit("/")
  tab
}

// To an open page, this is another tab's doing.
pub fn replace_save(tab: BrowserTab, text: Str, is_heard: Bool = true) {
  tab.store(:local, "you-came-in", text, is_heard: is_heard)
}

pub fn save_in(tab: BrowserTab) -> Text {
  tab.stored(:local, "you-came-in") else panic("nothing was saved")
}

pub fn set_aside_in(tab: BrowserTab) -> Text? { tab.stored(:local, "you-came-in.unread") }

// A sound save of these nights' moves, with no endings.
pub fn save_of(nights: [(Seed, List<Move>)]) -> Text {
  var shelf = Shelf {}
  for (seed, moves) in nights {
    for move in moves { shelf.record(seed, move) }
  }

  json.encode(shelf)
}

// The moves that tell any night truly, but for `denied`, and open whatever turns solid.
pub fn moves_telling(seed: Seed, denied: [Thing]) -> List<Move> {
  night = Night(seed)
  night.order.flat_map(thing => {
    said: Move = if denied.has(thing) { :disown(thing) } else { :recall(night.act(thing)) }
    [said] + Latch.all.map(latch => Move.open(latch))
  })
}

pub const damage_notice = "Some of your saved game couldn’t be read, and has been left out."

pub const two_nights = `{"latest":1,"moves":[[1,[{"recall":{"thing":"coat","way":"third"}},`
  + `{"disown":"post"}]],[6,[{"disown":"coat"},{"disown":"post"}]]],"endings":["lodger"]}`

// The page has the moves of `two_nights`.
pub fn expect_both_nights(tab: BrowserTab) {
  tab.visit("/?night=1")
  expect tab.texts(css(".totals span")) == ["You", "1 of 22 minutes", "Not you", "2 minutes"]
  tab.visit("/?night=6")
  expect tab.texts(css(".lane.theirs b")) == ["coat", "post"] and tab.is_visible("3 minutes")
}
