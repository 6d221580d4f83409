// What the page does with a save that it can't read whole.
import test_tabs { BrowserTab, css, open_tab }
import ./player {
  begin_again, crossed_on, finish, lose_the_keys_to_them, muddled_order, note, press_clue,
  reach_the_search, retrace, say, tape, tell,
}
import ./save_helpers {
  damage_notice, expect_both_nights, open_with_save, replace_save, save_in, set_aside_in,
  two_nights,
}

with test_tabs

test "the game can be played with a damaged save" {
  tab = open_with_save("not json")
  tell(tab, 3)
  expect tab.is_visible("4 of 22 minutes")
}

test "a move that can't be read is skipped, and the page says so until your next move" {
  damaged = two_nights.replace(`{"disown":"coat"},`, `{"disown":"coat"},{"disown":"hat"},`)
  tab = open_with_save(damaged)
  expect_both_nights(tab)
  tab.click("Look at the coat")
  expect tab.is_visible(damage_notice)
  tab.click("Open the kitchen door")
  expect not tab.is_visible(damage_notice) and set_aside_in(tab) == damaged
  tab.reload()
  expect not tab.is_visible(damage_notice) and tab.count(css(".thing")) == 5
  expect_both_nights(tab)
}

test "wherever a save is damaged, all the rest of it is kept, and the old text is set aside" {
  set_time_limit(120s)
  junk = each(`null`, `"hat"`, `[6,{}]`, `{"open":"sideboard","open":1e999}`, `{"disown":"ca`)

  // The junk takes the place of a move in either night, of a night's entry, or of an ending.
  next = each(`{"recall"`, `{"disown":"coat"}`, `[6,`, `"lodger"`)
  damaged = two_nights.replace(next, "{junk},{next}")
  tab = open_with_save(damaged)
  expect tab.is_visible(damage_notice)
  tab.click("Open the kitchen door")
  expect save_in(tab) == two_nights.replace("]],[6", `,{"open":"kitchen_door"}]],[6`)
  expect not tab.is_visible(damage_notice) and set_aside_in(tab) == damaged
}

test "an ending that can't be read is skipped, and the others still count" {
  set_time_limit(120s)
  tab = open_with_save(two_nights.replace(`"lodger"`, `"lodger","nonsense"`))
  expect_both_nights(tab)
  expect tab.is_visible(damage_notice)
  tab.visit("/?night=1")
  lose_the_keys_to_them(tab)
  retrace(tab, ["cup", "record", "fire"])
  tab.click("Ask them for the keys")
  expect tab.texts(css("h2")) == ["Still Warm"] and tab.is_visible("2 of 6 endings found")
}

test "the line is shown if nothing can be read, and not for a sound save, or for none" {
  expect not open_tab("/").is_visible(damage_notice)
  expect not open_with_save(two_nights).is_visible(damage_notice)
  tab = open_with_save("not json")
  expect tab.is_visible(damage_notice) and tab.is_visible("0 of 22 minutes")
  tell(tab, 1)
  expect not tab.is_visible(damage_notice) and tab.is_visible("1 of 22 minutes")
}

test "a damaged save opens at the night that was last played, and plays on with no room to save" {
  damaged = two_nights.replace(`"latest":1`, `"latest":6`).replace("lodger", "hat")
  tab = open_with_save(damaged)
  expect tab.address() == "/?night=6"
  tab.set_storage_full(true)
  tab.click("Open the kitchen door")
  tab.click("Open the front room door")
  expect tab.count(css(".thing")) == 8 and save_in(tab) == damaged
  expect not tab.is_visible(damage_notice)
  tab.set_storage_full(false)
  say(tab, "tap", "I ran the tap")
  expect_both_nights(tab)
  expect tab.count(css(".thing")) == 8 and set_aside_in(tab) == damaged
}

test "beginning again with a damaged save forgets that night, and keeps what was salvaged" {
  tab = open_with_save(two_nights.replace("lodger", "hat"))
  begin_again(tab)
  tab.reload()
  expect tab.is_visible("0 of 22 minutes") and not tab.is_visible(damage_notice)
  tab.visit("/?night=6")
  expect tab.texts(css(".lane.theirs b")) == ["coat", "post"]
}

const with_movers = `{"latest":1,"mover":[[1,[{"disown":"coat"},{"disown":"post"}]],`
  + `[6,[{"disown":"coat"}]]],"endings":["lodger"]}`

test "a save whose moves are misspelled is set aside, and its endings still count" {
  set_time_limit(120s)
  tab = open_with_save(with_movers)
  expect tab.is_visible(damage_notice) and tab.is_disabled("Begin again")
  say(tab, "coat", "That wasn’t me")
  expect not tab.is_visible(damage_notice)
  expect set_aside_in(tab) == with_movers
  begin_again(tab)
  lose_the_keys_to_them(tab)
  finish(tab, "8:00, early.")
  expect tab.is_visible("2 of 6 endings found")
}

test "a save that lacks a part, or has a strange one, keeps its nights and shows the line" {
  set_time_limit(120s)
  sound = with_movers.replace("mover", "moves")
  text = each(
    sound,
    sound.replace("endings", "ending"),
    sound.replace("latest", "lates"),
    sound.replace(`,"endings":["lodger"]`, ""),
    sound.replace(`["lodger"]`, `["lodger"],"x":1`),
  )

  tab = open_with_save(text)
  for (seed, minutes) in [(1, "3 minutes"), (6, "1 minute")] {
    tab.visit("/?night={seed}")
    expect tab.texts(css(".totals .theirs span")) == ["Not you", minutes]
    expect tab.is_visible(damage_notice) == (text != sound)
  }

  say(tab, "post", "That wasn’t me")
  expect not tab.is_visible(damage_notice)
  expect set_aside_in(tab) == if text == sound { none } else { some(text) }
}

fn expect_not_yet_mended(tab: BrowserTab, damaged: Str) {
  expect tab.is_visible(damage_notice) and save_in(tab) == damaged and set_aside_in(tab) is none
}

test "a move that changes nothing doesn't mend the save, and nor does canceling “Begin again”" {
  damaged = `{"latest":1,"moves":[[1,[{"disown":"coat"},{"disown":"hat"}]]],"endings":[]}`
  tab = open_with_save(damaged)
  say(tab, "coat", "That wasn’t me")
  expect_not_yet_mended(tab, damaged)
  tab.click("Begin again")
  expect tab.is_visible("Forget night 1?")
  tab.click("Cancel")
  expect_not_yet_mended(tab, damaged)
  tab.click("Take it back")
  expect not tab.is_visible(damage_notice) and set_aside_in(tab) == damaged
  expect save_in(tab)
    == `{"latest":1,"moves":[[1,[{"disown":"coat"},{"take_back":"coat"}]]],"endings":[]}`
}

test "pressing a clue mends the save only if it crosses something out" {
  set_time_limit(120s)
  tab = open_tab("/")
  reach_the_search(tab, order: muddled_order)
  tab.click("Workings")
  tab.click(note)
  damaged = save_in(tab).replace(`"endings":[]`, `"endings":["hat"]`)
  replace_save(tab, damaged)
  tab.reload()
  tab.click("Workings")
  expect press_clue(tab, note) == "No rows newly crossed out by the note."
  expect_not_yet_mended(tab, damaged)
  expect press_clue(tab, tape) == "1 row newly crossed out, from the coat up."
  expect not tab.is_visible(damage_notice) and set_aside_in(tab) == damaged
  expect crossed_on(tab) == "coat cup tap chair"
}

test "a save that's cut short opens at its latest night, with the moves that are whole" {
  tab = open_with_save(
    `{"latest":6,"moves":[[1,[{"disown":"coat"},"ask",{"disown":"post"}]],`
      + `[6,[{"disown":"post"},{"disown":"co`
  )

  expect tab.address() == "/?night=6" and tab.is_visible(damage_notice)
  expect tab.texts(css(".lane.theirs b")) == ["post"]
  tab.visit("/?night=1")
  expect tab.texts(css(".totals .theirs span")) == ["Not you", "3 minutes"]
}

test "a save that has its moves twice shows the line, and keeps the first" {
  tab = open_with_save(
    `{"latest":1,"moves":[[1,[{"disown":"coat"},{"disown":"post"}]]],`
      + `"moves":[],"endings":["lodger"]}`
  )

  expect tab.is_visible(damage_notice)
  expect tab.texts(css(".totals .theirs span")) == ["Not you", "3 minutes"]
}
