import json
import test_tabs { BrowserTab, css, open_blank_tab, open_tab }
import ./player {
  begin_again, finish, first_night, lose_the_keys_to_them, reach_the_search, retrace, say, tell,
}
import ./saves { moves_telling, open_with_save, replace_save, save_in, set_aside_in }

with test_tabs

test "a morning survives a reload" {
  tab = open_tab("/")
  tell(tab, 4, denying: ["fern"])
  tab.reload()
  expect tab.texts(css(".story .is-in_register b")) == ["coat", "post", "cup"]
  expect tab.texts(css(".lane.theirs b")) == ["fern"] and tab.count(css(".thing")) == 8
}

test "each night has its own address and its own story" {
  tab = open_tab("/")
  tell(tab, 4)
  tab.type("Night no.", "2")
  tab.click("Go")
  expect tab.address() == "/?night=2" and tab.is_visible("0 of 19 minutes")
  expect tab.has_text(css(".leaf"), "You came in at 11:41")
  tab.click("Close up")
  expect tab.texts(css("h2")) == ["The coat"]
  tab.back()
  expect tab.value("Night no.") == "1" and tab.is_visible("8 of 22 minutes")
  tab.click("Another night")
  expect tab.value("Night no.") != "1" and tab.count(css(".story b")) == 0
}

test "a night that doesn't exist gives way to the one that was last played" {
  tab = open_tab("/?night=7")
  say(tab, "coat", "That wasn’t me")
  wrong = each("0", "10000", "soon", "")
  tab.visit("/?night={wrong}")
  expect tab.address() == "/?night=7"
  tab.type("Night no.", wrong)
  tab.press("enter")
  tab.click("Look at the post")
  expect tab.is_visible("Choose from 1 to 9999.") and tab.value("Night no.") == wrong
  expect tab.address() == "/?night=7"
}

test "beginning again asks first, and shuts the doors in every tab" {
  (tab, other) = (open_tab("/"), open_tab("/"))
  tell(other, 4)
  tab.click("Begin again")
  tab.click("Cancel")
  expect tab.is_visible("8 of 22 minutes")
  begin_again(tab)
  expect tab.is_visible("0 of 22 minutes") and tab.is_disabled("Begin again")
  expect other.texts(css("h2")) == ["The coat"]
}

test "beginning again forgets that night, and keeps the others and the endings found" {
  set_time_limit(120s)
  tab = open_tab("/")
  reach_the_search(tab, denying: ["cup", "fire", "chair"])
  tab.click("Search the record")
  say(tab, "bath", "That wasn’t me")
  tab.click("Lose them again")
  expect tab.value("Night no.") != "1"
  say(tab, "coat", "That wasn’t me")
  begin_again(tab)
  tab.reload()
  expect tab.count(css(".lane.theirs b")) == 0
  tab.visit("/?night=1")
  tab.click("The keys")
  expect tab.texts(css("h2")) == ["Where You Left Them"] and tab.is_visible("2 of 6 endings found")
}

test "two tabs can play different nights at once" {
  (tab, other) = (open_tab("/"), open_tab("/?night=2"))
  say(tab, "coat", "That wasn’t me")
  say(other, "post", "That wasn’t me")
  say(tab, "post", "I sorted the post")
  expect tab.texts(css(".lane.theirs b")) == ["coat"] and tab.is_visible("2 of 22 minutes")
  expect other.texts(css(".lane.theirs b")) == ["post"] and other.is_visible("0 of 19 minutes")
}

test "the game can be played with a damaged save" {
  tab = open_with_save("not json")
  tell(tab, 3)
  expect tab.is_visible("4 of 22 minutes")
}

test "the game can be played with no room to save" {
  tab = open_blank_tab()
  tab.set_storage_full(true)
  tab.visit("/")
  tell(tab, 3)
  expect tab.is_visible("4 of 22 minutes")
}

test "a morning that the first version saved is still read" {
  saved_moves = [
    `{"recall":{"thing":"post","way":"second"}}`,
    `{"recall":{"thing":"coat","way":"third"}}`,
    `{"reorder":["coat",0]}`,
    `{"open":"kitchen_door"}`,
    `{"disown":"tap"}`,
    `{"disown":"cup"}`,
    `{"take_back":"tap"}`,
  ].join(",")

  tab = open_with_save(`{"latest":1,"moves":[[1,[` + saved_moves + `]]],"endings":[]}`)
  expect tab.texts(css(".story .is-in_register b")) == ["coat", "post"]
  expect tab.texts(css(".lane.theirs b")) == ["cup"]
}

test "a save from when any change undid the retracing has all its progress" {
  set_time_limit(120s)
  tab = open_tab("/")
  lose_the_keys_to_them(tab)

  // That page made its player retrace the cup and the record twice.
  (cup, record, fire) = (followed("cup"), followed("record"), followed("fire"))
  retold = `{"take_back":"window"},{"recall":{"thing":"window","way":"first"}}`
  later = "{cup},{record},{retold},{cup},{record},{fire},\"ask\""
  replace_save(tab, save_in(tab).replace("]]]", ",{later}]]]"))
  tab.reload()
  tab.click("The keys")
  expect tab.texts(css("h2")) == ["Still Warm"]
}

fn followed(thing: Str) -> Text { `{"follow":{"thing":"` + thing + `","way":"first"}}` }

test "a save that was edited by hand gets only its fair moves" {
  saved_moves = [
    `{"recall":{"thing":"coat","way":"third"}}`,
    `{"reorder":["coat",9007199254740991]}`,
    `{"open":"front_room_door"}`,
    `{"disown":"record"}`,
    `{"search":"record"}`,
    `{"follow":{"thing":"record","way":"first"}}`,
    `"ask"`,
  ].join(",")

  tab = open_with_save(`{"latest":1,"moves":[[1,[` + saved_moves + `]]],"endings":[]}`)
  expect tab.texts(css(".totals span")) == ["You", "1 of 22 minutes", "Not you", "0 minutes"]
  expect tab.texts(css(".thing")) == ["coat", "post"] and tab.count(css(".car.in-register")) == 0
}

test "two tabs can take turns at one night" {
  (tab, other) = (open_tab("/"), open_tab("/"))
  say(tab, "coat", "I went through the pockets")
  say(other, "post", "That wasn’t me")
  tab.click("Open the kitchen door")
  say(other, "cup", "That wasn’t me")
  for player in [tab, other] {
    expect player.texts(css(".totals span")) == ["You", "1 of 22 minutes", "Not you", "6 minutes"]
  }
}

const damage_notice = "Some of your saved game couldn’t be read, and has been left out."

const two_nights = `{"latest":1,"moves":[[1,[{"recall":{"thing":"coat","way":"third"}},`
  + `{"disown":"post"}]],[6,[{"disown":"coat"},{"disown":"post"}]]],"endings":["lodger"]}`

fn expect_both_nights(tab: BrowserTab) {
  tab.visit("/?night=1")
  expect tab.texts(css(".totals span")) == ["You", "1 of 22 minutes", "Not you", "2 minutes"]
  tab.visit("/?night=6")
  expect tab.texts(css(".lane.theirs b")) == ["coat", "post"] and tab.is_visible("3 minutes")
}

test "a move that can't be read is skipped, and the page says so until your next move" {
  damaged = two_nights.replace(`{"disown":"coat"},`, `{"disown":"coat"},{"disown":"hat"},`)
  tab = open_with_save(damaged)
  expect_both_nights(tab)
  tab.click("Look at the coat")
  expect tab.is_visible(damage_notice)
  tab.click("Open the kitchen door")
  expect not tab.is_visible(damage_notice) and set_aside_in(tab) == damaged
  tab.reload()
  expect not tab.is_visible(damage_notice) and tab.count(css(".thing")) == 5
  expect_both_nights(tab)
}

test "wherever a save is damaged, all the rest of it is kept, and the old text is set aside" {
  set_time_limit(120s)
  junk = each(`null`, `"hat"`, `[6,{}]`, `{"open":"sideboard","open":1e999}`, `{"disown":"ca`)

  // The junk takes the place of a move in either night, of a night's entry, or of an ending.
  next = each(`{"recall"`, `{"disown":"coat"}`, `[6,`, `"lodger"`)
  damaged = two_nights.replace(next, "{junk},{next}")
  tab = open_with_save(damaged)
  expect tab.is_visible(damage_notice)
  tab.click("Open the kitchen door")
  expect save_in(tab) == two_nights.replace("]],[6", `,{"open":"kitchen_door"}]],[6`)
  expect not tab.is_visible(damage_notice) and set_aside_in(tab) == damaged
}

test "an ending that can't be read is skipped, and the others still count" {
  set_time_limit(120s)
  tab = open_with_save(two_nights.replace(`"lodger"`, `"lodger","nonsense"`))
  expect_both_nights(tab)
  expect tab.is_visible(damage_notice)
  tab.visit("/?night=1")
  lose_the_keys_to_them(tab)
  retrace(tab, ["cup", "record", "fire"])
  tab.click("Ask them for the keys")
  expect tab.texts(css("h2")) == ["Still Warm"] and tab.is_visible("2 of 6 endings found")
}

test "the line is shown if nothing can be read, and not for a sound save, or for none" {
  expect not open_tab("/").is_visible(damage_notice)
  expect not open_with_save(two_nights).is_visible(damage_notice)
  tab = open_with_save("not json")
  expect tab.is_visible(damage_notice) and tab.is_visible("0 of 22 minutes")
  tell(tab, 1)
  expect not tab.is_visible(damage_notice) and tab.is_visible("1 of 22 minutes")
}

test "a damaged save opens at the night that was last played, and plays on with no room to save" {
  damaged = two_nights.replace(`"latest":1`, `"latest":6`).replace("lodger", "hat")
  tab = open_with_save(damaged)
  expect tab.address() == "/?night=6"
  tab.set_storage_full(true)
  tab.click("Open the kitchen door")
  tab.click("Open the front room door")
  expect tab.count(css(".thing")) == 8 and save_in(tab) == damaged
  expect not tab.is_visible(damage_notice)
  tab.set_storage_full(false)
  say(tab, "tap", "I ran the tap")
  expect_both_nights(tab)
  expect tab.count(css(".thing")) == 8 and set_aside_in(tab) == damaged
}

test "a save that's damaged while two tabs are open is salvaged in both" {
  (tab, other) = (open_tab("/?night=1"), open_tab("/?night=6"))
  replace_save(tab, two_nights.replace("lodger", "hat"))
  expect tab.is_visible(damage_notice) and other.is_visible(damage_notice)
  for player in [tab, other] { player.click("Open the kitchen door") }
  for player in [tab, other] {
    expect player.count(css(".thing")) == 5 and not player.is_visible(damage_notice)
  }

  expect_both_nights(tab)
}

test "beginning again with a damaged save forgets that night, and keeps what was salvaged" {
  tab = open_with_save(two_nights.replace("lodger", "hat"))
  begin_again(tab)
  tab.reload()
  expect tab.is_visible("0 of 22 minutes") and not tab.is_visible(damage_notice)
  tab.visit("/?night=6")
  expect tab.texts(css(".lane.theirs b")) == ["coat", "post"]
}

const with_movers = `{"latest":1,"mover":[[1,[{"disown":"coat"},{"disown":"post"}]],`
  + `[6,[{"disown":"coat"}]]],"endings":["lodger"]}`

test "a save whose moves are misspelled is set aside, and its endings still count" {
  set_time_limit(120s)
  tab = open_with_save(with_movers)
  expect tab.is_visible(damage_notice) and tab.is_disabled("Begin again")
  say(tab, "coat", "That wasn’t me")
  expect not tab.is_visible(damage_notice)
  expect set_aside_in(tab) == with_movers
  begin_again(tab)
  lose_the_keys_to_them(tab)
  finish(tab, "8:00, early.")
  expect tab.is_visible("2 of 6 endings found")
}

test "a save that lacks a part, or has a strange one, keeps its nights and shows the line" {
  set_time_limit(120s)
  sound = with_movers.replace("mover", "moves")
  text = each(
    sound,
    sound.replace("endings", "ending"),
    sound.replace("latest", "lates"),
    sound.replace(`,"endings":["lodger"]`, ""),
    sound.replace(`["lodger"]`, `["lodger"],"x":1`),
  )

  tab = open_with_save(text)
  for (seed, minutes) in [(1, "3 minutes"), (6, "1 minute")] {
    tab.visit("/?night={seed}")
    expect tab.texts(css(".totals .theirs span")) == ["Not you", minutes]
    expect tab.is_visible(damage_notice) == (text != sound)
  }

  say(tab, "post", "That wasn’t me")
  expect not tab.is_visible(damage_notice)
  expect set_aside_in(tab) == if text == sound { none } else { some(text) }
}

test "an ending that the save has lost counts while it's on show, and after beginning again" {
  set_time_limit(120s)
  tab = open_tab("/")
  lose_the_keys_to_them(tab)
  finish(tab, "8:00, early.")
  replace_save(tab, save_in(tab).replace("handed_back", "handed_bck"))
  tab.reload()
  tab.click("The keys")
  expect tab.is_visible(damage_notice) and tab.is_visible("1 of 6 endings found")
  begin_again(tab)
  everything = first_night.map(((thing, _)) => thing)
  reach_the_search(tab, denying: everything)
  tab.click("Search the record")
  retrace(tab, everything)
  tab.click("Ask them for the keys")
  expect tab.is_visible("2 of 6 endings found")
}

type Afterward = take_back | disown | press_a_clue | begin_again | play_after_back | play_elsewhere

test "however the save lost it, an ending that's been on show stays found, whatever you do next" {
  set_time_limit(120s)
  (endings, count) = each(
    (`"endings":["own_hnds","visitor"]`, 2),
    (`"ending":["own_hands","visitor"]`, 1),
    (`"endings":["own_hands`, 1),
    (`"endings":[]`, 1),
    (`"endings":["visitor","visitor"]`, 2),
  )

  to_the_keys = moves_telling(1, [:cup, :fire, :bath]) + [:search(:record)]
  tab = open_with_save(`{"latest":6,"moves":[[1,` + "{json.encode(to_the_keys)}]],{endings}}")
  tab.type("Night no.", "1")
  tab.click("Go")
  tab.click("The keys")
  expect tab.texts(css("h2")) == ["Where You Left Them"]
  expect tab.is_visible("{count} of 6 endings found")
  match each(Afterward.all) {
    :take_back => say(tab, "window", "Take it back")
    :disown => say(tab, "record", "That wasn’t me")
    :press_a_clue => {
      tab.click("Workings")
      tab.click("They aren’t in the kitchen.")
    }
    :begin_again => begin_again(tab)
    :play_after_back => {
      tab.back()
      say(tab, "coat", "That wasn’t me")
    }
    :play_elsewhere => {
      tab.click("Lose them again")
      say(tab, "coat", "That wasn’t me")
    }
  }

  shelf = json.decode<Shelf>(save_in(tab))
  expect Set.of(shelf.endings).size == count and shelf.endings.has(:own_hands)
}
