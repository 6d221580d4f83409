// Saving, and beginning again.
import test_tabs { css, open_blank_tab, open_tab }
import ./player { begin_again, reach_the_search, say, tell }
import ./save_helpers { open_with_save }

with test_tabs

test "a morning survives a reload" {
  tab = open_tab("/")
  tell(tab, 4, denying: ["fern"])
  tab.reload()
  expect tab.texts(css(".story .is-in_register b")) == ["coat", "post", "cup"]
  expect tab.texts(css(".lane.theirs b")) == ["fern"] and tab.count(css(".thing")) == 8
}

test "the game can be played with no room to save" {
  tab = open_blank_tab()
  tab.set_storage_full(true)
  tab.visit("/")
  tell(tab, 3)
  expect tab.is_visible("4 of 22 minutes")
}

test "a save that was edited by hand gets only its fair moves" {
  saved_moves = [
    `{"recall":{"thing":"coat","way":"third"}}`,
    `{"reorder":["coat",9007199254740991]}`,
    `{"open":"front_room_door"}`,
    `{"disown":"record"}`,
    `{"search":"record"}`,
    `{"follow":{"thing":"record","way":"first"}}`,
    `"ask"`,
  ].join(",")

  tab = open_with_save(`{"latest":1,"moves":[[1,[` + saved_moves + `]]],"endings":[]}`)
  expect tab.texts(css(".totals span")) == ["You", "1 of 22 minutes", "Not you", "0 minutes"]
  expect tab.texts(css(".thing")) == ["coat", "post"] and tab.count(css(".car.in-register")) == 0
}

test "beginning again forgets that night, and keeps the others and the endings found" {
  set_time_limit(120s)
  tab = open_tab("/")
  reach_the_search(tab, denying: ["cup", "fire", "chair"])
  tab.click("Search the record")
  say(tab, "bath", "That wasn’t me")
  tab.click("Lose them again")
  expect tab.value("Night no.") != "1"
  say(tab, "coat", "That wasn’t me")
  begin_again(tab)
  tab.reload()
  expect tab.count(css(".lane.theirs b")) == 0
  tab.visit("/?night=1")
  tab.click("The keys")
  expect tab.texts(css("h2")) == ["Where You Left Them"] and tab.is_visible("2 of 6 endings found")
}
