// Saves that earlier versions of the page wrote.
import test_tabs { css, open_tab }
import ./player { lose_the_keys_to_them, muddled_order, rows_on, time_on }
import ./save_helpers { open_with_save, replace_save, save_in }

with test_tabs

test "a morning that the first version saved is still read" {
  saved_moves = [
    `{"recall":{"thing":"post","way":"second"}}`,
    `{"recall":{"thing":"coat","way":"third"}}`,
    `{"reorder":["coat",0]}`,
    `{"open":"kitchen_door"}`,
    `{"disown":"tap"}`,
    `{"disown":"cup"}`,
    `{"take_back":"tap"}`,
  ].join(",")

  tab = open_with_save(`{"latest":1,"moves":[[1,[` + saved_moves + `]]],"endings":[]}`)
  expect tab.texts(css(".story .is-in_register b")) == ["coat", "post"]
  expect tab.texts(css(".lane.theirs b")) == ["cup"]
}

test "a save from when any change undid the retracing has all its progress" {
  set_time_limit(120s)
  tab = open_tab("/")
  lose_the_keys_to_them(tab)

  // That page made its player retrace the cup and the record twice.
  (cup, record, fire) = (followed("cup"), followed("record"), followed("fire"))
  retold = `{"take_back":"window"},{"recall":{"thing":"window","way":"first"}}`
  later = "{cup},{record},{retold},{cup},{record},{fire},\"ask\""
  replace_save(tab, save_in(tab).replace("]]]", ",{later}]]]"))
  tab.reload()
  tab.click("The keys")
  expect tab.texts(css("h2")) == ["Still Warm"]
}

fn followed(thing: Str) -> Text { `{"follow":{"thing":"` + thing + `","way":"first"}}` }

const from_before_the_clock = [
  `{"latest":1,"moves":[[1,[{"recall":{"thing":"coat","way":"third"}},`,
  `{"recall":{"thing":"post","way":"second"}},{"open":"front_room_door"},{"open":"kitchen_door"},`,
  `{"disown":"fire"},{"disown":"record"},{"disown":"cup"},`,
  `{"recall":{"thing":"fern","way":"second"}},{"recall":{"thing":"tap","way":"third"}},`,
  `{"recall":{"thing":"chair","way":"second"}},{"open":"stair_gate"},`,
  `{"recall":{"thing":"stairs","way":"second"}},{"recall":{"thing":"cat","way":"second"}},`,
  `{"open":"bathroom_door"},{"recall":{"thing":"bath","way":"second"}},{"open":"bedroom_door"},`,
  `{"recall":{"thing":"book","way":"second"}},{"recall":{"thing":"mirror","way":"second"}},`,
  `{"recall":{"thing":"window","way":"first"}},{"search":"fern"},{"search":"record"},`,
  `{"follow":{"thing":"cup","way":"first"}},{"follow":{"thing":"record","way":"first"}},`,
  `{"follow":{"thing":"fire","way":"first"}},"ask"]]],"endings":["handed_back"]}`,
].join("")

test "a save from before the clock has its ending, its rows and its empty searches" {
  set_time_limit(120s)
  tab = open_with_save(from_before_the_clock)
  expect rows_on(tab) == muddled_order and tab.count(css(".crossed-out, .damage")) == 0
  tab.click("The keys")
  expect tab.texts(css("h2")) == ["Still Warm"] and time_on(tab) == "8:05"
  expect tab.has_text(css(".setting-off"), "You leave at 8:05, just in time.")
}
