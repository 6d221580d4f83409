// Which endings count as found.
import json
import test_tabs { css, open_tab }
import ./player {
  begin_again, finish, first_night, lose_the_keys_to_them, muddled_order, open_what_is_solid,
  reach_the_search, retrace, say,
}
import ./save_helpers {
  damage_notice, moves_telling, open_with_save, replace_save, save_in, save_of,
}
import ./reader { readings }
import ./rules/house { Thing }
import ./rules/night { Night }
import ./rules/shelf { Shelf }

with test_tabs

test "an ending that the save has lost counts while it's on show, and after beginning again" {
  set_time_limit(120s)
  tab = open_tab("/")
  lose_the_keys_to_them(tab)
  finish(tab, "8:00, early.")
  replace_save(tab, save_in(tab).replace("handed_back", "handed_bck"))
  tab.reload()
  tab.click("The keys")
  expect tab.is_visible(damage_notice) and tab.is_visible("1 of 6 endings found")
  begin_again(tab)
  everything = first_night.map(((thing, _)) => thing)
  reach_the_search(tab, denying: everything)
  tab.click("Search the record")
  retrace(tab, everything)
  tab.click("Ask them for the keys")
  expect tab.is_visible("2 of 6 endings found")
}

type Afterward = take_back | disown | press_a_clue | begin_again | play_after_back | play_elsewhere

test "however the save lost it, an ending that's been on show stays found, whatever you do next" {
  set_time_limit(120s)
  (endings, count) = each(
    (`"endings":["own_hnds","visitor"]`, 2),
    (`"ending":["own_hands","visitor"]`, 1),
    (`"endings":["own_hands`, 1),
    (`"endings":[]`, 1),
    (`"endings":["visitor","visitor"]`, 2),
  )

  to_the_keys = moves_telling(1, [:cup, :fire, :bath]) + [:search(:record)]
  tab = open_with_save(`{"latest":6,"moves":[[1,` + "{json.encode(to_the_keys)}]],{endings}}")
  tab.type("Night no.", "1")
  tab.click("Go")
  tab.click("The keys")
  expect tab.texts(css("h2")) == ["Where You Left Them"]
  expect tab.is_visible("{count} of 6 endings found")
  match each(Afterward.all) {
    :take_back => say(tab, "window", "Take it back")
    :disown => say(tab, "record", "That wasn’t me")
    :press_a_clue => {
      tab.click("Workings")
      tab.click("They aren’t in the kitchen.")
    }
    :begin_again => begin_again(tab)
    :play_after_back => {
      tab.back()
      say(tab, "coat", "That wasn’t me")
    }
    :play_elsewhere => {
      tab.click("Lose them again")
      say(tab, "coat", "That wasn’t me")
    }
  }

  shelf = json.decode<Shelf>(save_in(tab))
  expect Set.of(shelf.endings).size == count and shelf.endings.has(:own_hands)
}

test "a lost ending counts once it's been on show, but only until a reload if you make no move" {
  set_time_limit(240s)
  tab = open_tab("/")
  reach_the_search(tab, order: muddled_order)
  tab.click("Search the record")
  finish(tab, "8:00, early.")
  replace_save(tab, save_in(tab).replace(`["handed_back"]`, "[]"))
  tab.visit("/?night=2")
  for thing in Thing.all {
    say(tab, thing.name, "That wasn’t me")
    open_what_is_solid(tab)
  }

  tab.click("Search the tap")
  night = Night(2)
  for thing in night.order {
    say(tab, thing.name, "They {readings(thing)[Int(night.act(thing).way)].deed}")
  }

  tab.click("Ask them for the keys")
  expect tab.texts(css("h2")) == ["Thank You for Having Me"]
  expect tab.is_visible("1 of 6 endings found")
  tab.type("Night no.", "1")
  tab.click("Go")
  tab.click("The keys")
  expect tab.is_visible("2 of 6 endings found")
  tab.back()
  tab.click("The keys")
  expect tab.address() == "/?night=2" and tab.is_visible("2 of 6 endings found")
  tab.reload()
  tab.click("The keys")
  expect tab.is_visible("1 of 6 endings found")
}

test "a move that reaches an ending saves it at once" {
  set_time_limit(120s)
  to_the_lodger = moves_telling(1, [:cup, :fire, :bath, :chair, :post]) + [:search(:record)]
  tab = open_with_save(save_of([(1, to_the_lodger)]))
  say(tab, "record", "That wasn’t me")
  expect save_in(tab).ends_with(`"endings":["lodger"]}`)
  retrace(tab, ["post", "cup", "record", "chair", "fire", "bath"])
  tab.click("Ask them for the keys")
  expect save_in(tab).ends_with(`"endings":["lodger","passenger"]}`)
}
