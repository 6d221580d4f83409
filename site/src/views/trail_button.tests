// The button in the scene where the keys turn out to be theirs.
import test_tabs { BrowserTab, css, open_tab }
import ../player {
  expect_in_sight_below_clues, finish, leaf_on, muddled_order, reach_the_search, retrace, time_on,
}
import ../save_helpers { moves_telling, open_with_save, replace_save, save_in, save_of }
import ../reader { varied_nights }
import ../rules/game { Move }
import ../rules/house { Thing }
import ../rules/mystery { Mystery }

with test_tabs

const warning = "Their trail needn’t begin where the keys were."

fn expect_row_in_sight(tab: BrowserTab, thing: Str, height: Int) {
  expect leaf_on(tab) == "Workings"
  expect_in_sight_below_clues(tab, css("[data-row={thing}]"), height)
}

test "one press or two opens the workings at a row of theirs, and changes nothing" {
  set_time_limit(240s)
  tab = open_tab("/")
  tab.resize(each(1280, 390), 800)
  reach_the_search(tab, order: muddled_order)
  tab.click("Search the record")
  expect tab.has_text(css(".leaf"), warning)
  saved = save_in(tab)
  for is_double in [false, true] {
    tab.click("The keys")
    if is_double {
      tab.double_click("Work out their trail")
    } else {
      tab.click("Work out their trail")
    }

    expect_row_in_sight(tab, "fire", 800)
    expect save_in(tab) == saved and time_on(tab) == "8:00"
  }

  finish(tab, "8:00, early.")
}

test "it's the same when their trail does begin where the keys were" {
  set_time_limit(120s)
  denied = ["record", "tap", "chair", "fire"]
  tab = open_tab("/")
  tab.resize(1280, 800)
  reach_the_search(tab, denying: denied)
  tab.click("Search the record")
  expect tab.has_text(css(".leaf"), warning)
  tab.click("Work out their trail")
  expect_row_in_sight(tab, "record", 800)
  retrace(tab, denied)
  tab.click("Ask them for the keys")
  expect tab.texts(css("h2")) == ["Still Warm"] and time_on(tab) == "8:00"
}

// A button that chose a place for you would either give it away, or lead you to a wrong guess.
test "from the search to the meeting, no button that leads on chooses a place for you" {
  set_time_limit(120s)
  seed = each(varied_nights)
  mystery = Mystery(seed)
  trail = mystery.night.order.map(thing => Move.follow(mystery.night.act(thing)))
  onward = [Move.search(mystery.hiding_place)] + trail
  moves = moves_telling(seed, Thing.all) + onward[..each(0, 1, 2, 14, 15)]
  tab = open_with_save(save_of([(seed, moves)]))
  saved = save_in(tab)
  for leaf in ["Your story", "The keys", "Workings"] {
    tab.click(leaf)
    for words in tab.texts(css(".press")) {
      tab.click(words)
      expect tab.count(css(".choices, .thing[aria-pressed=true]")) == 0 and time_on(tab) == "8:00"
      replace_save(tab, saved)
      tab.click(leaf)
    }
  }
}

test "it shows the topmost of their rows, wherever their first step and the keys' place are" {
  set_time_limit(240s)
  (width, height) = each((1280, 800), (1024, 620), (390, 800), (360, 640), (844, 340))
  var shown_at = List<F64>()
  for theirs in [[Thing.fire, :cup, :record], [:fire, :record, :cup]] {
    // The topmost is so far down that it has to be scrolled to.
    lowered = theirs.map(thing => Move.move_row(thing, 13))
    tab = open_with_save(save_of([(1, moves_telling(1, theirs) + lowered + [:search(:record)])]))
    tab.resize(width, height)
    tab.click("The keys")
    tab.click("Work out their trail")
    expect_row_in_sight(tab, "fire", height)
    shown_at.push(tab.bounding_box(css("[data-row=fire]")).y)
    tab.close()
  }

  expect shown_at[0] == shown_at[1]
}
