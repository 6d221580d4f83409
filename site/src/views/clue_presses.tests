import test_tabs { css, open_tab }
import ../player {
  begin_again, crossed_on, diary, expect_in_sight, expect_in_sight_below_clues, finish,
  muddled_order, note, open_what_is_solid, press_clue, reach_the_search, report_on, retrace,
  rows_on, say, tape, time_on, timer, true_order, upstairs,
}

with test_tabs

test "four presses leave just the record, and a reload keeps the crosses" {
  set_time_limit(120s)
  tab = open_tab("/")
  reach_the_search(tab)
  tab.click("Workings")
  expect tab.texts(css(".pinned h3")) == ["Press a clue to cross out what it rules out"]
  expect report_on(tab) == "“Before” and “after” go by the order of the rows."
  expect press_clue(tab, timer) == "8 rows newly crossed out by the egg timer."
  expect crossed_on(tab) == "coat post fern tap stairs cat mirror window"
  expect press_clue(tab, note) == "2 rows newly crossed out by the note."
  expect press_clue(tab, tape) == "No rows newly crossed out, from the coat up."
  expect crossed_on(tab) == "coat post fern cup tap chair stairs cat mirror window"
  expect press_clue(tab, diary) == "3 rows newly crossed out, from the fire down."
  for _ in 0..2 {
    expect crossed_on(tab) == "coat post fern cup tap chair fire {upstairs}"
    expect rows_on(tab) == true_order
    expect tab.texts(css(".look")).join("") == "Search" and time_on(tab) == "8:00"
    tab.reload()
    tab.click("Workings")
  }
}

test "a press only adds crosses, on searched rows too, and each is restored from its row" {
  set_time_limit(120s)
  tab = open_tab("/")
  reach_the_search(tab)
  tab.click("Workings")
  tab.click("Search the tap")
  tab.click("Cross out the record")
  for count in ["3", "No"] {
    expect press_clue(tab, note) == "{count} rows newly crossed out by the note."
    expect crossed_on(tab) == "cup record tap chair"
    expect tab.texts(css("[data-row=tap] .look")) == ["Searched in vain"]
  }

  tab.click("Restore the chair")
  expect press_clue(tab, note) == "1 row newly crossed out by the note." and time_on(tab) == "8:05"
  for clue in [timer, tape, diary] { tab.click(clue) }
  expect tab.has_text(css(".caption"), "Restore something")
  tab.click("Restore the record")
  tab.click("Search the record")
  expect tab.texts(css("h2")) == ["The keys were here."]
}

test "a row that joins later isn't crossed out until the clue is pressed again" {
  set_time_limit(120s)
  tab = open_tab("/")
  say(tab, "coat", "I went through the pockets")
  say(tab, "post", "I tore open a letter")
  tab.click("Pull open the kitchen door")
  for thing in ["tap", "cup", "chair"] { say(tab, thing, "That wasn’t me") }
  tab.click("Pull open the kitchen drawer")
  tab.click("Workings")
  expect tab.texts(css(".pinned button")) == [timer]
  expect press_clue(tab, timer) == "3 rows newly crossed out by the egg timer."
  tab.click("Pull open the front room door")
  say(tab, "fern", "I walked into the fern")
  tab.click("Workings")
  expect crossed_on(tab) == "coat post tap"
  expect press_clue(tab, timer) == "1 row newly crossed out by the egg timer."
  expect crossed_on(tab) == "coat post tap fern"
}

test "on another night, the clues are pressed by keyboard alone" {
  set_time_limit(120s)
  tab = open_tab("/?night=417")
  late = "stairs cat mirror bath book window"
  for thing in "coat post fire cup chair record fern tap {late}".split(' ') {
    say(tab, thing, "That wasn’t me")
    open_what_is_solid(tab)
  }

  tab.press_in("The keys", "right")
  while not tab.is_focused("They’re still jingling after the cup.") { tab.press("tab") }
  for (keys, report, crossed) in [
    ("enter", "4 rows newly crossed out, from the cup up.", ""),
    ("tab tab space", "6 rows newly crossed out, from the stairs down.", " {late}"),
    ("shift+tab enter", "2 rows newly crossed out by the note.", " record fern {late}"),
    (
      "shift+tab shift+tab space",
      "1 row newly crossed out by the egg timer.",
      " chair record fern {late}",
    ),
  ] {
    for key in keys.split(' ') { tab.press(key) }
    expect report_on(tab) == report and crossed_on(tab) == "coat post fire cup{crossed}"
  }
}

test "pressing the clues leaves the retracing alone, and beginning again leaves none to press" {
  set_time_limit(120s)
  tab = open_tab("/")
  reach_the_search(tab)
  tab.click("Workings")
  tab.click("Search the record")
  retrace(tab, ["cup"])
  tab.click("Workings")
  before = tab.texts(css(".caption, .strip"))
  for clue in [timer, tape, note, diary] { tab.click(clue) }
  expect tab.count(css(".crossed-out")) == 13 and tab.texts(css(".caption, .strip")) == before
  retrace(tab, ["record"])
  expect tab.is_visible("They played a record out loud. And then?")
  finish(tab, "8:00, early.")
  begin_again(tab)
  tab.click("Workings")
  expect tab.count(css(".entry, .pinned button")) == 0
}

test "a press keeps your place, with the clues and its report in sight" {
  set_time_limit(120s)
  tab = open_tab("/")
  tab.resize(each(1280, 390), 800)
  tab.set_reduced_motion(true)
  reach_the_search(tab)
  tab.click("Workings")

  // With the record crossed out, the last press changes the caption, above the rows on a phone.
  tab.click("Cross out the record")
  last_row = css("[data-row=window]")
  tab.scroll_by(css("[data-row=coat]"), 0.0, 2000.0)
  place = tab.bounding_box(last_row).y
  expect press_clue(tab, diary) == "7 rows newly crossed out, from the fire down."
  expect_in_sight_below_clues(tab, last_row, 800)
  for target in [css(".outcome"), timer, tape, note, diary] { expect_in_sight(tab, target, 800) }
  for part in ["html", ".leaf", ".workings"] { expect not tab.overflows_horizontally(css(part)) }

  for clue in [diary, timer, tape, note] {
    tab.press_in(clue, "enter")
    expect (tab.bounding_box(last_row).y - place).abs() < 1.0 and tab.is_focused(clue)
  }
}

test "with the rows in a wrong order, a press goes by them, and gives nothing away" {
  set_time_limit(120s)
  tab = open_tab("/")
  reach_the_search(tab, order: muddled_order)
  tab.click("Workings")
  expect press_clue(tab, diary) == "12 rows newly crossed out, from the fire down."
  expect crossed_on(tab) == "fire record cup fern tap chair {upstairs}"
  tab.click("Restore the record")
  tab.click("Search the record")
  finish(tab, "8:00, early.")
  say(tab, "coat", "Take it back")
  tab.click("Workings")
  expect press_clue(tab, tape) == "No rows newly crossed out: the coat has no row."
}
