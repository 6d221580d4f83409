// Several tabs share one save.
import test_tabs { css, open_tab }
import ./player {
  begin_again, crossed_on, note, press_clue, reach_the_search, rows_on, say, tell, timer,
}
import ./save_helpers {
  damage_notice, expect_both_nights, open_with_save, replace_save, save_in, set_aside_in,
  two_nights,
}

with test_tabs

test "two tabs can play different nights at once" {
  (tab, other) = (open_tab("/"), open_tab("/?night=2"))
  say(tab, "coat", "That wasn’t me")
  say(other, "post", "That wasn’t me")
  say(tab, "post", "I sorted the post")
  expect tab.texts(css(".lane.theirs b")) == ["coat"] and tab.is_visible("2 of 22 minutes")
  expect other.texts(css(".lane.theirs b")) == ["post"] and other.is_visible("0 of 19 minutes")
}

test "two tabs can take turns at one night" {
  (tab, other) = (open_tab("/"), open_tab("/"))
  say(tab, "coat", "I went through the pockets")
  say(other, "post", "That wasn’t me")
  tab.click("Open the kitchen door")
  say(other, "cup", "That wasn’t me")
  for player in [tab, other] {
    expect player.texts(css(".totals span")) == ["You", "1 of 22 minutes", "Not you", "6 minutes"]
  }
}

test "beginning again asks first, and shuts the doors in every tab" {
  (tab, other) = (open_tab("/"), open_tab("/"))
  tell(other, 4)
  tab.click("Begin again")
  tab.click("Cancel")
  expect tab.is_visible("8 of 22 minutes")
  begin_again(tab)
  expect tab.is_visible("0 of 22 minutes") and tab.is_disabled("Begin again")
  expect other.texts(css("h2")) == ["The coat"]
}

test "two tabs share a night's workings, and beginning again clears just that night's" {
  set_time_limit(120s)
  (tab, same, other) = (open_tab("/?night=1"), open_tab("/?night=1"), open_tab("/?night=6"))
  for (player, thing) in [(tab, "coat"), (other, "post"), (same, "post")] {
    say(player, thing, "That wasn’t me")
    player.click("Workings")
    player.click("Cross out the {thing}")
  }

  tab.reload()
  expect rows_on(tab) == "coat post" and tab.count(css(".crossed-out")) == 2
  begin_again(tab)
  say(tab, "coat", "That wasn’t me")
  expect rows_on(same) == "coat" and same.count(css(".crossed-out")) == 0
  expect rows_on(other) == "post" and other.count(css(".crossed-out")) == 1
}

test "presses in two tabs add up" {
  set_time_limit(120s)
  tab = open_tab("/?night=1")
  reach_the_search(tab)
  tab.click("Workings")
  other = open_tab("/?night=1")
  other.click("Workings")
  tab.click(note)
  expect press_clue(other, timer) == "7 rows newly crossed out by the egg timer."
  expect crossed_on(tab) == "coat post fern cup tap chair stairs cat mirror window"
}

test "a save that's damaged while two tabs are open is salvaged in both" {
  (tab, other) = (open_tab("/?night=1"), open_tab("/?night=6"))
  replace_save(tab, two_nights.replace("lodger", "hat"))
  expect tab.is_visible(damage_notice) and other.is_visible(damage_notice)
  for player in [tab, other] { player.click("Open the kitchen door") }
  for player in [tab, other] {
    expect player.count(css(".thing")) == 5 and not player.is_visible(damage_notice)
  }

  expect_both_nights(tab)
}

test "a change salvages the save first, even if its tab hasn't yet heard of the damage" {
  tab = open_with_save(two_nights)
  damaged = two_nights.replace(`"lodger"`, `"lodger","hat"`)
  replace_save(tab, damaged, is_heard: false)
  if each(true, false) { tab.click("Open the kitchen door") } else { begin_again(tab) }
  expect set_aside_in(tab) == damaged
  expect save_in(tab).ends_with(`[6,[{"disown":"coat"},{"disown":"post"}]]],"endings":["lodger"]}`)
}
