import test_tabs { css, open_tab }
import ../player { first_night, lose_the_keys_to_them, reach_the_search, retrace, say }

with test_tabs

test "finding the keys ends the morning, and even then a recollection can be taken back" {
  set_time_limit(120s)
  tab = open_tab("/")
  reach_the_search(tab, denying: ["cup", "fire", "bath"])
  tab.click("Search the cup")
  tab.click("Search the record")
  expect tab.texts(css("h2")) == ["Where You Left Them"]
  expect tab.is_visible("You look inside a record sleeve. There they are.")
  expect tab.is_visible("You kept 21 minutes, gave away 12, and looked in 2 places.")
  expect tab.is_visible("1 of 6 endings found")
  say(tab, "record", "Take it back")
  expect tab.count(css(".car.in-register")) == 0
  tab.click("That wasn’t me")
  expect tab.has_text(css(".caption"), "They have your keys.")
}

test "each ending has its own title, last words and picture" {
  set_time_limit(120s)
  everything = first_night.map(((thing, _)) => "{thing}").join(" ")
  (denied, heading, words) = each(
    ("cup fire bath", "Where You Left Them", "You remember it now"),
    ("cup fire chair", "To the Minute", "vouch for every minute"),
    ("cup fire bath chair post", "The Lodger", "another key cut"),
    ("record cup fire", "Still Warm", "The keys are warm"),
    ("record cup fire bath post", "The Passenger Seat", "I’ll drive"),
    (everything[..], "Thank You for Having Me", "None of it was you"),
  )

  tab = open_tab("/")
  reach_the_search(tab, denying: denied.words().list())
  tab.click("Search the record")
  were_theirs = denied.contains("record")
  if were_theirs {
    retrace(tab, denied.words().list())
    tab.click("Ask them for the keys")
  }

  expect tab.texts(css("h2")) == [heading] and tab.has_text(css(".last-words"), words)
  expect tab.has_text(css(".setting-off"), "You leave at 8:00, early.")
  expect tab.has_text(css(".last-words"), "There they are.") == not were_theirs
  expect (tab.count(css(".vignette .yellow")) > 0) == were_theirs
  expect tab.count(css(".occupant")) == if heading == "The Passenger Seat" { 2 } else { 1 }
}

test "someone who was only ever downstairs isn't heard upstairs" {
  set_time_limit(120s)
  tab = open_tab("/")
  reach_the_search(tab, denying: ["cup", "chair", "fire"])
  tab.click("Search the record")
  expect tab.has_text(css(".last-words"), "As you lock up, somebody indoors turns over")
}

test "the other figure is met where their trail ends" {
  set_time_limit(120s)
  denied = ["cup", "record", "fire", "cat"]
  tab = open_tab("/")
  reach_the_search(tab, denying: denied)
  tab.click("Search the record")
  retrace(tab, denied)
  expect tab.has_text(css(".leaf"), "They’re on the landing, where you left them.")
}

test "face to face with them, you can still take it back, and own up to the keys" {
  set_time_limit(120s)
  denied = ["cup", "record", "fire", "bath"]
  tab = open_tab("/")
  reach_the_search(tab, denying: denied)
  tab.click("Search the record")
  retrace(tab, denied)
  say(tab, "record", "Take it back")
  tab.click("I played a record out loud")
  for _ in 0..7 { tab.click("← Earlier") }
  expect tab.texts(css("h2")) == ["Where You Left Them"]
  expect tab.texts(css(".lane.theirs b")) == ["cup", "fire", "bath"]
}

test "whichever kind of move brings you to an ending, you get to read it" {
  set_time_limit(120s)
  tab = open_tab("/")
  reach_the_search(tab, denying: ["cup", "fire", "bath"])
  tab.click("Search the record")
  expect tab.texts(css("h2")) == ["Where You Left Them"]
  (thing, clicks, heading) = each(
    ("window", "Take it back, I opened the window", "Where You Left Them"),
    ("cat", "I fed the cat, I dried the cat", "Where You Left Them"),
    ("cat", "← Earlier, Later →", "Where You Left Them"),
    ("cat", "Take it back, That wasn’t me", "Where You Left Them"),
    ("chair", "That wasn’t me, Look at the post, That wasn’t me", "The Lodger"),
  )

  // Until the last click there's no new ending, so the close-up stays.
  tab.click("Look at the {thing}")
  for words in clicks.split_text(", ") {
    expect tab.is_visible("Take it back")
    tab.click(words)
  }

  expect tab.texts(css("h2")) == [heading]
}

test "an ending comes back when what you took back is told again" {
  set_time_limit(120s)
  tab = open_tab("/")
  lose_the_keys_to_them(tab)
  retrace(tab, ["cup", "record", "fire"])
  tab.click("Ask them for the keys")
  expect tab.texts(css("h2")) == ["Still Warm"]
  say(tab, "window", "Take it back")
  tab.click("The keys")
  expect tab.count(css("h2")) == 0 and tab.count(css(".car.in-register")) == 0
  say(tab, "window", "I opened the window")
  expect tab.texts(css("h2")) == ["Still Warm"]
  tab.reload()
  tab.click("The keys")
  expect tab.texts(css("h2")) == ["Still Warm"]
}
