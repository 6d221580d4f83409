// Whole mornings, played by someone who knows nothing of the night but what the page says.
import test_tabs { BrowserTab, css, open_tab }
import ./player { open_what_is_solid, say }
import ./reader { read_clue, read_evidence, sources_of, varied_nights }
import ./rules/house { Thing }
import ./rules/mystery { Mystery }

with test_tabs

data Note { thing: Thing, deed: Text, marked_by: Thing? }

// Disowns each thing to get past its door, and returns what was seen, from mark to mark.
fn survey(tab: BrowserTab) -> List<Note> {
  var notes = List<Note>(), ordered = List<Note>()
  for thing in Thing.all {
    say(tab, thing.name, "That wasn’t me")
    deed = "{read_evidence(thing, tab.texts(css(".evidence"))[0]).deed}"
    sentence = tab.texts(css(".evidence b"))[0]
    mark = sentence.cut(',').1 else panic("a part, and then its mark")
    notes.push(Note { thing, deed, marked_by: sources_of(mark).first() })
    open_what_is_solid(tab)
  }

  while notes.first_where(note => note.marked_by == ordered.last()?.thing) is some(next) {
    ordered.push(next)
  }

  ordered
}

test "the page's own words lead to the keys at the first look" {
  set_time_limit(120s)
  seed = each(varied_nights)
  tab = open_tab("/?night={seed}")
  notes = survey(tab)
  order = notes.map(note => note.thing)
  left = tab.texts(css(".clues b")).map(sentence => read_clue(sentence, order))
  places = order.filter(place => left.all(allowed => allowed.has(place)))

  // The page works its night out in JavaScript, and this test doesn't.
  expect order == Mystery(seed).night.order and places == [Mystery(seed).hiding_place]

  // Every other act is yours, but not the one with the keys.
  var theirs = List<Note>()
  for turn, note in notes {
    if turn % 2 == 0 and note.thing != places[0] {
      say(tab, note.thing.name, "I {note.deed}")
    } else {
      theirs.push(note)
    }
  }

  say(tab, places[0].name, "Look for the keys here")
  for note in theirs { say(tab, note.thing.name, "They {note.deed}") }
  expect tab.texts(css(".lane.theirs b")) == theirs.map(note => "{note.thing.name}")
  tab.click("Ask them for the keys")
  expect tab.has_text(css(".reckoning"), "and looked in 1 place.")
}
