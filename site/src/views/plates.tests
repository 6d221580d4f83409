import test_tabs { BrowserTab, css, open_tab }
import ../player { open_what_is_solid }
import ../reader { read_evidence, readings, varied_nights }
import ../rules/night { Night }

test "three nights are enough to show all 42 acts" {
  acts = varied_nights.flat_map(seed => Thing.all.map(thing => Night(seed).act(thing)))
  expect Set.of(acts).size == 42
}

// The signs of a thing that are drawn in one ink.
fn signs(tab: BrowserTab, ink: Str, thing: Thing) -> List<Text> {
  possible = readings(thing).map(reading => "{reading.sign}")
  possible.filter(sign => tab.count(css(".picture .{ink} [data-sign='{sign}']")) > 0)
}

test "blue and yellow draw what the evidence says, and pink draws what you say" with test_tabs {
  set_time_limit(120s)
  tab = open_tab("/?night={each(varied_nights)}")
  for thing in Thing.all {
    tab.click("Look at the {thing.name}")
    truth = read_evidence(thing, tab.texts(css(".evidence"))[0])
    for guess in readings(thing) {
      tab.click("I {guess.deed}")
      expect signs(tab, "blue", thing) == [truth.sign] and signs(tab, "pink", thing) == [guess.sign]
      expect tab.is_visible("No. That would have left it some other way.") == (guess != truth)
    }

    expect signs(tab, "yellow", thing).is_empty()
    tab.click("That wasn’t me")
    expect signs(tab, "yellow", thing) == [truth.sign] and signs(tab, "pink", thing).is_empty()
    open_what_is_solid(tab)
  }
}
