import test_tabs { css, open_tab }
import ../player { tell }

with test_tabs

test "a drawer gives up its clue only once it's open" {
  tab = open_tab("/")
  tab.click("The keys")
  expect tab.count(css(".clues b")) == 0
  tell(tab, 7)
  expect tab.texts(css(".clues b")) == ["They’re with something that took 3 or 4 minutes."]
  tell(tab, 14, denying: ["bath", "book", "mirror", "window"])
  expect tab.texts(css(".clues b")) == [
    "They’re with something that took 3 or 4 minutes.",
    "They’re with something that came later than the coat.",
    "Don’t bother with the kitchen. They aren’t there.",
    "They’re with something that came earlier than the fire.",
  ]
}
