import test_tabs { css, open_tab }
import ../player { say }

with test_tabs

test "“How to play” explains the workings and the prices" {
  tab = open_tab("/")
  say(tab, "coat", "That wasn’t me")
  tab.click("Your story")
  tab.click("How to play")
  for words in [
    "Workings has a row for each thing",
    "can’t be searched until you restore it",
    "Leave by 8:05.",
    "An empty search takes 5 minutes.",
    "retrace their steps, each wrong guess takes 1 minute.",
    "Only “Begin again” gives time back",
  ] {
    expect tab.has_text(css("details"), words)
  }
}

test "“How to play” explains pressing a clue" {
  tab = open_tab("/")
  say(tab, "coat", "That wasn’t me")
  tab.click("Your story")
  tab.click("How to play")
  for words in ["Press a clue", "every row above it", "every row below it", "never restores"] {
    expect tab.has_text(css("details"), words)
  }
}
