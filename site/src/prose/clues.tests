import ../rules/mystery { Mystery }

// On the second night the keys are by the tap, which takes a minute.
expect Clue.all.map(clue => meaning(clue, Mystery(2).facts)) == [
  "They’re with a thing that took 1 or 2 minutes.",
  "They’re still jingling after the fern.",
  "They aren’t on the landing.",
  "They were put down before the window.",
]
