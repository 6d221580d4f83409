import ../reader { read_clue }
import ../rules/mystery { Mystery }
import ../rules/night { last_seed }

// On the second night the keys are by the tap, which takes a minute.
expect Clue.all.map(clue => meaning(clue, Mystery(2).facts)) == [
  "They’re with a thing that took 1 or 2 minutes.",
  "They’re still jingling after the fern.",
  "They aren’t on the landing.",
  "They were put down before anyone got to the window.",
]

test "on every night, the four sentences leave just the place where the keys are" {
  set_time_limit(120s)
  for seed in 1..=last_seed {
    mystery = Mystery(seed)
    left = Clue.all.map(clue => read_clue(meaning(clue, mystery.facts), mystery.night.order))
    expect left[0].filter(place => left.all(places => places.has(place))) == [mystery.hiding_place]
  }
}

// The fire suits the first night's other three clues, but the keys are with the record.
test "the diary can't be taken to say that the keys are in front of the fire" {
  expect meaning(:diary, Mystery(1).facts) == "They were put down before anyone got to the fire."
}
