// The first night goes coat, post, fern, cup, record, tap, chair, fire, and then upstairs.
test "each of the first night's clues rules out what it says" {
  mystery = Mystery(1)
  expect mystery.hiding_place == :record
  expect allowed(mystery, :timer) == "cup chair record fire bath book"
  expect allowed(mystery, :tape)
    == "post tap cup chair record fire fern stairs cat bath mirror window book"
  expect allowed(mystery, :note) == "coat post record fire fern stairs cat bath mirror window book"
  expect allowed(mystery, :diary) == "coat post tap cup chair record fern"
}

test "no one clue gives the keys away" (seed: Seed, clue: Clue) {
  mystery = Mystery(seed)
  expect Thing.all.count(place => mystery.facts.allow(clue, mystery.night, place)) > 1
}

test "the keys turn up everywhere but the hall" {
  places = Set.of(List.filled_by(100, i => Mystery(i + 1).hiding_place))
  expect Thing.all.filter(thing => not places.has(thing)) == [:coat, :post]
}

fn allowed(mystery: Mystery, clue: Clue) -> Text {
  places = Thing.all.filter(place => mystery.facts.allow(clue, mystery.night, place))
  places.map(place => "{place.name}").join(" ")
}
