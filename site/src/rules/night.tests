import ./house { whole_night }

test "a night starts in the hall, and reaches the rooms upstairs by the stairs" (seed: Seed) {
  night = Night(seed)
  expect night.order[..2].all(thing => thing.room == :hall)
  expect night.order[2..8].all(thing => thing.room is :kitchen | :front_room)
  expect night.order[8..10] == [:stairs, :cat]
  expect night.order[10..].all(thing => thing.room is :bathroom | :bedroom)
}

test "there's never time for everything" (seed: Seed) {
  expect whole_night == 33 and Night(seed).minutes < whole_night
}

test "different seeds give different nights" {
  nights = List.filled_by(200, i => Night(i + 1))
  expect Set.of(nights.map(night => night.order.map(thing => night.act(thing)))).size == 200
}

// People share nights by number, and saved games are replayed, so a seed's night must never change.
test "the first night is always the same" {
  night = Night(1)
  expect night.minutes == 22
  expect night.order.map(thing => "{thing.name} {Int(night.act(thing).way) + 1}").join(", ")
    == "coat 3, post 2, fern 2, cup 1, record 1, tap 3, chair 2, fire 1, "
      + "stairs 2, cat 2, bath 2, book 2, mirror 2, window 1"
}
