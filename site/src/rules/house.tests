// A saved game is replayed against these, so a change could undo somebody's finished morning.
test "each thing keeps its room and its minutes" {
  plan = Room.all.map(room => {
    "{room.title}: {room.things().map(thing => "{thing.name} {thing.minutes}").join(", ")}"
  })

  expect plan == [
    "hall: coat 1, post 2",
    "kitchen: tap 1, cup 4, chair 3",
    "front room: record 3, fire 4, fern 1",
    "landing: stairs 1, cat 2",
    "bathroom: bath 4, mirror 2",
    "bedroom: window 2, book 3",
  ]
}
