fn recall_truly(edit game: Game, things: [Thing]) {
  for thing in things { game.play(:recall(game.mystery.night.act(thing))) }
}

fn openable(game: Game) -> List<Latch> { Latch.all.filter(latch => game.can_open(latch)) }

test "nothing can be said about a room until its door is open" {
  var game = Game(Mystery(1))
  game.play(:open(:kitchen_door))
  game.play(:disown(:cup))
  recall_truly(edit game, [:tap])
  expect game == Game(Mystery(1))
}

test "the hall's doors turn solid with the hall, and one that's been opened stays open" {
  var game = Game(Mystery(1))
  recall_truly(edit game, [:coat])
  expect openable(game).is_empty()
  recall_truly(edit game, [:post])
  expect openable(game) == [:kitchen_door, :front_room_door]
  game.play(:open(:kitchen_door))
  game.play(:take_back(:coat))
  expect openable(game).is_empty()
  expect game.can_enter(:kitchen) and not game.can_enter(:front_room)
}

test "the stair gate waits for both of the rooms downstairs" {
  var game = Game(Mystery(1))
  recall_truly(edit game, [:coat, :post])
  for latch in openable(game) { game.play(:open(latch)) }
  for thing in Room.kitchen.things() { game.play(:disown(thing)) }
  expect openable(game) == [:kitchen_drawer]
  recall_truly(edit game, [:fern, :record, :fire])
  expect openable(game) == [:kitchen_drawer, :sideboard, :stair_gate]
}
