import ./detective
import ./night { Seed }

fn recall_truly(edit game: Game, things: [Thing]) {
  for thing in things { game.play(:recall(game.mystery.night.act(thing))) }
}

fn openable(game: Game) -> List<Latch> { Latch.all.filter(latch => game.can_open(latch)) }

test "nothing can be said about a room until its door is open" {
  var game = Game(Mystery(1))
  game.play(:open(:kitchen_door))
  game.play(:disown(:cup))
  recall_truly(edit game, [:tap])
  expect game == Game(Mystery(1))
}

test "the hall's doors turn solid with the hall, and one that's been opened stays open" {
  var game = Game(Mystery(1))
  recall_truly(edit game, [:coat])
  expect openable(game).is_empty()
  recall_truly(edit game, [:post])
  expect openable(game) == [:kitchen_door, :front_room_door]
  game.play(:open(:kitchen_door))
  game.play(:take_back(:coat))
  expect openable(game).is_empty()
  expect game.can_enter(:kitchen) and not game.can_enter(:front_room)
}

test "the stair gate waits for both of the rooms downstairs" {
  var game = Game(Mystery(1))
  recall_truly(edit game, [:coat, :post])
  for latch in openable(game) { game.play(:open(latch)) }
  for thing in Room.kitchen.things() { game.play(:disown(thing)) }
  expect openable(game) == [:kitchen_drawer]
  recall_truly(edit game, [:fern, :record, :fire])
  expect openable(game) == [:kitchen_drawer, :sideboard, :stair_gate]
}

test "upstairs, each drawer waits for its own room" {
  var game = Game(Mystery(1))
  for room in [Room.hall, :kitchen, :front_room, :landing] {
    for latch in openable(game) { game.play(:open(latch)) }
    for thing in room.things() { game.play(:disown(thing)) }
  }

  expect openable(game) == [:bathroom_door, :bedroom_door]
  for latch in openable(game) { game.play(:open(latch)) }
  (settled, drawer) = each((Room.bathroom, Latch.washstand), (Room.bedroom, Latch.bedside_drawer))
  for thing in settled.things() { game.play(:disown(thing)) }
  expect openable(game) == [drawer]
}

test "there's no searching until the night is accounted for, and each place counts once" {
  var game = Game(Mystery(1))
  game.play(:search(:coat))
  detective.account_for_night(edit game, [])
  for thing in [Thing.cup, :cup, :record, :fire] { game.play(:search(thing)) }
  expect game.searched == [:cup, :record] and game.phase() == :found
}

test "their steps are retraced in the night's order, and start over if the denials change" {
  var game = Game(Mystery(1))
  night = Night(1)
  detective.account_for_night(edit game, [:fire, :record, :cup])
  game.play(:search(:record))
  game.play(:ask)
  game.play(:follow(night.act(:record)))
  game.play(:follow(Act { thing: :cup, way: :third }))
  expect game.phase() == :retracing and game.retraced().is_empty()
  for thing in [Thing.cup, :record, :fire] { game.play(:follow(night.act(thing))) }
  expect game.phase() == :asking
  game.play(:disown(:cup))
  expect game.phase() == :asking
  game.play(:disown(:coat))
  expect game.phase() == :retracing and game.their_next_step() == night.act(:coat)
}

test "whatever muddle you get into, the clues still lead to the keys" (
  seed: Seed,
  early: List<Move>,
  denied: List<Thing>,
  late: List<Move>,
) {
  var game = Game(Mystery(seed))
  for move in early { game.play(move) }
  detective.account_for_night(edit game, [])
  for move in late { game.play(move) }
  detective.account_for_night(edit game, denied)
  detective.fetch_keys(edit game)
  expect game.phase() == :found
}

fn ready_to_search() -> Game {
  var game = Game(Mystery(1))
  detective.account_for_night(edit game, [:fire, :record, :cup])
  game
}

test "an empty search takes five minutes, once, and finding the keys' gap takes none" {
  var game = ready_to_search()
  for (thing, time) in [(Thing.fern, 5), (:fern, 5), (:cup, 10), (:record, 10), (:cat, 10)] {
    game.play(:search(thing))
    expect game.time == time
  }
}

test "each wrong guess takes a minute, but only during the retracing" {
  var game = ready_to_search()
  (cup, fire) = (Night(1).act(:cup), Night(1).act(:fire))
  game.play(game.guess(fire))
  game.play(:search(:record))
  for (act, time) in [(fire, 1), (fire, 2), (Act { ..cup, way: :second }, 3), (cup, 3), (cup, 3)] {
    game.play(game.guess(act))
    expect game.time == time
  }

  expect game.retraced() == [cup]
}

test "a save that has lost a step isn't charged for the steps after it" {
  var game = ready_to_search()
  game.play(:search(:record))
  for thing in [Thing.record, :fire] { game.play(:follow(Night(1).act(thing))) }
  expect game.time == 0 and game.retraced().is_empty()
}

test "the clock stops at noon, and the keys can still be had" {
  var game = ready_to_search()
  game.play(:search(:record))
  for _ in 0..250 { game.play(game.guess(Night(1).act(:fire))) }
  detective.fetch_keys(edit game)
  expect game.time == 240 and game.phase() == :found
}

test "only a row can be crossed out, and its cross outlasts taking back" {
  var game = replay(Mystery(1), [:cross_out(:post), :disown(:coat), :cross_out(:coat)])
  for move in [Move.cross_out(:coat), :take_back(:coat), :disown(:post), :disown(:coat)] {
    game.play(move)
    expect game.workings.crossed_out == [:coat]
  }
}

test "a crossed-out place can't be searched, and crossing out a searched one undoes nothing" {
  var game = ready_to_search()
  for move in [Move.cross_out(:fern), :search(:fern)] { game.play(move) }
  expect game.searched.is_empty() and game.time == 0
  for move in [Move.restore(:fern), :search(:fern), :cross_out(:fern)] { game.play(move) }
  expect game.searched == [:fern] and game.time == 5
}
