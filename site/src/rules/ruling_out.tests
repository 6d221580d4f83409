import ./detective
import ./game { replay }
import ./mystery { Mystery }
import ./night { Seed }

fn crosses(things: [Thing]) -> List<Move> { things.map(thing => Move.cross_out(thing)) }

// On the first night, the cassette names the coat and the diary names the fire.
fn all_disowned() -> Game {
  var game = Game(Mystery(1))
  detective.account_for_night(edit game, Thing.all)
  game
}

test "a clue does nothing while its drawer is shut" {
  game = replay(Mystery(1), [:disown(:coat), :disown(:post)])
  for clue in Clue.all { expect crosses_by(clue, game).is_empty() }
}

test "before and after go by the rows, even where the night went another way" {
  var game = all_disowned()
  for move in [Move.move_row(:record, 0), :move_row(:fire, 12)] { game.play(move) }
  expect crosses_by(:tape, game) == crosses([:record, :coat])
  expect crosses_by(:diary, game) == crosses([:fire, :window])
}

test "a clue that names a thing with no row crosses out nothing" {
  var game = all_disowned()
  for thing in [Thing.coat, :fire] { game.play(:take_back(thing)) }
  expect crosses_by(:tape, game).is_empty() and crosses_by(:diary, game).is_empty()
}

test "only rows that aren't yet crossed out are counted" {
  var game = all_disowned()
  for move in [Move.cross_out(:cup), :take_back(:tap)] { game.play(move) }
  expect crosses_by(:note, game) == crosses([:chair])
}

test "with the rows in the true order, four presses leave just the keys' place" (
  seed: Seed,
  denied: List<Thing>,
) {
  var game = Game(Mystery(seed))
  detective.account_for_night(edit game, denied)
  for clue in Clue.all {
    for move in crosses_by(clue, game) { game.play(move) }
  }

  expect Thing.all.filter(thing => game.can_search(thing)) == [game.mystery.hiding_place]
}

test "whatever the rows' order and whichever clues are pressed, the keys can be had" (
  seed: Seed,
  presses: List<(Thing, Clue)>,
) {
  var game = Game(Mystery(seed))
  detective.account_for_night(edit game, Thing.all)
  for (raised, clue) in presses {
    game.play(:move_row(raised, 0))
    for move in crosses_by(clue, game) { game.play(move) }
  }

  detective.fetch_keys(edit game)
  expect game.phase() == :found and game.time == 0
}
