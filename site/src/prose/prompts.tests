import ../reader { sources_of }
import ../rules/detective
import ../rules/game { Move, replay }
import ../rules/house { Act }
import ../rules/latch { Latch }
import ../rules/mystery { Mystery }
import ../rules/night { Seed }

const coat = Move.recall(Act { thing: :coat, way: :third })
const post = Move.recall(Act { thing: :post, way: :second })

fn after(moves: [Move]) -> Text { prompt(replay(Mystery(1), moves)) }

expect after([]).contains("rain on your hands")
expect after([coat]).contains("the pockets, and came away with wool on your hands")
expect after([:disown(:coat)]).starts_with("Whoever was at the coat got wool on their hands.")
expect after([:recall(Act { thing: :coat, way: :first })]).starts_with("The coat won’t line up.")
expect after([post]) == "It’s too soon for the post. Take it back, and look for rain."
expect after([post, coat]).starts_with("The marks say that the coat came before the post.")

test "the first act to run past midnight is the one that's named" {
  var game = Game(Mystery(1))
  for thing in copy game.mystery.night.order {
    game.play(:recall(game.mystery.night.act(thing)))
    for latch in Latch.all { game.play(:open(latch)) }
  }

  expect prompt(game).starts_with("You’d still be at the bath after midnight.")
}

test "restoring is suggested just when every unsearched place is crossed out" {
  var game = Game(Mystery(1))
  detective.account_for_night(edit game, [])
  game.play(:search(:fern))
  usual = prompt(game)
  for thing in Thing.all.filter(thing => thing != :fern) {
    expect prompt(game) == usual
    game.play(:cross_out(thing))
  }

  expect prompt(game).contains("Restore") and not usual.contains("Restore")
  expect not prompt(game.after(:take_back(:window))).contains("Restore")
  expect prompt(game.after(:restore(:coat))) == usual
}

// The move that a caption asks for, going by its words and by what can be seen in the house.
fn obey(caption: Str, game: Game) -> Move {
  night = game.mystery.night
  for thing in Thing.all {
    name = thing.name
    if caption.starts_with("The {name} won’t line up.") { return :recall(night.act(thing)) }
    if caption.starts_with("It’s too soon for the {name}.") { return :take_back(thing) }
    if caption.starts_with("You’d still be at the {name} ") { return :disown(thing) }
    if not caption.starts_with("The marks say that the {name} ") { continue }
    later = game.account.story.find_where(act => caption.contains("before the {act.thing.name}."))
    return :reorder(thing, later else panic("nothing to move it before"))
  }

  // The deed may name a thing too, as "fed the cat" does, so read just what's on the hands.
  source = sources_of(caption.cut_text("came away with").1 else caption).first()
  marked = Thing.all.first_where(thing => night.mark_on(thing) == source)
  :recall(night.act(marked else panic("nothing has that mark")))
}

test "from any muddle, doing as the caption says accounts for the night" (
  seed: Seed,
  muddle: List<Move>,
  is_all_open: Bool,
) {
  var game = Game(Mystery(seed))
  if is_all_open { detective.account_for_night(edit game, []) }
  for move in muddle { game.play(move) }

  // At worst, each thing is taken back or moved, then recalled, and then disowned.
  for _ in 0..3 * Thing.all.size {
    if game.phase() != :remembering { break }
    for latch in Latch.all { game.play(:open(latch)) }
    game.play(obey(prompt(game), game))
  }

  expect game.phase() != :remembering
}
