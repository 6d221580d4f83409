import ../rules/game { Move, replay }
import ../rules/house { Act }
import ../rules/latch { Latch }
import ../rules/mystery { Mystery }

const coat = Move.recall(Act { thing: :coat, way: :third })
const post = Move.recall(Act { thing: :post, way: :second })

fn after(moves: [Move]) -> Text { prompt(replay(Mystery(1), moves)) }

expect after([]).contains("rain on your hands")
expect after([coat]).contains("the pockets, and came away with wool on your hands")
expect after([:disown(:coat)]).starts_with("Whoever was at the coat got wool on their hands.")
expect after([:recall(Act { thing: :coat, way: :first })]).starts_with("The coat won’t line up.")
expect after([post]) == "It’s too soon for the post. Take it back, and look for rain."
expect after([post, coat]).starts_with("The marks say that the coat came before the post.")

test "the first act to run past midnight is the one that's named" {
  var game = Game(Mystery(1))
  for thing in copy game.mystery.night.order {
    game.play(:recall(game.mystery.night.act(thing)))
    for latch in Latch.all { game.play(:open(latch)) }
  }

  expect prompt(game).starts_with("You’d still be at the bath after midnight.")
}
