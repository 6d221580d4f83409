// What the page knows. It keeps only the moves, and works out the game from them.
import ./rules/game { Move, replay }
import ./rules/house { Thing }
import ./rules/latch { Latch }
import ./rules/mystery { Mystery }

// The leaves of the notebook beside the picture.
pub table Leaf | title: Str {
  story        | "Your story"
  close_up     | "Close up"
  clues        | "The keys"
}

var moves: List<Move> = []
pub var leaf = Leaf.story
pub var examined = Thing.coat

live mystery = Mystery(1)
pub live night = @mystery.night
pub live game = replay(@mystery, @moves)
pub live account = @game.account
pub live phase = @game.phase()
pub live openable = Latch.all.filter(latch => @game.can_open(latch))

pub fn play(move: Move) { @moves.push(move) }

pub fn open(latch: Latch) {
  play(:open(latch))
  if latch.holds is not none { @leaf = :clues }
}

pub fn search(thing: Thing) {
  play(:search(thing))
  @leaf = :clues
}

pub fn ask() {
  play(:ask)
  @leaf = :clues
}

pub fn turn_to(chosen: Leaf) { @leaf = chosen }

pub fn examine(thing: Thing) {
  @examined = thing
  @leaf = :close_up
}
