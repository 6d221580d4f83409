// What a control calls to change the game. Each saves its change, and shows what came of it.
// A control that's outside the notebook also needs a PerNight around it (views/per_night.stet).
import ./address
import ./leaves
import ./rules/ending { ending_of }
import ./rules/game { Move }
import ./rules/house { Act, Thing }
import ./rules/latch { Latch }
import ./rules/mystery { Clue }
import ./rules/night { Seed }
import ./rules/ruling_out { crosses_by }
import ./save
import ./state

pub fn play(move: Move) {
  after = state.game.after(move)
  if after == state.game { return }
  reached = ending_of(after)
  if reached is not none and reached != state.ending { leaves.show_scene() }
  save.record(address.seed, [move], reached: reached)
}

pub fn open(latch: Latch) {
  play(:open(latch))
  if latch.holds is not none { leaves.show_drawer(latch) }
}

pub fn search(thing: Thing) {
  play(:search(thing))
  if state.phase == :searching { leaves.show_empty_search(thing) } else { leaves.show_scene() }
}

pub fn follow(act: Act) {
  play(state.game.guess(act))
  if state.phase == :asking { leaves.show_scene() }
}

// Returns how many rows it newly crosses out.
pub fn cross_out_by(clue: Clue) -> Int {
  crosses = crosses_by(clue, state.game)
  if not crosses.is_empty() { save.record(address.seed, crosses) }
  crosses.size
}

pub fn forget(seed: Seed) {
  save.forget(seed)
  leaves.turn_to(:story)
}
