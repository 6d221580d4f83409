// What's kept between visits. Games are saved as moves and replayed, so even a save that was
// edited by hand can't break a rule.
import json { Json }
import ./ending { Ending }
import ./game { Move }
import ./night { Seed }

pub data Shelf { latest: Seed = 1, moves: Map<Int, List<Move>> = Map(), endings: List<Ending> = [] }

Shelf is Json

pub fn Shelf.moves_on(self, seed: Seed) -> List<Move> { @moves.get(seed) else [] }

pub fn Shelf.record(edit self, seed: Seed, move: Move) {
  claim @latest == seed and @moves_on(seed) == old @moves_on(seed) + [move]
  claim every other: Int {
    other == seed or @moves.get(other) == (old @moves).get(other)
  }

  claim @endings == old @endings

  @latest = seed
  @moves.get_or_insert(seed, []).push(move)
}

pub fn Shelf.add_ending(edit self, found: Ending) {
  claim @latest == old @latest and identical(@moves, old @moves)
  claim every ending: Ending {
    @endings.has(ending) == ((old @endings).has(ending) or ending == found)
  }

  if not @endings.has(found) { @endings.push(found) }
}

pub fn Shelf.forget(edit self, seed: Seed) {
  claim not @moves.has(seed) and @endings == old @endings
  claim every other: Int {
    other == seed or @moves.get(other) == (old @moves).get(other)
  }

  _ = @moves.swap_remove(seed)
}
