// Crossing out by a clue. A press is saved as the ordinary crosses that it stands for.
import ./game { Game, Move }
import ./house { Thing }
import ./latch { Latch }
import ./mystery { Clue, Facts, is_brief }

pub fn found_clues(game: Game) -> List<Clue> {
  claim every clue: Clue {
    result.has(clue) == any latch in game.opened { latch.holds == clue }
  }

  Latch.all.filter(latch => game.opened.has(latch)).filter_map(latch => latch.holds)
}

// "Before" and "after" go by the rows. This isn't given the night, so it can't give it away.
fn ruled_out(clue: Clue, facts: Facts, rows: [Thing]) -> List<Thing> {
  match clue {
    :timer => rows.filter(row => is_brief(row) != facts.was_brief)
    :note => rows.filter(row => row.room == facts.not_in)
    :tape => if rows.find(facts.still_had_after) is some(at) { rows[..at + 1] } else { [] }
    :diary => if rows.find(facts.gone_before) is some(at) { rows[at..] } else { [] }
  }
}

// There's a move for each row that the clue would newly cross out.
pub fn crosses_by(clue: Clue, game: Game) -> List<Move> {
  if not found_clues(game).has(clue) { return [] }
  ruled_out(clue, game.mystery.facts, game.workings.rows)
    .filter(row => not game.is_crossed_out(row))
    .map(row => Move.cross_out(row))
}
