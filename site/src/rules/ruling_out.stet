// Crossing out by a clue. A press is saved as the ordinary crosses that it stands for.
import ./game { Game, Move, have_same_progress }
import ./house { Thing }
import ./latch { Latch }
import ./mystery { Clue, Facts, is_brief }

pub fn found_clues(game: Game) -> List<Clue> {
  claim every clue: Clue {
    result.has(clue) == any latch in game.opened { latch.holds == clue }
  }

  Latch.all.filter(latch => game.opened.has(latch)).filter_map(latch => latch.holds)
}

// "Before" and "after" go by the rows. This isn't given the night, so it can't give it away.
fn ruled_out(clue: Clue, facts: Facts, rows: [Thing]) -> List<Thing> {
  proved require rows.all_distinct(row => row)
  claim result.all_distinct(row => row)
  claim every thing: Thing { result.has(thing) == is_against(clue, facts, rows, thing) }

  match clue {
    :timer => rows.filter(row => is_brief(row) != facts.was_brief)
    :note => rows.filter(row => row.room == facts.not_in)
    :tape => if rows.find(facts.still_had_after) is some(at) { rows[..at + 1] } else { [] }
    :diary => if rows.find(facts.gone_before) is some(at) { rows[at..] } else { [] }
  }
}

// There's a move for each row that the clue would newly cross out.
pub fn crosses_by(clue: Clue, game: Game) -> List<Move> {
  claim every move in result { move is :cross_out(_) }
  claim result.all_distinct(move => move)
  claim every thing: Thing {
    result.has(:cross_out(thing))
      == (rules_out(clue, game, thing) and not game.workings.crossed_out.has(thing))
  }

  if not found_clues(game).has(clue) { return [] }
  ruled_out(clue, game.mystery.facts, game.workings.rows)
    .filter(row => not game.is_crossed_out(row))
    .map(row => Move.cross_out(row))
}

// The clue has been found, and it rules out this thing's row.
spec fn rules_out(clue: Clue, game: Game, thing: Thing) -> Bool {
  (any latch in game.opened { latch.holds == clue })
    and is_against(clue, game.mystery.facts, game.workings.rows, thing)
}

spec fn is_against(clue: Clue, facts: Facts, rows: [Thing], thing: Thing) -> Bool {
  rows.has(thing) and match clue {
    :timer => if facts.was_brief { thing.minutes is 3 | 4 } else { thing.minutes is 1 | 2 }
    :note => thing.room == facts.not_in
    :tape => is_at_or_above(thing, facts.still_had_after, rows)
    :diary => is_at_or_above(facts.gone_before, thing, rows)
  }
}

spec fn is_at_or_above(upper: Thing, lower: Thing, rows: [Thing]) -> Bool {
  any low in 0..rows.size {
    rows[low] == lower and any high in 0..=low { rows[high] == upper }
  }
}

// What replaying a press does. The page doesn't call this: it's here to be proved.
pub fn replay_press(edit game: Game, clue: Clue) {
  claim have_same_progress(game, old game) and game.time == old game.time
  claim game.workings.rows == old game.workings.rows
  claim every thing: Thing {
    game.workings.crossed_out.has(thing)
      == ((old game).workings.crossed_out.has(thing) or rules_out(clue, old game, thing))
  }

  crosses = crosses_by(clue, game)
  for at, move in crosses {
    invariant game.workings.rows == old game.workings.rows
    invariant every thing: Thing {
      game.workings.crossed_out.has(thing)
        == ((old game).workings.crossed_out.has(thing) or crosses[..at].has(:cross_out(thing)))
    }

    game.play(move)
  }
}

// Two mornings with the same workings and the same clue get the same crosses from it, whatever
// their true orders, their other clues and their keys' places.
pub proof fn a_press_gives_nothing_away(clue: Clue, one: Game, other: Game) {
  spec (these, those) = (one.mystery.facts, other.mystery.facts)

  require identical(one.workings, other.workings) and identical(one.opened, other.opened)
  require match clue {
    :timer => these.was_brief == those.was_brief
    :tape => these.still_had_after == those.still_had_after
    :note => these.not_in == those.not_in
    :diary => these.gone_before == those.gone_before
  }

  claim crosses_by(clue, one) == crosses_by(clue, other)
}

// Only a wrong order can make a press cross out the keys' place.
pub proof fn a_press_spares_the_keys(clue: Clue, game: Game) {
  spec (rows, night) = (game.workings.rows, game.mystery.night)

  require clue is :timer | :note or every low in 0..rows.size {
    every high in 0..low { night.turn(rows[high]) < night.turn(rows[low]) }
  }

  claim not crosses_by(clue, game).has(:cross_out(game.mystery.hiding_place))
}
