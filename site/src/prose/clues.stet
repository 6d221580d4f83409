// What's in the four drawers.
import ../rules/game { Game }
import ../rules/house { Thing }
import ../rules/mystery { Clue, Facts }
import ./finds { whereabouts }

pub fn discovery(clue: Clue) -> Str {
  match clue {
    :timer => "The egg timer. Your hands remember something."
    :tape => "A cassette recorder, left running all night."
    :note => "A note in your own writing, underlined twice."
    :diary => "Your diary, on how light your hands felt."
  }
}

pub fn meaning(clue: Clue, facts: Facts) -> Text {
  match clue {
    :timer if facts.was_brief => "They’re with a thing that took 1 or 2 minutes."
    :timer => "They’re with a thing that took 3 or 4 minutes."
    :tape => "They’re still jingling after the {facts.still_had_after.name}."
    :note => "They aren’t {whereabouts(facts.not_in)}."
    :diary => "They were put down before anyone got to the {facts.gone_before.name}."
  }
}

// What to say once pressing a clue has newly crossed out this many rows.
pub fn crossing_report(game: Game, clue: Clue, count: Int) -> Text {
  rows = if count == 0 { "No rows" } else { count.with_noun("row", "rows") }
  how = match clue {
    :timer => " by the egg timer"
    :note => " by the note"
    :tape => onward_from(game, game.mystery.facts.still_had_after, "up")
    :diary => onward_from(game, game.mystery.facts.gone_before, "down")
  }

  "{rows} newly crossed out{how}."
}

fn onward_from(game: Game, named: Thing, direction: Str) -> Text {
  if not game.workings.rows.has(named) { return ": the {named.name} has no row" }
  ", from the {named.name} {direction}"
}
