// What's in the four drawers.
import ../rules/mystery { Clue, Facts }
import ./finds { whereabouts }

pub fn discovery(clue: Clue) -> Str {
  match clue {
    :timer => "The egg timer. Your hands remember something."
    :tape => "A cassette recorder, left running all night."
    :note => "A note in your own writing, underlined twice."
    :diary => "Your diary, on how light your hands felt."
  }
}

pub fn meaning(clue: Clue, facts: Facts) -> Text {
  match clue {
    :timer if facts.was_brief => "They’re with a thing that took 1 or 2 minutes."
    :timer => "They’re with a thing that took 3 or 4 minutes."
    :tape => "They’re still jingling after the {facts.still_had_after.name}."
    :note => "They aren’t {whereabouts(facts.not_in)}."
    :diary => "They were put down before anyone got to the {facts.gone_before.name}."
  }
}
