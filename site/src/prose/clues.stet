// What's in the four drawers.
import ../rules/mystery { Clue, Facts }

pub fn discovery(clue: Clue) -> Str {
  match clue {
    :timer => "The three-minute egg timer. You turn it over, and your hands remember something."
    :tape => "A cassette recorder, left running all night. You can hear them jingling."
    :note => "A note in eyebrow pencil, in your own writing, underlined twice."
    :diary => "Your diary. Last night’s entry is about how light your hands felt."
  }
}

pub fn meaning(clue: Clue, facts: Facts) -> Text {
  match clue {
    :timer if facts.was_brief => "They’re with something that took 1 or 2 minutes."
    :timer => "They’re with something that took 3 or 4 minutes."
    :tape => "They’re with something that came later than the {facts.still_had_after.name}."
    :note => "Don’t bother with the {facts.not_in.title}. They aren’t there."
    :diary => "They’re with something that came earlier than the {facts.gone_before.name}."
  }
}
