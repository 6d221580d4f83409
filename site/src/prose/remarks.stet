// What the page says about your account as you give it.
import ../rules/game { Game }
import ../rules/house { Act, Thing }
import ./acts { telling }
import ./things { residue }

// `minutes_left` is how long it was until midnight.
pub fn time_last_night(minutes_left: Int) -> Text { "11:{60 - minutes_left}" }

pub fn tally(game: Game) -> Text {
  (told, allowed) = (game.account.your_minutes(), game.mystery.night.minutes)
  excess = if told > allowed { ", which is {told - allowed} too many" } else { "" }
  "{told} of {allowed} minutes{excess}"
}

pub fn verdict(game: Game, thing: Thing) -> Text {
  night = game.mystery.night
  match game.fit(thing) {
    :unexplained => ""
    :disowned => "Somebody else, then. You have {thing.minutes.with_noun("minute", "minutes")} back, and they have a little more ink."
    :wrong_way => "No. That would have left it some other way."
    :unexplained_mark =>
      "Yes, but not yet. Where would the {residue(night.mark_on(thing))} have come from?"
    :after_a_gap => "Yes, but something is missing from earlier in the night."
    :past_midnight => "It fits, but it runs past midnight, and by then you were asleep."
    :in_register => telling(night.act(thing)).memory
  }
}

// Why this isn't the other figure's next step, or none if it is.
pub fn stumble(game: Game, guess: Act) -> Str? {
  step = try game.their_next_step()
  if guess.thing != step.thing {
    return "Not yet. The marks say that they went somewhere else first."
  }

  if guess.way != step.way {
    return "They were here next, but that would have left it some other way."
  }

  none
}
