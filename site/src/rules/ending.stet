// How a morning ends depends on who had the keys, and on who has more of the night.
import json { Json }
import ./game { Game, have_same_progress }

pub type Ending = own_hands | to_the_minute | lodger | handed_back | passenger | visitor
Ending is Json

pub fn ending_of(game: Game) -> Ending? {
  claim (result is none) == (game.phase() != :found)

  // The ending fits who had the keys, and who has more of the minutes.
  spec account = game.account
  claim if result is some(ending) {
    (ending is :handed_back | :passenger | :visitor)
        == account.disowned.has(game.mystery.hiding_place)
      and (ending is :lodger | :passenger | :visitor)
        == (account.their_minutes() > account.your_minutes())
      and (ending == :visitor) == account.story.is_empty()
  }

  claim if result is some(:own_hands | :to_the_minute) {
    (result == :to_the_minute) == (account.your_minutes() == game.mystery.night.minutes)
  }

  if game.phase() != :found { return none }
  yours = game.account.your_minutes()
  is_mostly_theirs = game.account.their_minutes() > yours
  if game.do_they_have_keys() {
    if yours == 0 { :visitor } else if is_mostly_theirs { :passenger } else { :handed_back }
  } else if is_mostly_theirs {
    :lodger
  } else {
    if yours == game.mystery.night.minutes { :to_the_minute } else { :own_hands }
  }
}

pub proof fn ignores_clock_and_workings(one: Game, other: Game) {
  require have_same_progress(one, other)
  claim ending_of(one) == ending_of(other)
}
