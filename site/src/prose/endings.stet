import ../rules/ending { Ending }
import ../rules/game { Game }

pub table title(ending: Ending) -> Str {
  :own_hands     => "Where You Left Them"
  :to_the_minute => "To the Minute"
  :lodger        => "The Lodger"
  :handed_back   => "Still Warm"
  :passenger     => "The Passenger Seat"
  :visitor       => "Thank You for Having Me"
}

pub fn last_words(ending: Ending) -> Text {
  match ending {
    :own_hands => "You remember it now: you needed both hands, and then you needed to sit down. "
      + "There’s some of the night left over, but there always is. "
      + "On your way out you call goodbye, and leave the hall light on."
    :to_the_minute => "From the door to the pillow, you can vouch for every minute. "
      + "It’s a perfect account, and there’s no room in it for anyone. "
      + "As you lock up, somebody indoors turns over, very considerately, and goes back to sleep."
    :lodger =>
      "They did more last night than you did, and they seem to know where everything goes. "
        + "You find that you don’t mind. The house was getting to be too much for one. "
        + "On the way home you’ll have another key cut."
    :handed_back => "They have the keys out before you’ve finished asking. "
      + "They were only holding them, with the other things that you couldn’t carry last night. "
      + "“Keep the rest for now,” you say. The keys are warm."
    :passenger =>
      "They look at the keys, and then at you, and at how much wallpaper shows through. "
        + "“I’ll drive,” they say, in your voice, on a good day. "
        + "They don’t have to move the seat. You’re asleep before the ring road."
    :visitor => "None of it was you. You came in, and then someone else lived here. "
      + "They find you the keys, and see you to the door, and hope that you’ll come again. "
      + "From the car it looks like a nice house. They look as if they miss somebody."
  }
}

pub fn reckoning(game: Game) -> Text {
  (yours, theirs) = (game.account.your_minutes(), game.account.their_minutes())
  places = game.searched.size.with_noun("place", "places")
  "You kept {yours.with_noun("minute", "minutes")}, gave away {theirs}, and looked in {places}."
}
