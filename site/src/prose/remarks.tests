import ../rules/detective
import ../rules/mystery { Mystery }

test "a verdict gives the reason that applies" {
  var game = Game(Mystery(1))
  detective.account_for_night(edit game, [])
  expect verdict(game, :bath).starts_with("Somebody else, then. You have 4 minutes back")
  game.play(:recall(game.mystery.night.act(:bath)))
  expect verdict(game, :bath).starts_with("It fits, but it runs past midnight")
  game.play(:take_back(:fire))
  expect verdict(game, :fire) == ""
  expect verdict(game, :stairs) == "Yes, but not yet. Where would the soot have come from?"
  expect verdict(game, :cat) == "Yes, but something is missing from earlier in the night."
  expect verdict(game, :chair).starts_with("The emergency biscuits.")
}
