import ./detective
import ./house { Thing }
import ./mystery { Mystery }

// The first night has 22 minutes for 33 minutes' doings, and the keys are with the record.
fn after_denying(denied: [Thing]) -> Ending? {
  var game = Game(Mystery(1))
  detective.account_for_night(edit game, denied)
  expect ending_of(game) is none
  detective.fetch_keys(edit game)
  ending_of(game)
}

expect after_denying([:cup, :fire, :bath]) == :own_hands
expect after_denying([:cup, :fire, :chair]) == :to_the_minute
expect after_denying([:cup, :fire, :bath, :chair, :tap]) == :own_hands
expect after_denying([:cup, :fire, :bath, :chair, :post]) == :lodger
expect after_denying([:record, :cup, :fire]) == :handed_back
expect after_denying([:record, :cup, :fire, :bath, :post]) == :passenger
expect after_denying(Thing.all) == :visitor
