// The game as it stands, which is replayed from the night's saved moves.
import ./address
import ./rules/ending { ending_of }
import ./rules/game { replay }
import ./rules/house { whole_night }
import ./rules/latch { Latch }
import ./rules/mystery { Mystery }
import ./save

pub live moves = save.kept.moves_on(address.seed)

live mystery = Mystery(address.seed)
pub live night = @mystery.night
pub live game = replay(@mystery, @moves)
pub live account = @game.account
pub live their_ink = F64(@account.their_minutes()) / F64(whole_night)
pub live phase = @game.phase()
pub live openable = Latch.all.filter(latch => @game.can_open(latch))

// This is "the ending on show", whichever leaf is open.
pub live ending = ending_of(@game)
