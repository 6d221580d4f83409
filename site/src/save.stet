// The save that's kept in the browser.
import storage
import ./endings_found
import ./rules/ending { Ending }
import ./rules/game { Move }
import ./rules/night { Seed }
import ./rules/salvage { read_whole, salvage }
import ./rules/shelf { Shelf }

const save_key = "you-came-in"
live saved = storage.slot(save_key, Shelf {}, from_text: read_whole)
live saved_text = storage.slot<Text>(save_key, "", from_text: text => "{text}")

// All of a sound save, or what can be salvaged from a damaged one.
pub live kept = @saved.found else salvage(@saved_text.value)

// The next change ends this, even if there's no room to save it.
pub live shows_damage = @saved.is_unreadable and not @saved.has_failed

// The moves are saved in one change, so that the game is replayed only once.
pub fn record(seed: Seed, moves: [Move], reached: Ending? = none) {
  change(shelf => {
    for move in moves { shelf.record(seed, move) }
    if reached is some(ending) { shelf.add_ending(ending) }
  })
}

pub fn forget(seed: Seed) { change(shelf => shelf.forget(seed)) }

// Every change to the save goes through here.
fn change(make_change: pure fn(edit Shelf)) {
  @saved.read_again()  // This tab may not yet have heard of damage, or that it's been mended.

  // The slot would start from a blank save, so it's given what was salvaged. It sets the old text
  // aside, under "you-came-in.unread".
  if @shows_damage { @saved.set(@kept) }

  // Even a sound save may have lost an ending, and this change could take it off show for good.
  for ending in endings_found.unsaved { @saved.change(shelf => shelf.add_ending(ending)) }

  @saved.change(make_change)
}
