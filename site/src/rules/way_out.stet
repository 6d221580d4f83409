// No morning is ever stuck. The page doesn't call this: it's here to be proved, and it changes the
// game only by making moves.
import ./game { Game }
import ./house { Room, Thing }
import ./latch { Latch }

// From any muddle at all, you can disown everything and ask for the keys.
pub fn find_a_way_out(edit game: Game) {
  claim game.phase() == :found and identical(game.mystery, old game.mystery)
  claim never panics
  claim terminates

  disown_all_in(edit game, :hall)
  go_through(edit game, :kitchen_door, :kitchen)
  go_through(edit game, :front_room_door, :front_room)
  go_through(edit game, :stair_gate, :landing)
  go_through(edit game, :bathroom_door, :bathroom)
  go_through(edit game, :bedroom_door, :bedroom)
  fetch_keys(edit game)
}

// Any complete account leads to the keys, without a word of it being changed, however late it is
// and whatever is crossed out.
fn fetch_keys(edit game: Game) {
  proved require game.phase() != :remembering
  claim game.phase() == :found
  claim game.account == old game.account and identical(game.mystery, old game.mystery)

  game.play(:restore(game.mystery.hiding_place))
  game.play(:search(game.mystery.hiding_place))
  while game.phase() == :retracing and game.their_next_step() is some(act) {
    invariant game.account == old game.account and identical(game.mystery, old game.mystery)
    invariant game.searched.has(game.mystery.hiding_place)
    decreases Thing.all.size - game.retraced().size

    spec done = game.retraced().size
    prove done < Thing.all.size
    game.play(:follow(act))
    prove game.retraced().size == done + 1
  }

  game.play(:ask)
}

fn go_through(edit game: Game, door: Latch, room: Room) {
  proved require game.is_solid(door) and door.leads_to == room
  claim has_given_up(room, old game, game)

  game.play(:open(door))
  disown_all_in(edit game, room)
}

fn disown_all_in(edit game: Game, room: Room) {
  proved require game.can_enter(room)
  claim has_given_up(room, old game, game)

  things = room.things()
  for at, thing in things {
    invariant game.can_enter(room) and identical(game.mystery, old game.mystery)
    invariant every denied: Thing {
      if things[..at].has(denied) or (old game).account.disowned.has(denied) {
        game.account.disowned.has(denied)
      }
    }

    game.play(:disown(thing))
  }
}

spec fn has_given_up(room: Room, before: Game, after: Game) -> Bool {
  identical(after.mystery, before.mystery) and every thing: Thing {
    if thing.room == room or before.account.disowned.has(thing) {
      after.account.disowned.has(thing)
    }
  }
}
