// One morning's play. Everything that a player does is a Move, and goes through Game.play.
import json { Json }
import ./account { Account }
import ./house { Act, Room, Thing }
import ./latch { Latch, rests_on }
import ./mystery { Mystery }
import ./register { Fit }

pub type Move =
  | recall(act: Act)
  | disown(thing: Thing)
  | take_back(thing: Thing)
  | reorder(thing: Thing, to: Int)
  | open(latch: Latch)

Move is Json

pub type Game {
  pub readonly mystery: Mystery,
  pub readonly account: Account = Account(),
  pub readonly opened: List<Latch> = [],
}

pub fn Game.new(take mystery: Mystery) -> Game {
  claim result.account.disowned.is_empty() and result.opened.is_empty()

  Game { mystery }
}

// A move that isn't allowed does nothing.
pub fn Game.play(edit self, move: Move) {
  // No move changes what really happened.
  claim identical(@mystery, old @mystery)

  // The other figure is given nothing but what you disown.
  claim every thing in @account.disowned {
    (old @account).disowned.has(thing) or move == :disown(thing)
  }

  // Anything that you've said can be taken back, at any time.
  claim if move is :take_back(thing) { not @account.mentions(thing) }

  // A latch opens just when it's tried while it's solid, and then stays open.
  claim every latch: Latch {
    @opened.has(latch)
      == ((old @opened).has(latch) or move == :open(latch) and old @is_solid(latch))
  }

  match move {
    :recall(act) => if @can_enter(act.thing.room) { @account.recall(act) }
    :disown(thing) => if @can_enter(thing.room) { @account.disown(thing) }
    :take_back(thing) => @account.take_back(thing)
    :reorder(thing, to) => @account.reorder(thing, to)
    :open(latch) => if @can_open(latch) { @opened.push(latch) }
  }
}

pub fn Game.fit(self, thing: Thing) -> Fit { register.fit(@mystery.night, @account, thing) }

pub fn Game.is_solid(self, latch: Latch) -> Bool {
  Room.all.all(
    room => not rests_on(latch, room) or register.is_room_settled(@mystery.night, @account, room)
  )
}

pub fn Game.can_open(self, latch: Latch) -> Bool { @is_solid(latch) and not @opened.has(latch) }

pub fn Game.can_enter(self, room: Room) -> Bool {
  room == :hall or @opened.any(latch => latch.leads_to == room)
}
