// The doors and drawers, which are only outlines until memory makes them solid.
import json { Json }
import ./house { Room }
import ./mystery { Clue }

// `room` is where you stand to open it.
pub table Latch   | title: Str         | room: Room  | leads_to: Room? | holds: Clue? {
  kitchen_door    | "kitchen door"     | :hall       | :kitchen        | none
  front_room_door | "front room door"  | :hall       | :front_room     | none
  kitchen_drawer  | "kitchen drawer"   | :kitchen    | none            | :timer
  sideboard       | "sideboard drawer" | :front_room | none            | :tape
  stair_gate      | "stair gate"       | :hall       | :landing        | none
  bathroom_door   | "bathroom door"    | :landing    | :bathroom       | none
  bedroom_door    | "bedroom door"     | :landing    | :bedroom        | none
  washstand       | "washstand drawer" | :bathroom   | none            | :note
  bedside_drawer  | "bedside drawer"   | :bedroom    | none            | :diary
}

Latch is Json

// Whether the room has to be settled before the latch is solid.
pub table rests_on(latch: Latch, room: Room) -> Bool {
  :kitchen_door or :front_room_door | :hall       => true
  :kitchen_drawer or :stair_gate    | :kitchen    => true
  :sideboard or :stair_gate         | :front_room => true
  :bathroom_door or :bedroom_door   | :landing    => true
  :washstand                        | :bathroom   => true
  :bedside_drawer                   | :bedroom    => true
  _                                 | _           => false
}

// Each waits for its own room, except the stair gate, which waits for the two beside the hall.
claim every latch: Latch {
  every room: Room {
    rests_on(latch, room)
      == if latch == :stair_gate { room is :kitchen | :front_room } else { room == latch.room }
  }
}

// Nothing opens for free, every room has a way in, and every clue is in some drawer.
claim every latch: Latch {
  any room: Room { rests_on(latch, room) }
}

claim every room: Room {
  room == :hall or any latch: Latch { latch.leads_to == room }
}

claim every clue: Clue {
  any latch: Latch { latch.holds == clue }
}
