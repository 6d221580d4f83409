// The house is the same every night. This is what's in it.
import json { Json }

pub table Room | title: Str {
  hall         | "hall"
  kitchen      | "kitchen"
  front_room   | "front room"
  landing      | "landing"
  bathroom     | "bathroom"
  bedroom      | "bedroom"
}

// Every night disturbs each thing once, which takes its `minutes`. A night works its way inward
// by `stage`, so nobody has a bath before they've climbed the stairs.
pub table Thing | room: Room  | minutes: Int | stage: Int {
  coat          | :hall       | 1            | 0
  post          | :hall       | 2            | 0
  tap           | :kitchen    | 1            | 1
  cup           | :kitchen    | 4            | 1
  chair         | :kitchen    | 3            | 1
  record        | :front_room | 3            | 1
  fire          | :front_room | 4            | 1
  fern          | :front_room | 1            | 1
  stairs        | :landing    | 1            | 2
  cat           | :landing    | 2            | 3
  bath          | :bathroom   | 4            | 4
  mirror        | :bathroom   | 2            | 4
  window        | :bedroom    | 2            | 4
  book          | :bedroom    | 3            | 4
}

Thing is Json

// There are three ways to disturb each thing, and each leaves different evidence.
pub type Way = first | second | third
Way is Json

pub data Act { thing: Thing, way: Way }
Act is Json

pub const whole_night = Thing.all.sum(thing => thing.minutes)

pub fn Room.things(self) -> List<Thing> { Thing.all.filter(thing => thing.room == self) }
