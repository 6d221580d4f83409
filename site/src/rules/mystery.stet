// Where the keys were put down, and the four clues that say so.
import random
import ./house { Room, Thing }
import ./night { Night, Seed }

const attempts = 150

pub type Clue = timer | tape | note | diary

// What the clues say, in the order of Clue's cases.
pub data Facts { was_brief: Bool, still_had_after: Thing, not_in: Room, gone_before: Thing }

pub type Mystery {
  pub readonly night: Night,
  pub readonly hiding_place: Thing,
  pub readonly facts: Facts,
}
  // Every clue is true of the hiding place, and between them they rule out everywhere else.
  claim every thing: Thing { @facts.all_allow(@night, thing) == (thing == @hiding_place) }

pub fn Facts.allow(self, clue: Clue, night: Night, place: Thing) -> Bool {
  match clue {
    :timer => is_brief(place) == @was_brief
    :tape => night.turn(place) > night.turn(@still_had_after)
    :note => place.room != @not_in
    :diary => night.turn(place) < night.turn(@gone_before)
  }
}

pub fn is_brief(thing: Thing) -> Bool { thing.minutes < 3 }

pub fn Facts.all_allow(self, night: Night, place: Thing) -> Bool {
  Clue.all.all(clue => @allow(clue, night, place))
}

// Starts from clues that give the answer away, and trades them for any subtler ones that still
// suffice. So no run of bad luck can leave a night unsolvable.
pub fn Mystery.new(seed: Seed) -> Mystery {
  claim identical(result.night, Night(seed))
  claim never panics

  night = Night(seed)
  var dice = random.stream(seed, 1)

  // The keys got past the hall, and were gone before the night's last act.
  turn = 2 + dice.below(night.order.size - 3)
  hiding_place = night.order[turn]
  var facts = blunt_facts(night, turn)
  for _ in 0..attempts {
    invariant single_out(facts, night, hiding_place)

    proposed = Facts {
      was_brief: is_brief(hiding_place),
      still_had_after: night.order[max(0, turn - 1 - dice.below(4))],
      not_in: Room.all[dice.below(Room.all.size)],
      gone_before: night.order[min(night.order.size - 1, turn + 1 + dice.below(4))],
    }

    is_subtler = subtlety(proposed, night) > subtlety(facts, night)
    if is_subtler and single_out(proposed, night, hiding_place) { facts = proposed }
  }

  Mystery { night, hiding_place, facts }
}

fn single_out(facts: Facts, night: Night, place: Thing) -> Bool {
  Thing.all.all(thing => facts.all_allow(night, thing) == (thing == place))
}

fn blunt_facts(night: Night, turn: Int) -> Facts {
  proved require 0 < turn < night.order.size - 1
  claim single_out(result, night, night.order[turn])

  place = night.order[turn]
  Facts {
    was_brief: is_brief(place),
    still_had_after: night.order[turn - 1],
    not_in: if place.room == :hall { :kitchen } else { :hall },
    gone_before: night.order[turn + 1],
  }
}

// How many of the clues are needed, and then how many places would be left without each.
fn subtlety(facts: Facts, night: Night) -> (Int, Int) {
  left = Clue.all.map(missing => places_without(missing, facts, night))
  (left.count(places => places > 1), left.sum())
}

fn places_without(missing: Clue, facts: Facts, night: Night) -> Int {
  Thing.all.count(place => Clue.all.all(clue => clue == missing or facts.allow(clue, night, place)))
}
