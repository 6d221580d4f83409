// What really happened. A seed fixes it, and nothing can change it afterward.
import random
import ./house { Act, Thing, Way }

pub const last_seed = 9999

pub type Seed = Int where 1 <= it <= last_seed

pub fn seed_from(text: Str) -> Seed? { Seed.of(try text.trim().to_int()) }

// The time between coming in and falling asleep at midnight. It's always too short for all that
// was done, so something has to be disowned.
pub type Minutes = Int where 19 <= it <= 22

pub type Night { pub readonly order: List<Thing>, pub readonly minutes: Minutes, ways: List<Way> }
  claim every thing: Thing { @order.has(thing) }
  claim @order.all_distinct(thing => thing)
  claim @order.size == Thing.all.size and @ways.size == Thing.all.size

pub fn Night.new(seed: Seed) -> Night {
  var dice = random.stream(seed, 0)
  var order = Thing.all.list()
  dice.shuffle(edit order)
  order.sort_by(thing => thing.stage)
  proof permutation_distinct(order, Thing.all, thing => thing)
  ways = List.filled_by(Thing.all.size, _ => Way.all[dice.below(Way.all.size)])
  Night { order, minutes: 19 + dice.below(4), ways }
}

pub fn Night.act(self, thing: Thing) -> Act { Act { thing, way: @ways[Int(thing)] } }

// How many things were disturbed before this one.
pub fn Night.turn(self, thing: Thing) -> Int {
  claim 0 <= result < @order.size and @order[result] == thing

  @order.find(thing) else panic("every thing has a turn")
}

// Each thing comes off on the hands, and marks whatever they touch next. Returns the thing whose
// mark is on this one, or none for the night's first, which has only the rain on it.
pub fn Night.mark_on(self, thing: Thing) -> Thing? {
  claim (result is none) == (thing == @order[0])
  claim every i in 1..@order.size {
    if @order[i] == thing { result == @order[i - 1] }
  }

  turn = @turn(thing)
  if turn == 0 { none } else { @order[turn - 1] }
}

// Someone who starts at the rain and goes from mark to mark can only arrive at the true order.
pub proof fn marks_give_the_order(night: Night, guess: [Thing]) {
  require every i in 0..guess.size {
    if i == 0 { night.mark_on(guess[i]) is none } else { night.mark_on(guess[i]) == guess[i - 1] }
  }

  claim every i in 0..guess.size { night.turn(guess[i]) == i }

  if guess.size > 0 { marks_give_the_order(night, guess[..guess.size - 1]) }
}
