// A player for tests, who sees how each thing was left, takes the order from the marks, and takes
// the keys' place from the drawers.
import ./game { Game }
import ./house { Thing }
import ./latch { Latch }

// Owns up to each act in turn, unless it's one to deny or there's no time left for it.
pub fn account_for_night(edit game: Game, denied: [Thing]) {
  for thing in Thing.all { game.play(:take_back(thing)) }
  for thing in order_from_marks(game) {
    has_time = game.account.your_minutes() + thing.minutes <= game.mystery.night.minutes
    is_yours = has_time and not denied.has(thing)
    game.play(if is_yours { :recall(game.mystery.night.act(thing)) } else { :disown(thing) })
    for latch in Latch.all { game.play(:open(latch)) }
  }
}

pub fn fetch_keys(edit game: Game) {
  clues = game.opened.filter_map(latch => latch.holds)
  places = Thing.all.filter(place => {
    clues.all(clue => game.mystery.facts.allow(clue, game.mystery.night, place))
  })

  expect places.size == 1
  game.play(:restore(places[0]))
  game.play(:search(places[0]))
  theirs = order_from_marks(game).filter(thing => game.account.disowned.has(thing))
  for thing in theirs { game.play(:follow(game.mystery.night.act(thing))) }
  game.play(:ask)
}

fn order_from_marks(game: Game) -> List<Thing> {
  var order = List<Thing>()
  while Thing.all.first_where(thing => game.mystery.night.mark_on(thing) == order.last())
      is some(next) {
    order.push(next)
  }

  order
}
