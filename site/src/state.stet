// What the page knows. It keeps only the moves, and works out the game from them.
import ./address
import ./rules/ending { ending_of }
import ./rules/game { Move, replay }
import ./rules/house { Act, Thing, whole_night }
import ./rules/latch { Latch }
import ./rules/mystery { Clue, Mystery }
import ./rules/night { Seed }
import ./rules/ruling_out { crosses_by }
import ./save

// The leaves of the notebook beside the picture.
pub table Leaf | title: Str {
  story        | "Your story"
  close_up     | "Close up"
  keys         | "The keys"
  workings     | "Workings"
}

pub var leaf = Leaf.story
var picked = Thing.coat

pub live moves = save.kept.moves_on(address.seed)

live mystery = Mystery(address.seed)
pub live night = @mystery.night
pub live game = replay(@mystery, @moves)
pub live account = @game.account
pub live their_ink = F64(@account.their_minutes()) / F64(whole_night)
pub live phase = @game.phase()
pub live openable = Latch.all.filter(latch => @game.can_open(latch))

// This is "the ending on show", whichever leaf is open.
pub live ending = ending_of(@game)

// A door can shut on what was picked, when the night changes or is forgotten.
pub live examined = if @game.can_enter(@picked.room) { @picked } else { Thing.coat }

// This also drops whatever was half done on a leaf, such as a lifted row. Outside the notebook,
// each control that makes a move has the seed as its key, so that it can't finish one on another
// night.
task open_each_night_at_its_story {
  restart on address.seed

  @leaf = :story
}

pub fn forget(chosen: Seed) {
  save.forget(chosen)
  @leaf = :story
}

pub fn play(move: Move) {
  after = @game.after(move)
  if after == @game { return }
  reached = ending_of(after)
  if reached is not none and reached != @ending { show_scene() }
  save.record(address.seed, [move], reached: reached)
}

// Returns how many rows it newly crosses out.
pub fn cross_out_by(clue: Clue) -> Int {
  crosses = crosses_by(clue, @game)
  if not crosses.is_empty() { save.record(address.seed, crosses) }
  crosses.size
}

pub fn open(latch: Latch) {
  play(:open(latch))
  if latch.holds is none { return }
  @leaf = :keys
  Window.scroll_into_view(latch.name)
}

// The workings report an empty search themselves, so you keep your place in them.
pub fn search(thing: Thing) {
  play(:search(thing))
  if @phase != :searching { return show_scene() }
  if @leaf == :workings { return }
  @leaf = :keys
  Window.scroll_into_view("search-report")
}

pub fn follow(act: Act) {
  play(@game.guess(act))
  if @phase == :asking { show_scene() }
}

// A scene appears above the drawers, which may have been scrolled to.
fn show_scene() {
  @leaf = :keys
  Window.scroll_into_view("scene")
}

pub fn turn_to(chosen: Leaf) { @leaf = chosen }

// It goes by the rows as you've arranged them, since the night's order would give a step away.
pub fn show_their_rows() {
  @leaf = :workings
  topmost = @game.workings.rows.first_where(thing => @account.disowned.has(thing))
  if topmost is some(thing) { Window.scroll_into_view("row-{thing.name}") }
}

pub fn examine(thing: Thing) {
  @picked = thing
  @leaf = :close_up

  // Where there's no room for all of these, the later ones win.
  for id in ["caption", "leaves", "verdict", "examined"] { Window.scroll_into_view(id) }
}
