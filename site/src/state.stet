// What the page knows. It keeps only the moves, and works out the game from them.
import router
import storage
import ./rules/ending { Ending, ending_of }
import ./rules/game { Move, replay }
import ./rules/house { Act, Thing, whole_night }
import ./rules/latch { Latch }
import ./rules/mystery { Clue, Mystery }
import ./rules/night { Seed, last_seed, seed_from }
import ./rules/ruling_out { crosses_by }
import ./rules/salvage { read_whole, salvage }
import ./rules/shelf { Shelf }

// The leaves of the notebook beside the picture.
pub table Leaf | title: Str {
  story        | "Your story"
  close_up     | "Close up"
  keys         | "The keys"
  workings     | "Workings"
}

pub var leaf = Leaf.story
var picked = Thing.coat

const save_key = "you-came-in"
live saved = storage.slot(save_key, Shelf {}, from_text: read_whole)
live saved_text = storage.slot<Text>(save_key, "", from_text: text => "{text}")
live kept = @saved.found else salvage(@saved_text.value)

// The next move ends this, even if there's no room to save it.
pub live shows_damage = @saved.is_unreadable and not @saved.has_failed

live linked_seed = seed_from(router.query("night") else "")
pub live seed = @linked_seed else @kept.latest
pub live moves = @kept.moves_on(@seed)

live mystery = Mystery(@seed)
pub live night = @mystery.night
pub live game = replay(@mystery, @moves)
pub live account = @game.account
pub live their_ink = F64(@account.their_minutes()) / F64(whole_night)
pub live phase = @game.phase()
pub live openable = Latch.all.filter(latch => @game.can_open(latch))

// The save may have lost an ending that one of its nights still shows. That counts as found from
// then on, and is saved again with the next change.
live on_show = ending_of(@game)
var endings_shown = Set<Ending>()

pub live endings_seen = Ending.all.filter(ending => {
  ending == @on_show or @endings_shown.has(ending) or @kept.endings.has(ending)
})

task note_each_ending {
  restart on @on_show

  if @on_show is some(ending) { @endings_shown.add(ending) }
}

// A door can shut on what was picked, when the night changes or is forgotten.
pub live examined = if @game.can_enter(@picked.room) { @picked } else { Thing.coat }

// The address always names the night, so that it can be shared, and so that playing a different
// night in another tab doesn't change this one.
task name_the_night {
  run while @linked_seed is none

  router.replace("?night={@seed}")
}

// This also drops whatever was half done on a leaf, such as a lifted row. Outside the notebook,
// each control that makes a move has the seed as its key, so that it can't finish one on another
// night.
task open_each_night_at_its_story {
  restart on @seed

  @leaf = :story
}

pub fn visit(chosen: Seed) { router.push("?night={chosen}") }

pub fn visit_another() { visit((@seed + Random.below(last_seed - 1)) % last_seed + 1) }

pub fn forget(chosen: Seed) {
  mend_the_save()
  @saved.change(shelf => shelf.forget(chosen))
  @leaf = :story
}

pub fn play(move: Move) {
  after = @game.after(move)
  if after == @game { return }
  (played, reached) = (@seed, ending_of(after))
  if reached is not none and reached != @on_show { show_scene() }
  mend_the_save()
  @saved.change(shelf => shelf.record(played, move, reached))
}

// Returns how many rows it newly crosses out. They're saved in one change, so that the game is
// replayed only once.
pub fn cross_out_by(clue: Clue) -> Int {
  (played, crosses) = (@seed, crosses_by(clue, @game))
  if crosses.is_empty() { return 0 }
  mend_the_save()
  @saved.change(shelf => {
    for move in crosses { shelf.record(played, move, none) }
  })

  crosses.size
}

// Without this, a change to a damaged save would start from a blank one, or lose an ending for
// good. The slot sets the old text aside, under "you-came-in.unread".
fn mend_the_save() {
  @saved.read_again()  // This tab may not yet have heard of the damage, or that it's been mended.
  if @shows_damage { @saved.set(@kept) }
  for lost in @endings_seen.filter(ending => not @kept.endings.has(ending)) {
    @saved.change(shelf => shelf.add_ending(lost))
  }
}

pub fn open(latch: Latch) {
  play(:open(latch))
  if latch.holds is none { return }
  @leaf = :keys
  Window.scroll_into_view(latch.name)
}

// The workings report an empty search themselves, so you keep your place in them.
pub fn search(thing: Thing) {
  play(:search(thing))
  if @phase != :searching { return show_scene() }
  if @leaf == :workings { return }
  @leaf = :keys
  Window.scroll_into_view("search-report")
}

pub fn follow(act: Act) {
  play(@game.guess(act))
  if @phase == :asking { show_scene() }
}

// A scene appears above the drawers, which may have been scrolled to.
fn show_scene() {
  @leaf = :keys
  Window.scroll_into_view("scene")
}

pub fn turn_to(chosen: Leaf) { @leaf = chosen }

// It goes by the rows as you've arranged them, since the night's order would give a step away.
pub fn show_their_rows() {
  @leaf = :workings
  topmost = @game.workings.rows.first_where(thing => @account.disowned.has(thing))
  if topmost is some(thing) { Window.scroll_into_view("row-{thing.name}") }
}

pub fn examine(thing: Thing) {
  @picked = thing
  @leaf = :close_up

  // Where there's no room for all of these, the later ones win.
  for id in ["caption", "leaves", "verdict", "examined"] { Window.scroll_into_view(id) }
}
