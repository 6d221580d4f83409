// Which leaf of the notebook is open, and what's brought into sight on it.
import page
import ./address
import ./ids
import ./rules/house { Thing }
import ./rules/latch { Latch }
import ./state

pub table Leaf | title: Str {
  story        | "Your story"
  close_up     | "Close up"
  keys         | "The keys"
  workings     | "Workings"
}

pub var current = Leaf.story
var picked = Thing.coat

// A door can shut on what was picked, when the night changes or is forgotten.
pub live examined = if state.game.can_enter(@picked.room) { @picked } else { Thing.coat }

// This also drops whatever was half done on a leaf, such as a lifted row. PerNight does that for
// the controls outside the notebook.
task open_each_night_at_its_story {
  restart on address.seed

  @current = :story
}

pub fn turn_to(chosen: Leaf) { @current = chosen }

pub fn examine(thing: Thing) {
  @picked = thing
  @current = :close_up

  // Where there's no room for all of these, the later ones win.
  for id in [ids.caption, ids.tabs, ids.verdict, ids.examined] { Window.scroll_into_view(id) }
}

pub fn show_drawer(latch: Latch) {
  @current = :keys
  Window.scroll_into_view(ids.drawer(latch))
}

// A scene appears above the drawers, which may have been scrolled to.
pub fn show_scene() {
  @current = :keys
  Window.scroll_into_view(ids.scene)
}

// It goes by the rows as you've arranged them, since the night's order would give a step away.
pub fn show_their_rows() {
  @current = :workings
  topmost = state.game.workings.rows.first_where(thing => state.account.disowned.has(thing))
  if topmost is some(thing) { Window.scroll_into_view(ids.row(thing)) }
}

// An empty search takes time, so its result is always brought into sight. In the workings that's
// the thing's row, which holds still unless it was partly hidden, so that you keep your place.
pub fn show_empty_search(thing: Thing) {
  if @current != :workings {
    @current = :keys
    Window.scroll_into_view(ids.search_report)
  } else if not is_row_in_sight(thing) {
    Window.scroll_into_view(ids.row(thing))
  }
}

fn is_row_in_sight(thing: Thing) -> Bool {
  row = page.rect("#{ids.row(thing)}") else return false
  clues = page.rect("#{ids.pinned_clues}") else return false
  rows = page.rect("#{ids.rows}") else return false
  row.y >= max(rows.y, clues.y + clues.height)
    and row.y + row.height <= min(rows.y + rows.height, F64(Window.size().1))
}
