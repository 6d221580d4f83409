// An ending counts as found if the save has it, or if it's been on show since the page was loaded.
import ./rules/ending { Ending }
import ./save
import ./state

pub live all = Ending.all.filter(ending => is_saved(ending) or has_been_on_show(ending))

// These count, but the save has lost them. Its next change puts them back.
pub live unsaved = @all.filter(ending => not is_saved(ending))

var shown_earlier = Set<Ending>()

fn is_saved(ending: Ending) -> Bool { save.kept.endings.has(ending) }

fn has_been_on_show(ending: Ending) -> Bool { ending == state.ending or @shown_earlier.has(ending) }

task remember_each_ending {
  restart on state.ending

  if state.ending is some(ending) { @shown_earlier.add(ending) }
}
