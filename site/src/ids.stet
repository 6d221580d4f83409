// The ids of the elements that leaves.stet scrolls to or measures. The views give them out.
import ./rules/house { Thing }
import ./rules/latch { Latch }

pub const caption = "caption"
pub const tabs = "leaves"

// In "Close up".
pub const examined = "examined"
pub const verdict = "verdict"

// In "The keys".
pub const scene = "scene"
pub const search_report = "search-report"

pub fn drawer(latch: Latch) -> HtmlName { "drawer-{latch.name}" }

// In "Workings".
pub const pinned_clues = "pinned-clues"
pub const rows = "rows"

pub fn row(thing: Thing) -> HtmlName { "row-{thing.name}" }
