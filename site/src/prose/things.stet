// What each thing looks like on any morning, and how it marks the hands that touch it.
import ../rules/house { Thing }
import ../rules/night { Night }

// Each has to mention what comes off on the hands, since that's how the order is worked out.
pub fn description(thing: Thing) -> Str {
  match thing {
    :coat => "Your good coat, the one that sheds. Nobody touches it without coming away woolly."
    :post => "Three days’ post. The stamps have come unstuck in the wet, and cling to any finger."
    :tap => "The washing-up liquid has leaked, and the whole sink is slippery with lemon."
    :cup => "The cup is still warm, which it has no right to be. There’s sugar all over the table."
    :chair =>
      "The chair isn’t where it lives. Its straw seat is coming undone, and sheds on everyone."
    :record => "The record player was decorated for a party once, and still gives off glitter."
    :fire => "The chimney needs sweeping. Nobody goes near the grate without getting sooty."
    :fern => "The fern has outgrown its pot, and spills soil at a touch."
    :stairs => "You painted the banister on Sunday, and it’s still tacky."
    :cat => "The cat saw everything, and is moulting."
    :bath => "The jar of lavender salts is cracked, and scents whoever leans over the tub."
    :mirror => "The toothpaste has lost its cap, and got onto everything around the basin."
    :window => "The catch is so rusty that it comes off on anyone who reaches past it."
    :book =>
      "It isn’t your book. Its owner pressed poppies in it, which fall out whenever it’s moved."
  }
}

// What's on the hands after touching this thing. Before the first, there's only the weather.
pub table residue(source: Thing?) -> Str {
  none          => "rain"
  some(:coat)   => "wool"
  some(:post)   => "bits of stamp"
  some(:tap)    => "lemon soap"
  some(:cup)    => "sugar"
  some(:chair)  => "straw"
  some(:record) => "glitter"
  some(:fire)   => "soot"
  some(:fern)   => "soil"
  some(:stairs) => "wet paint"
  some(:cat)    => "cat hair"
  some(:bath)   => "lavender"
  some(:mirror) => "toothpaste"
  some(:window) => "rust"
  some(:book)   => "poppy petals"
}

table mark(source: Thing?) -> Str {
  none          => "a handprint of plain rain"
  some(:coat)   => "a tuft of wool"
  some(:post)   => "a scrap of postage stamp"
  some(:tap)    => "a smear of lemon soap"
  some(:cup)    => "a crust of sugar"
  some(:chair)  => "a wisp of straw"
  some(:record) => "a fleck of glitter"
  some(:fire)   => "a sooty thumbprint"
  some(:fern)   => "a crumb of soil"
  some(:stairs) => "a dab of paint"
  some(:cat)    => "a cat hair"
  some(:bath)   => "a whiff of lavender"
  some(:mirror) => "a smudge of toothpaste"
  some(:window) => "a streak of rust"
  some(:book)   => "a dry poppy petal"
}

table marked_part(thing: Thing) -> Str {
  :coat   => "collar"
  :post   => "top envelope"
  :tap    => "cold tap"
  :cup    => "handle"
  :chair  => "top rail"
  :record => "lid"
  :fire   => "mantelpiece"
  :fern   => "pot"
  :stairs => "top post"
  :cat    => "cat’s collar"
  :bath   => "rim"
  :mirror => "frame"
  :window => "sill"
  :book   => "spine"
}

pub fn mark_sentence(night: Night, thing: Thing) -> Text {
  "On the {marked_part(thing)}, {mark(night.mark_on(thing))}."
}
