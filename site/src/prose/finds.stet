// Looking for the keys.
import ../rules/game { Game }
import ../rules/house { Room, Thing }

pub fn whereabouts(room: Room) -> Text {
  if room == :landing { "on the landing" } else { "in the {room.title}" }
}

pub table nook(thing: Thing) -> Str {
  :coat   => "in the lining of the coat"
  :post   => "under the doormat"
  :tap    => "in the soap dish by the tap"
  :cup    => "under the rim of the saucer"
  :chair  => "in the straw of the chair"
  :record => "inside a record sleeve"
  :fire   => "behind a candle on the mantelpiece"
  :fern   => "down among the stems of the fern"
  :stairs => "on the underside of the wet banister"
  :cat    => "under the cat"
  :bath   => "in the jar of bath salts"
  :mirror => "in the tooth mug, where the other brush went"
  :window => "behind the bedroom curtain"
  :book   => "in the book, at page forty"
}

pub fn search_report(game: Game, thing: Thing) -> Text {
  outcome = if thing != game.mystery.hiding_place {
    "Nothing."
  } else if game.do_they_have_keys() {
    "There’s a gap in the ink, the shape of your keys. But you said that this wasn’t you."
  } else {
    "There they are."
  }

  "You look {nook(thing)}. {outcome}"
}
