// The caption under the picture, which always says what to try next.
import ../rules/game { Game }
import ../rules/house { Thing }
import ../rules/register { is_told_before }
import ./acts { telling }
import ./things { residue }

pub fn prompt(game: Game) -> Text {
  claim never panics

  match game.phase() {
    :remembering => remembering(game)
    :searching if game.has_nowhere_to_search() =>
      "You’ve crossed out everywhere that’s left to look. Restore something in your workings."
    :searching => "Every minute of the night is somebody’s now. So where did the keys go?"
    :retracing => retracing(game)
    :asking => "The footprints stop here. Someone is standing in them."
    :found => "You came in, and then it was morning."
  }
}

// Speaks of the first place where the account parts from the night.
fn remembering(game: Game) -> Text {
  proved require any thing: Thing { game.fit(thing) is not :in_register | :disowned }

  (night, story) = (game.mystery.night, game.account.story)
  position = story.find_where(act => game.fit(act.thing) != :in_register) else story.size

  // All that's told by then is settled, so whatever isn't settled is still due.
  prove every thing: Thing {
    if is_told_before(game.account, thing, position) { game.fit(thing) is :in_register | :disowned }
  }

  due = night.order.first_where(thing => not is_told_before(game.account, thing, position))
    else panic("an incomplete account leaves something out")
  told = story.get(position)?.thing else return onward(game, night.mark_on(due))
  if told != due and game.account.mentions(due) {
    "The marks say that the {due.name} came before the {told.name}. Move it earlier on the strip."
  } else if told != due {
    "It’s too soon for the {told.name}. Take it back, and look for {residue(night.mark_on(due))}."
  } else if game.fit(told) == :wrong_way {
    "The {told.name} won’t line up. Look again at the evidence."
  } else {
    "You’d still be at the {told.name} after midnight. Some of this can’t have been you."
  }
}

fn onward(game: Game, latest: Thing?) -> Text {
  thing = latest else return "You came in with rain on your hands. What did you touch first?"
  if game.account.disowned.has(thing) {
    return "Whoever was at the {thing.name} got {residue(thing)} on their hands. So, oddly, did you. And then?"
  }

  deed = telling(game.mystery.night.act(thing)).deed
  "You {deed}, and came away with {residue(thing)} on your hands. And then?"
}

fn retracing(game: Game) -> Text {
  act = game.retraced().last()
    else return "They have your keys. Retrace their steps: of the things in yellow, which came first?"
  "They {telling(act).deed}. And then?"
}
