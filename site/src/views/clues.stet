// What's known about the keys.
import ../prose/clues { discovery, meaning }
import ../rules/latch { Latch }
import ../state

pub view Clues() {
  <p>"The keys were put down with one of the fourteen things. Four drawers will tell you which."</p>
  <ul class="clues">
    for latch in Latch.all {
      clue = latch.holds else continue
      is_open = state.game.opened.has(latch)
      <li class.known={is_open}>
        <span class="label">{latch.title}</span>
        if is_open {
          <small>{discovery(clue)}</small>
          <b>{meaning(clue, state.game.mystery.facts)}</b>
        } else {
          <small>"Still shut."</small>
        }
      </li>
    }
  </ul>
}
