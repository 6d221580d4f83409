// The leaf "The keys": the scene if there is one, the four drawers, and the places to search.
import ../ids
import ../moves
import ../prose/clues { discovery, meaning }
import ../prose/finds { search_report }
import ../prose/hours { search_price }
import ../rules/house { Thing }
import ../rules/latch { Latch }
import ../state
import ./farewell { Farewell, Gone, Meeting }

pub view Keys() {
  match state.phase {
    :remembering => {
      <p>
        "The keys were put down with one of the fourteen things, and four drawers will tell you which. "
        "You can look for them once the whole night is accounted for."
      </p>
    }
    :searching => {}
    :retracing => <Gone/>
    :asking => <Meeting/>
    :found => if state.ending is some(ending) { <Farewell ending={ending}/> }
  }
  <Drawers/>
  if state.phase == :searching { <Search/> }
}

view Search() {
  <h3 class="label">"Where will you look for the keys?"</h3>
  <p class="price">{search_price}</p>
  <div class="places">
    for thing in Thing.all { <Place thing={thing}/> }
  </div>
  <p id={ids.search_report} class="report" role="status">
    if state.game.searched.last() is some(thing) { {search_report(state.game, thing)} }
  </p>
}

view Place(thing: Thing) {
  is_searched = state.game.searched.has(thing)
  is_crossed_out = state.game.is_crossed_out(thing)

  <button
    class.searched={is_searched}
    class.crossed-out={is_crossed_out}
    aria-label="Search the {thing.name}"
    aria-describedby="why-not-{thing.name}"
    disabled={not state.game.can_search(thing)}
    on.click={moves.search(thing)}
  >
    <span>{thing.name}</span>
    <small id="why-not-{thing.name}">
      if is_searched { "searched" } else if is_crossed_out { "crossed out" }
    </small>
  </button>
}

view Drawers() {
  <ul class="clues">
    for latch in Latch.all {
      clue = latch.holds else continue
      is_open = state.game.opened.has(latch)
      <li id={ids.drawer(latch)} class.known={is_open}>
        <span class="label">{latch.title}</span>
        if is_open {
          <small>{discovery(clue)}</small>
          <b>{meaning(clue, state.game.mystery.facts)}</b>
        } else {
          <small>"Still shut."</small>
        }
      </li>
    }
  </ul>
}
