// What's known about the keys.
import ../prose/clues { discovery, meaning }
import ../prose/finds { search_report }
import ../rules/ending { ending_of }
import ../rules/house { Thing }
import ../rules/latch { Latch }
import ../state
import ./farewell { Farewell }

pub view Clues() {
  match state.phase {
    :remembering => {
      <p>
        "The keys were put down with one of the fourteen things, and four drawers will tell you which. "
        "You can look for them once the whole night is accounted for."
      </p>
      <Drawers/>
    }
    :searching => {
      <Drawers/>
      <Search/>
    }
    :retracing | :asking => <Gone/>
    :found => if ending_of(state.game) is some(ending) { <Farewell ending={ending}/> }
  }
}

view Search() {
  <h3 class="label">"Where will you look?"</h3>
  <div class="places">
    for thing in Thing.all {
      <button
        aria-label="Search the {thing.name}"
        disabled={not state.game.can_search(thing)}
        on.click={state.search(thing)}
      >
        {thing.name}
      </button>
    }
  </div>
  <p class="report" role="status">
    if state.game.searched.last() is some(thing) { {search_report(state.game, thing)} }
  </p>
}

view Gone() {
  place = state.game.mystery.hiding_place

  <h2>"They were here."</h2>
  <p class="report">{search_report(state.game, place)}</p>
  <p>
    "So it was somebody else who had them last. To ask for them back, retrace that person’s steps: "
    "visit each thing in yellow, in the order that the marks give, and say what they did there."
  </p>
  <p>"Or you could find the minutes, and admit that the {place.name} was you."</p>
  <button class="press" on.click={state.examine(place)}>"Pick up their trail"</button>
}

view Drawers() {
  <ul class="clues">
    for latch in Latch.all {
      clue = latch.holds else continue
      is_open = state.game.opened.has(latch)
      <li class.known={is_open}>
        <span class="label">{latch.title}</span>
        if is_open {
          <small>{discovery(clue)}</small>
          <b>{meaning(clue, state.game.mystery.facts)}</b>
        } else {
          <small>"Still shut."</small>
        }
      </li>
    }
  </ul>
}
