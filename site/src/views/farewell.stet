import ../art/departure { Departure }
import ../prose/endings { last_words, reckoning, title }
import ../prose/finds { search_report }
import ../rules/ending { Ending }
import ../state

pub view Farewell(ending: Ending) {
  <div class="departure grainy"><Departure ending={ending}/></div>
  <h2>{title(ending)}</h2>
  <p class="last-words">
    if not state.game.do_they_have_keys() {
      <b>{search_report(state.game, state.game.mystery.hiding_place)}</b> " "
    }
    {last_words(ending)}
  </p>
  <p class="reckoning">{reckoning(state.game)}</p>
  <footer>
    <button class="press" on.click={state.visit_another()}>"Lose them again"</button>
    <span class="label">"{state.endings_seen.size} of {Ending.all.size} endings found"</span>
  </footer>
}
