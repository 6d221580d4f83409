// The last scenes, from the gap where the keys were to the drive away.
import ../address
import ../art/departure { Departure, MissingKeys }
import ../art/plan { eye_level }
import ../endings_found
import ../ids
import ../leaves
import ../moves
import ../prose/endings { last_words, reckoning, title }
import ../prose/finds { search_report, whereabouts }
import ../prose/hours { setting_off }
import ../rules/ending { Ending }
import ../state
import ./detail { Detail }
import ./walkers { Walkers }

pub view Gone() {
  place = state.game.mystery.hiding_place

  <div class="vignette grainy"><MissingKeys/></div>
  <h2 id={ids.scene}>"The keys were here."</h2>
  <p class="report">{search_report(state.game, place)}</p>
  <p>
    "Their trail needn’t begin where the keys were. "
    "Visit each thing in yellow, in the order that the marks give, and say what they did there. "
    "Or find the minutes, and admit that it was you at the {place.name}."
  </p>
  <button class="press" on.click={leaves.show_their_rows()}>"Work out their trail"</button>
}

pub view Meeting() {
  room = state.game.their_trail().last()?.room else return

  <Detail crop={eye_level(room)}><Walkers/></Detail>
  <h2 id={ids.scene}>"Oh. Hello."</h2>
  <p>
    "They’re {whereabouts(room)}, where you left them. They’re just your height. "
    "They’re made of {state.account.their_minutes()} minutes that you didn’t want, "
    "and they don’t seem to hold it against you."
  </p>
  <button class="press" on.click={moves.play(:ask)}>"“Have you seen my keys?”"</button>
}

pub view Farewell(ending: Ending) {
  <div class="vignette grainy"><Departure ending={ending}/></div>
  <h2 id={ids.scene}>{title(ending)}</h2>
  <p class="last-words">
    if not state.game.do_they_have_keys() {
      <b>{search_report(state.game, state.game.mystery.hiding_place)}</b> " "
    }
    {last_words(ending)}
  </p>
  <p class="setting-off">{setting_off(state.game.time)}</p>
  <p class="reckoning">{reckoning(state.game)}</p>
  <footer>
    <button class="press" on.click={address.visit_another()}>"Lose them again"</button>
    <span class="label">"{endings_found.all.size} of {Ending.all.size} endings found"</span>
  </footer>
}
