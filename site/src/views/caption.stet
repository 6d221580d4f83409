// What to try next, with a button for it where there can be one.
import ../address
import ../prose/prompts { prompt }
import ../state

pub view Caption() {
  <div id="caption" class="caption" tabindex="-1">
    <div>
      <p role="status">{prompt(state.game)}</p>
      if state.phase == :retracing {
        <small>
          "The yellow trail is only in the order that you disowned things. "
          "It straightens as you follow it."
        </small>
      }
    </div>
    if state.phase == :asking {
      <button key={address.seed} class="press" on.click={state.play(:ask)}>
        "Ask them for the keys"
      </button>
    } else if state.game.has_nowhere_to_search() {
      if state.leaf != :workings {
        <button class="press" on.click={state.turn_to(:workings)}>"Go over your workings"</button>
      }
    } else if state.phase is :remembering | :searching and state.openable.first() is some(latch) {
      <button key={address.seed} class="press" on.click={state.open(latch)}>
        "Open the {latch.title}"
      </button>
    } else if state.phase == :searching and state.leaf != :keys {
      <button class="press" on.click={state.turn_to(:keys)}>"Go over the clues"</button>
    }
  </div>
}
