// What to try next, with a button for it where there can be one.
import ../prose/prompts { prompt }
import ../state

pub view Caption() {
  <div class="caption" tabindex="-1">
    <p role="status">{prompt(state.game)}</p>
    if state.openable.first() is some(latch) {
      <button class="press" on.click={state.open(latch)}>"Open the {latch.title}"</button>
    }
  </div>
}
